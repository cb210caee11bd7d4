// No reference is ever given to two orders.
import random
import test_tabs { open_tab }
import ./helpers { reference, start_order }
import ./stored { open_with_single_order }
import ./rules/days
import ./rules/examples { Example, example_order }
import ./rules/helpers as drawn { monday }
import ./rules/order { OrderNumber }

with test_tabs

test "a reference that was undone isn't given again" {
  tab = open_tab("/")
  start_order(tab)
  expect reference(tab) == "AF-10483"
  tab.click("Undo")
  if each(false, true) { tab.reload() }
  start_order(tab)
  expect reference(tab) == "AF-10484"
}

test "each new order is one past the highest so far, whatever either tab has done since" {
  set_time_limit(120s)
  first = OrderNumber(each(10_482, 10_490, 99_997))
  var rng = random.new(first + each(0, 1)), highest: Int = first
  tabs = [
    open_with_single_order(example_order(:dinner, first, days.nearest_date(monday))),
    open_tab("/"),
  ]
  choices = Example.all.map(example => "Example: {example.title}") + ["Empty basket"]
  for _ in 0..20 {
    tab = tabs[rng.below(2)]
    match rng.below(4) {
      0 => tab.reload()
      1 => if tab.is_enabled("Redo") { tab.click("Redo") }
      else => {
        start_order(tab, choice: choices[rng.below(choices.size)])
        highest += 1
        expect reference(tab) == "AF-{highest}"
        while tab.is_enabled("Undo") and rng.below(2) == 0 { tab.click("Undo") }
      }
    }
  }
}
