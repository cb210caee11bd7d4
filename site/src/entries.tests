// What becomes of an entry between its first key and the saved order, whichever field it's in.
import random
import test_tabs { BrowserTab, css, open_tab, role, wait }
import time
import ./helpers { enter, messages }
import ./stored { saved_order }

with test_tabs

// A month, a day and a year, any of which may be impossible, cut short or rubbed out.
fn drawn_date_keys(seed: Int) -> List<Text> {
  var rng = random.new(seed)
  year = ["2027", "2028", "2099", "2100", "1999", "28"][rng.below(6)]
  digits = "{(1 + rng.below(12)).zero_pad(2)}{[1, 15, 29, 30, 31][rng.below(5)].zero_pad(2)}{year}"
  var keys = List.filled_by(digits.size, i => "{Char(digits[i])}")
  if rng.below(3) == 0 { keys.truncate(1 + rng.below(keys.size)) }
  if rng.below(4) == 0 { keys.push(["backspace", "up", "down"][rng.below(3)]) }
  keys
}

// The order's date, and then each delivery's.
fn saved_dates(tab: BrowserTab) -> List<Text> {
  order = saved_order(tab) else panic("it has been saved")
  ["{order.date}"] + order.stock.deliveries.map(delivery => "{delivery.due}")
}

test "a date is saved as it stands when it's finished, or else not at all" {
  set_time_limit(120s)
  seed = each(0..12)
  (position, screen, field) =
    each((0, "Confirmation", "Order date"), (1, "Stock", "Due date of Speaker to Dallas"))
  tab = open_tab("/")
  tab.click("One more Jazz record")
  tab.click(role(:tab, screen))
  var dates = saved_dates(tab)
  tab.focus(field)
  for key in drawn_date_keys(2 * seed + position) { tab.press(key) }
  typed = tab.value(field)
  if seed % 2 == 0 { tab.focus("New order") } else { tab.press("enter") }

  is_taken = time.Date.parse(typed) is some(date) and 2000 <= date.year <= 2099
  if is_taken { dates[position] = typed }
  expect saved_dates(tab) == dates and tab.value(field) == dates[position]
  expect messages(tab).size == if is_taken { 0 } else { 1 }
}

// A field of each kind, with its screen and three things to enter there.
const entries: List<(Str, Str, [Str; 3])> = [
  ("Order", "Quantity of Jazz record", ["7", "21", "9"]),
  ("Order", "Discount", ["5", "12.5", "20"]),
  ("Order", "Delivery fee ($)", ["5", "0", "19.99"]),
  ("Stock", "Coffee mug in Columbus", ["6", "0", "15"]),
  ("Stock", "Working days from Reno", ["1", "15", "4"]),
  ("Stock", "Units of Speaker to Dallas", ["9,999", "1", "30"]),
  ("Stock", "Due date of Speaker to Dallas", ["2027-04-06", "2027-03-02", "2028-01-10"]),
  ("Confirmation", "Order date", ["2027-03-09", "2027-02-24", "2027-02-01"]),
  ("Confirmation", "Name", ["Ada", "Grace", ""]),
  ("Confirmation", "Address", ["1 Elm St", "2 Oak St", ""]),
]

test "Undo and Redo pass through the order as it was after each visit to a field" {
  set_time_limit(120s)
  first = each(0..entries.size)
  var rng = random.new(first), at = first
  tab = open_tab("/")
  tab.click("One more Jazz record")
  var orders = [saved_order(tab)].list()
  for visit in 0..8 {
    (screen, field, texts) = entries[at]
    tab.click(role(:tab, screen))
    tab.type(role(:field, field), texts[visit % 3])
    tab.focus("New order")
    if saved_order(tab) != orders[orders.size - 1] { orders.push(saved_order(tab)) }
    if visit > 0 and rng.below(2) == 0 { at = rng.below(entries.size) }
  }

  expect orders.size > 2
  for order in reverse orders[..orders.size - 1] {
    tab.click("Undo")
    expect saved_order(tab) == order
  }

  for order in orders[1..] {
    tab.click("Redo")
    expect saved_order(tab) == order
  }
}

test "a reload in the middle of an entry keeps just what leaving the field would" {
  (screen, field, texts) = entries[each(0..entries.size)]
  (left, reloaded) = (open_tab("/", browser: "one"), open_tab("/", browser: "another"))
  for tab in [left, reloaded] {
    tab.click(role(:tab, screen))
    tab.type(role(:field, field), texts[0])
  }

  left.focus("New order")
  reloaded.reload()
  expect saved_order(left) is not none and saved_order(reloaded) == saved_order(left)
}

test "every entry is still in its field after a look at the other screens" {
  (screen, field, text) = each(
    entries.map(((on, label, texts)) => (on, role(:field, label), texts[0])) + [
      ("Stock", css("#new-product"), "Armchair"),
      ("Stock", css("#new-warehouse"), "Reno"),
      ("Stock", css("#new-due"), "2027-04-01"),
      ("Stock", css("#new-units"), "77"),
    ]
  )
  tab = open_tab("/")
  tab.click(role(:tab, screen))
  before = tab.value(field)
  tab.type(field, text)
  tab.focus("New order")
  entered = tab.value(field)
  for other in ["Order", "Stock", "Confirmation", screen] { tab.click(role(:tab, other)) }
  expect entered != before and tab.value(field) == entered
}

test "each time that any entry is turned down, one message shows for long enough to read" {
  tab = open_tab("/")
  for (screen, field, _) in entries {
    if field is "Name" | "Address" { continue }
    tab.click(role(:tab, screen))
    for attempt in 0..3 {
      enter(tab, field, if field.contains("date") { "2100-01-01" } else { "lots" })
      expect messages(tab).size == 1
      wait(4s)
      expect messages(tab).size == 1
      if attempt == 1 { tab.press_in(css(".toast button:last-child"), "enter") }
    }
  }

  wait(2s)
  expect messages(tab).is_empty()
}
