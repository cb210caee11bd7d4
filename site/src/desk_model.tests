// The page is compared with a plain model of the desk, through drawn steps in two tabs.
import random
import test_tabs { BrowserTab, open_tab, role }
import ./helpers { enter, open_listed, read_all, start_order }

with test_tabs

// An order stands in the model as the clocks on one of its shelves.
data Model { clocks: Map<Int, Int>, open: Int }

// The whole desk as Undo and Redo should leave it.
data ModelStep { undone: Model, redone: Model }

const shelf = "Wall clock in Columbus"

fn expect_to_show(tab: BrowserTab, model: Model) {
  tab.click(role(:tab, "All orders"))
  expect read_all(tab, ".open-order") == model.clocks.keys().sorted().reversed().map(n => "AF-{n}")
  expect read_all(tab, ".open-order[aria-current=true]") == ["AF-{model.open}"]
  tab.click(role(:tab, "Stock"))
  expect tab.value(shelf).to_int() == model.clocks.get(model.open)
}

test "every order stays as it was left, whatever is done to the others in either tab" {
  set_time_limit(120s)
  var rng = random.new(each(0..6))
  tabs = [open_tab("/"), open_tab("/")]
  var model = Model { clocks: Map.of([10_482], number => (number, 0)), open: 10_482 }
  var highest = 10_482, done = List<ModelStep>(), undone = List<ModelStep>()

  // Only the tab that made the latest change has anything to undo.
  var at = 0, last_changer = 0
  for turn in 1..=24 {
    if rng.below(6) == 0 { at = 1 - at }
    tab = tabs[at]
    expect_to_show(tab, model)
    is_changer = at == last_changer
    expect tab.is_enabled("Undo") == (is_changer and not done.is_empty())
    expect tab.is_enabled("Redo") == (is_changer and not undone.is_empty())
    picked = model.clocks.keys()[rng.below(model.clocks.size)]
    var before = copy model
    match rng.below(12) {
      0 => {
        tab.reload()
        if is_changer { (done, undone) = ([], []) }
        continue
      }
      1 | 2 => {
        open_listed(tab, "AF-{picked}")
        model.open = picked
        continue
      }
      3..=5 if tab.is_enabled("Undo") => {
        tab.click("Undo")
        step = done.pop() else panic("there's a step")
        model = step.undone
        undone.push(step)
        continue
      }
      3..=7 if tab.is_enabled("Redo") => {
        tab.click("Redo")
        step = undone.pop() else panic("there's a step")
        model = step.redone
        done.push(step)
        continue
      }
      3..=8 => {
        start_order(tab)
        highest += 1
        model.clocks[highest] = model.clocks.get(model.open) else panic("one is open")
        model.open = highest
      }
      9 if picked != model.open => {
        tab.click(role(:tab, "All orders"))
        tab.click("Delete AF-{picked}")
        _ = model.clocks.swap_remove(picked)
        before.open = picked
      }
      else => {
        enter(tab, shelf, "{turn}")
        model.clocks[model.open] = turn
      }
    }

    if not is_changer { done.clear() }
    done.push(ModelStep { undone: before, redone: model })
    undone.clear()
    last_changer = at
  }

  tabs[at].reload()
  for open in model.clocks.keys() {
    open_listed(tabs[at], "AF-{open}")
    expect_to_show(tabs[1 - at], Model { ..model, open })
  }
}
