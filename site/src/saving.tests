// What the agent is told, and what's kept, when the browser is full or what's saved is damaged.
import json
import random
import test_tabs { BrowserTab, css, open_blank_tab, open_tab, role, wait }
import ./helpers {
  enter, january_8, messages, open_listed, read_all, reference, start_order, statuses,
}
import ./stored { book_text, damage, open_saved, saved_book, saved_text, store_book, store_text }
import ./rules/book { Book }
import ./rules/helpers as drawn { january, opening_example }

with test_tabs, Clock = january_8()

const not_saved = "Your changes aren't saved."
const not_kept = "Your changes in this tab can't be kept."
const example = "Example: Three warehouses and a sold-out clock"

fn warning(tab: BrowserTab) -> List<Text> { read_all(tab, ".unsaved b") }

fn dismiss_all(tab: BrowserTab) {
  button = css("#notices button, .alert button")
  while tab.is_visible(button) { tab.click(button) }
}

test "the page still works when the browser can't save" {
  tab = open_tab("/")
  tab.set_storage_full(true)
  tab.click("One more Jazz record")
  tab.click("One more Jazz record")
  tab.click("Undo")
  expect tab.value("Quantity of Jazz record") == "4"
}

test "when the browser fills up, the agent is told, and all is saved once there's room" {
  tab = open_tab("/")
  start_order(tab)
  tab.set_storage_full(true)
  for _ in 0..2 { start_order(tab) }
  expect tab.has_text(css(".unsaved"), "aren't saved")
  tab.set_storage_full(false)
  start_order(tab)
  expect saved_book(tab).orders.keys() == [10_482, 10_483, 10_484, 10_485, 10_486]
}

test "with storage full, every screen warns of it whatever is dismissed, but the printout doesn't" {
  tab = open_blank_tab()
  tab.set_storage_full(true)
  tab.visit("/")
  expect warning(tab).is_empty()
  enter(tab, "Discount", "20")
  dismiss_all(tab)
  tab.click("Confirm the order")
  for screen in ["Order", "Stock", "Confirmation", "All orders"] {
    tab.click(role(:tab, screen))
    expect tab.screen().contains("saved") and warning(tab) == [not_saved]
    expect tab.has_text(css(".unsaved"), "Delete orders") and tab.count(css(".unsaved button")) == 0
  }

  tab.set_printing(true)
  expect tab.screen().contains("$570.18") and not tab.screen().contains("saved")
}

fn all_stored(tab: BrowserTab) -> List<Text?> {
  ["orders", "highest number"].map(key => tab.stored(:unsent, key))
}

// Takes one of the steps that the page offers. The same number picks the same step.
fn take_step(tab: BrowserTab, drawn: Int) {
  tab.click(role(:tab, "All orders"))
  var buttons = read_all(tab, ".moves button:enabled")
    + ["Undo", "Redo"].filter(name => tab.is_enabled(name)).map(name => Text(name))
  if read_all(tab, ".open-order[aria-current=false]").first() is some(other) {
    buttons += ["Open {other}", "Delete {other}"]
  }

  match drawn % (buttons.size + 2) {
    0 => start_order(tab, choice: "Example: A set that no warehouse has all of")
    1 => {
      tab.click(role(:tab, "Stock"))
      if tab.is_enabled("Wall clock in Reno") { enter(tab, "Wall clock in Reno", "{drawn}") }
    }
    else => tab.click(buttons[drawn % (buttons.size + 2) - 2])
  }
}

test "the page warns just when it has saved less than a browser with room would have" {
  set_time_limit(120s)
  var rng = random.new(each(0..3))
  (tab, roomy) = (open_tab("/"), open_tab("/", browser: "roomy"))
  for _ in 0..16 {
    tab.set_storage_full(rng.below(3) > 0)
    drawn = rng.below(1_000)
    for each_tab in [tab, roomy] { take_step(each_tab, drawn) }
    dismiss_all(tab)
    is_warned = messages(tab).any(message => message.contains("saved"))
    expect is_warned == (all_stored(tab) != all_stored(roomy))
  }
}

test "the warning is in sight when the page is scrolled down, and fits a phone" {
  tab = open_tab("/")
  tab.resize(360, 740)
  tab.click("Confirm the order")
  tab.set_storage_full(true)
  tab.click("Mark parcel 2 as shipped")
  box = tab.bounding_box(css(".unsaved"))
  expect tab.bounding_box(css(".status-bar")).y < 0 and 0 <= box.y and box.y + box.height < 250
  expect not tab.overflows_horizontally(css("html"))
}

test "a click that ends an entry isn't lost when that brings the warning" {
  tab = open_tab("/")
  tab.resize(1280, 1400)
  tab.set_storage_full(true)
  tab.type("Discount", "20")
  tab.point_at("Remove Coffee mug", 8, 8)
  tab.pointer_down()
  wait(100ms)
  tab.pointer_up()
  expect warning(tab) == [not_saved] and not tab.is_visible("Remove Coffee mug")
}

// Fills a real browser's 5 MB with drafts, until the tab has a new order that it can't save.
fn open_full() -> BrowserTab {
  draft = json.encode(opening_example())
  count = 5 * 1024 * 1024 / (draft.size + 9) - 2
  tab = open_saved(List.filled_by(count, i => draft.replace("10482", "{10_482 + i}")))
  for _ in 0..4 {
    if warning(tab).is_empty() { start_order(tab, choice: example) }
  }

  expect count > 2_600 and warning(tab) == [not_saved]
  tab
}

fn delete(tab: BrowserTab, numbers: [Int]) {
  tab.click(role(:tab, "All orders"))
  for number in numbers { tab.click("Delete AF-{number}") }
}

// The highest references come first, and the open order's isn't among these.
fn others_listed(tab: BrowserTab) -> List<Int> {
  tab.click(role(:tab, "All orders"))
  read_all(tab, ".open-order[aria-current=false]").filter_map(it => it[3..].to_int())
}

test "a full tab saves everything once it has made room, though another has opened an order" {
  set_time_limit(180s)
  tab = open_full()
  (started, listed) = (read_all(tab, "#open-order"), others_listed(tab))
  other = open_tab("/")
  open_listed(other, "AF-{listed[10]}")
  other.close()
  delete(tab, listed[..6])
  expect warning(tab).is_empty()
  tab.click("Confirm the order")
  tab.reload()
  expect read_all(tab, "#open-order") == started and read_all(tab, "#order-status") == ["Confirmed"]
  expect others_listed(tab)[..10] == listed[6..16]
}

test "a full tab says that its work can't be kept, if another has deleted orders" {
  set_time_limit(180s)
  tab = open_full()
  listed = others_listed(tab)
  other = open_tab("/")
  delete(other, listed[1..3])
  tab.click("Confirm the order")
  expect warning(tab) == [not_kept]
    and tab.has_text(css(".unsaved"), "Copy what you need, and then reload")
  tab.reload()
  expect warning(tab).is_empty() and others_listed(tab)[..10] == listed[3..13]
}

test "with room, a tab saves all of its work, unless that would overwrite another's" {
  set_time_limit(120s)
  var rng = random.new(each(0..6))
  (tab, roomy) = (open_tab("/"), open_tab("/", browser: "roomy"))
  for each_tab in [tab, roomy] { start_order(each_tab) }

  // What another tab has saved, if it changed an order while this one had work to save.
  var their_work: Book? = none
  for _ in 0..3 {
    tab.set_storage_full(true)
    for each_tab in [tab, roomy] { start_order(each_tab) }
    for _ in 0..3 {
      var theirs = saved_book(tab)
      (number, is_change) = (theirs.orders.keys()[rng.below(theirs.orders.size)], rng.below(8) == 0)
      if not is_change {
        theirs.open(number)
      } else if theirs.delete(number) is none {
        _ = theirs.start(none, 20_000, theirs.current_order().date)
      }

      if is_change or their_work is not none { their_work = theirs }
      store_book(tab, theirs, is_heard: rng.below(2) == 0)
      drawn = rng.below(2_000)
      if drawn < 1_000 {
        for each_tab in [tab, roomy] { take_step(each_tab, drawn) }
      }
    }

    tab.set_storage_full(false)
    wait(5s)
    if their_work is some(kept) {
      expect saved_book(tab) == kept and warning(tab) == [not_kept]
    } else {
      expect all_stored(tab) == all_stored(roomy) and warning(tab).is_empty()
    }
  }
}

test "a tab that can't save doesn't give a reference that another has given since" {
  tab = open_tab("/")
  tab.set_storage_full(true)
  start_order(tab)
  tab.store(:unsent, "highest number", "10490", is_heard: each(true, false))
  start_order(tab)
  expect read_all(tab, "#open-order") == ["AF-10491"]
  tab.set_storage_full(false)
  wait(5s)
  expect warning(tab).is_empty() and tab.stored(:unsent, "highest number") == "10491"
}

test "a tab that has never saved tells at once whether what another stores is work" {
  tab = open_tab("/")
  tab.set_storage_full(true)
  enter(tab, "Discount", "20")
  opening = [json.encode(opening_example())]
  (theirs, is_work) = each(
    (book_text(opening, change_count: 0), false),
    (book_text(opening, change_count: 1), true),
    ("from a later page", true),
  )
  store_text(tab, theirs)
  expect warning(tab) == [if is_work { not_kept } else { not_saved }]
  tab.set_storage_full(false)
  tab.click("Confirm the order")
  if is_work {
    expect warning(tab) == [not_kept] and saved_text(tab) == theirs
  } else {
    expect warning(tab).is_empty() and saved_book(tab).current_order().is_locked()
  }
}

test "a saved order that can't be read gives way to the example, and the agent is told" {
  notice = "The saved order couldn't be read, so this is an example."
  tab = open_tab("/")
  expect not tab.is_visible(notice)
  tab.click("One more Jazz record")
  damage(tab, `"quantity":4`, `"quantity":-4`)
  expect tab.value("Quantity of Jazz record") == "3" and tab.is_visible(notice)
  tab.click("One more Jazz record")
  expect not tab.is_visible(notice)
}

test "the example that stands in for what can't be read has a reference of its own" {
  tab = open_tab("/")
  start_order(tab)
  store_text(tab, "damaged")
  tab.reload()
  expect reference(tab) == "AF-10484"
  start_order(tab)
  expect reference(tab) == "AF-10485"
}

test "an order that can't be read costs none of the others, nor is its reference given again" {
  tab = open_tab("/")
  for _ in 0..2 { start_order(tab) }
  lost = each(10_482, 10_483, 10_484)
  damage(tab, "\"number\":{lost}", `"number":null`)
  expect tab.is_visible("Some saved orders couldn't be read, and are missing from the list.")
  start_order(tab)
  expect saved_book(tab).orders.keys().map(number => Int(number))
    == [10_482, 10_483, 10_484, 10_485].filter(number => number != lost)
}

test "an order whose saved parcels make no sense is left out, and the rest are kept" {
  tab = open_tab("/")
  tab.click("Confirm the order")
  start_order(tab)
  (sound, damaged) = each(
    (`"tax":8.44`, `"tax":-8.44`),
    ("\"day\":{january(8)}", `"day":-9999999`),
    (`"planned_days":5`, `"planned_days":0`),
  )
  damage(tab, sound, damaged)
  expect tab.is_visible("Some saved orders couldn't be read, and are missing from the list.")
  expect statuses(tab) == ["Draft"]
}
