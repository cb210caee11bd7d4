// A page that's left open goes by the device's date.
import test_tabs { css, open_tab, wait }
import ./helpers { download, mark_shipped, open_confirmed, read_all, start_order }
import ./stored { saved_order }
import ./rules/helpers as drawn { january_date }

with test_tabs, Calendar = FakeCalendar { day_of_january: 8 }

// Its date changes with no time passing for the page's timers, as when a laptop sleeps.
shared type FakeCalendar { day_of_january: Int }

FakeCalendar is Calendar {
  fn today(self) -> EnteredDate { january_date(@day_of_january) }
}

test "a revision that's begun just after waking on Monday is dated and planned from Monday" {
  tab = open_confirmed()
  Calendar.day_of_january = 11
  mark_shipped(tab, [1])
  tab.click("Revise")
  expect read_all(tab, ".parcel:nth-child(2) :is(.origin span, h3, .item, .ships)") == [
    "Parcel 2 of 4",
    "From Reno",
    "Arrives Mon, Jan 18",
    "2 of 6 × Coffee mug",
    "Ships Mon, Jan 11",
  ]
  expect tab.has_text(css(".replanned"), "Parcel 2 of the last confirmation isn't marked")
  expect download(tab).contains("Proposed revision, dated Mon, Jan 11, 2027")
}

test "an order that's started just after waking on Monday is placed on Monday" {
  tab = open_confirmed()
  Calendar.day_of_january = 11
  start_order(tab)
  expect download(tab).contains("Order AF-10483, placed Mon, Jan 11, 2027")
}

test "each step that takes a date does just what it would on a page that had been reloaded" {
  set_time_limit(120s)
  (earlier, steps): (List<Text>, List<Text>) = each(
    ([], ["New order", "Empty basket"]),
    ([], ["New order", "Example: A bulk order that comes in waves"]),
    ([], ["Plan from today"]),
    (["Confirm the order"], ["Revise"]),
    (["Confirm the order", "Revise"], ["Plan from today"]),
    (["Confirm the order"], ["Mark parcel 1 as shipped", "Revise"]),
  )
  tabs = [open_tab("/"), open_tab("/", browser: "reloaded")]

  // Until the opening example is changed, a reload would give it a new date.
  for tab in tabs {
    tab.click("One more Jazz record")
    for button in earlier { tab.click(button) }
  }

  Calendar.day_of_january = 13
  for tab in tabs { tab.reload() }
  Calendar.day_of_january = each(14, 31, 12)
  tabs[1].reload()

  // With no press of a key or the pointer, the step itself is the page's only chance to notice.
  for tab in tabs {
    for step in steps { tab.fire_event(step, "click") }
  }

  expect saved_order(tabs[0]) is not none and saved_order(tabs[0]) == saved_order(tabs[1])
}

const third = "Mark parcel 3 as shipped"

test "a parcel whose day has just come can be marked at the first press, or within a second" {
  tab = open_confirmed()
  expect tab.is_disabled(third)
  Calendar.day_of_january = 14
  if each(true, false) {
    tab.point_at(css(".parcel:nth-child(3) .mark"), 22, 22)
    tab.pointer_down()
    tab.pointer_up()
  } else {
    wait(1s)
    tab.press_in(third, "space")
  }

  expect tab.is_checked(third) and read_all(tab, ".ships")[2] == "Shipped Thu, Jan 14"
}

test "a parcel can't be marked once the date has gone back to before its day" {
  tab = open_confirmed()
  Calendar.day_of_january = 14
  tab.reload()
  Calendar.day_of_january = 13
  tab.press_in(third, "space")
  expect not tab.is_checked(third) and tab.is_disabled(third)
}
