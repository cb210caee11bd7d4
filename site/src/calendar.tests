// A page that's left open goes by the device's date.
import test_tabs { css }
import ./helpers { download, mark_shipped, open_confirmed, read_all, start_order }

with test_tabs, Calendar = FakeCalendar { day_of_january: 8 }

// Its date changes with no time passing for the page's timers, as when a laptop sleeps.
shared type FakeCalendar { day_of_january: Int }

FakeCalendar is Calendar {
  fn today(self) -> EnteredDate { nearest_date(20_818 + @day_of_january) }
}

test "a revision that's begun just after waking on Monday is dated and planned from Monday" {
  tab = open_confirmed()
  Calendar.day_of_january = 11
  mark_shipped(tab, [1])
  tab.click("Revise")
  expect read_all(tab, ".parcel:nth-child(2) :is(.origin span, h3, .item, .ships)") == [
    "Parcel 2 of 4",
    "From Reno",
    "Arrives Mon, Jan 18",
    "2 of 6 × Coffee mug",
    "Ships Mon, Jan 11",
  ]
  expect tab.has_text(css(".replanned"), "Parcel 2 of the last confirmation isn't marked")
  expect download(tab).contains("Proposed revision, dated Mon, Jan 11, 2027")
}

test "an order that's started just after waking on Monday is placed on Monday" {
  tab = open_confirmed()
  Calendar.day_of_january = 11
  start_order(tab)
  expect download(tab).contains("Order AF-10483, placed Mon, Jan 11, 2027")
}
