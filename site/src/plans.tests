import test_tabs { BrowserTab, css, open_tab, role }
import ./helpers { charges, enter, read_all }
import ./stored { open_with_single_order }
import ./rules/helpers as drawn { random_order }

with test_tabs

test "each plan says how many parcels it has, when they come and how long the wait is" {
  tab = open_tab("/")
  expect read_all(tab, ".plan .title") == ["Soonest", "In between", "In between", "Fewest parcels"]
  expect read_all(tab, ".plan strong") == ["4 parcels", "3 parcels", "2 parcels", "1 parcel"]
  expect read_all(tab, ".plan .range")
    == ["Mar 3 – Mar 16", "Mar 3 – Mar 16", "Mar 3 – Mar 24", "Mar 24"]

  // Thirteen units wait for 70, 86, 152 and 299 days in all.
  expect read_all(tab, ".plan small") == [
    "Average wait 5.4 days",
    "Average wait 6.6 days",
    "Average wait 11.7 days",
    "Average wait 23.0 days",
  ]
}

test "the fewest parcels come in one charge, for the same total" {
  tab = open_tab("/")
  expect read_all(tab, "#plans-note") == ["The total is $639.83 whichever you choose."]
  tab.click("Fewest parcels: 1 parcel")
  expect charges(tab) == ["$639.83"]
  expect read_all(tab, ".parcel h3") == ["Arrives Wed, Mar 24"]
  tab.click("Undo")
  expect tab.is_checked("Soonest: 4 parcels") and charges(tab).size == 4
}

test "a plan with fewer parcels says what it holds back" {
  tab = open_tab("/")
  expect read_all(tab, ".delays span") == ["Everything that's available comes as soon as it can."]
  tab.click("In between: 3 parcels")
  expect read_all(tab, ".delays .badge") == ["2 × Coffee mug, 8 days later"]
  tab.click("In between: 2 parcels")
  expect read_all(tab, ".delays .badge") == [
    "1 × Turntable, 14 days later",
    "2 × Speaker, 14 days later",
    "2 × Coffee mug, 16 days later",
    "1 × Desk lamp, 8 days later",
  ]
}

test "the customer's choice outlasts a change to the basket" {
  tab = open_tab("/")
  tab.click("In between: 3 parcels")
  tab.click("Remove Desk lamp")
  expect tab.is_checked("Soonest: 3 parcels")
  tab.click("Undo")
  expect tab.is_checked("In between: 3 parcels")
}

test "a customer who wants the fewest parcels gets fewer still once that's possible" {
  tab = open_tab("/")
  enter(tab, "Add a product", "planter")
  tab.click("Fewest parcels: 2 parcels")
  tab.click("Remove Clay planter")
  expect tab.is_checked("Fewest parcels: 1 parcel")
}

test "there's one plan if waiting wouldn't save a parcel, and none if nothing can be sent" {
  tab = open_tab("/")
  for name in ["Jazz record", "Coffee mug", "Desk lamp"] { tab.click("Remove {name}") }
  expect tab.is_checked("Soonest and fewest: 1 parcel")
  tab.type("Set for Wall clock", "Set A")
  expect tab.count(css(".plan")) == 0 and tab.is_visible("Unavailable, and not charged")
}

// The days after the order on which each of these begins and ends, on a timeline of 24 days.
fn spans(tab: BrowserTab, selector: Str) -> List<(Int, Int)> {
  track = tab.bounding_box(css("li:first-child .track"))
  tab.bounding_boxes(css(selector)).map(box => {
    (start, end) = (box.x - track.x, box.x + box.width - track.x)
    (
      (start * 24.0 / track.width).to_int_clamped(-1, 99),
      (end * 24.0 / track.width).to_int_clamped(-1, 99),
    )
  })
}

// The day that's under the middle of each of the marks along a line.
fn middles(tab: BrowserTab, line: Str, mark: Str) -> List<Int> {
  whole = tab.bounding_box(css(line))
  tab.bounding_boxes(css("{line} {mark}")).map(box => {
    ((box.x + box.width / 2.0 - whole.x) * 24.0 / whole.width).to_int_clamped(-1, 99)
  })
}

test "the timeline draws each parcel from the day that it leaves to the day that it comes" {
  tab = open_tab("/")
  expect spans(tab, ".moving") == [(0, 2), (0, 7), (4, 9), (11, 15)]
  expect spans(tab, ".waiting") == [(0, 4), (0, 11)]
  expect read_all(tab, ".waiting") == ["Waiting for Speaker", "Waiting for Desk lamp"]
  expect read_all(tab, ".when") == ["Wed, Mar 3", "Mon, Mar 8", "Wed, Mar 10", "Tue, Mar 16"]
  expect read_all(tab, ".axis span") == ["Mar 1", "Mar 8", "Mar 15", "Mar 22"]
  expect middles(tab, ".axis", "span") == [0, 7, 14, 21]
  expect middles(tab, "li:first-child .track", ".weekend") == [5, 6, 12, 13, 19, 20]
  expect middles(tab, ".plan:first-child .arrivals", "i") == [2, 7, 9, 15]
}

// The order screen leaves out a year that's near, and shows a set apart from its item.
fn in_brief(tab: BrowserTab, selector: Str) -> List<Text> {
  read_all(tab, selector).map(text => Text(text.cut_text(", 202").0.cut_text(" (Set").0))
}

test "each plan of a drawn order has the same total, and its cards agree with its confirmation" {
  set_time_limit(120s)
  tab = open_with_single_order(random_order(u32(each(0..8))))
  (total, missing) = (read_all(tab, ".total dd"), read_all(tab, ".unavailable .item"))
  counts = read_all(tab, ".plan strong")
  expect not counts.is_empty()
  for i, count in counts {
    tab.click(css(".plan:nth-child({i + 1}) input"))
    items = read_all(tab, ".parcel .item")
    amounts = charges(tab)
    arrivals = in_brief(tab, ".parcel h3")
    departures = in_brief(tab, ".parcel .ships")
    expect amounts.size.with_noun("parcel", "parcels") == count
    expect read_all(tab, ".ledger td:last-child span") == amounts + total
    expect read_all(tab, ".total dd") == total and read_all(tab, ".unavailable .item") == missing

    tab.click("See the confirmation")
    expect in_brief(tab, ".part dl > :not(.share, .sum) dt") == items
    expect read_all(tab, ".sum dd") == amounts + total and in_brief(tab, ".missing b") == missing
    expect in_brief(tab, ".arrives") == arrivals
    expect in_brief(tab, ".part .sum dt")
      == departures.map(text => text.replace("Ships", "Charged on"))
    tab.click(role(:tab, "Order"))
  }
}
