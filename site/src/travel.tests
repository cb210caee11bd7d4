// An order's own travel times. Each test starts from the opening example, with the soonest plan.
import test_tabs { BrowserTab, css, open_blank_tab, open_tab, role }
import ./helpers {
  charges, download, enter, january_8, messages, open_confirmed, open_listed, open_revised,
  read_all, set_time, start_order, travel_times,
}
import ./rules/reader { read_text }

with test_tabs, Clock = january_8()

// Each card's warehouse and dates. The total and what's unavailable are the same in every case.
fn journeys(tab: BrowserTab) -> List<Text> {
  tab.click(role(:tab, "Order"))
  expect read_all(tab, ".total dd") == ["$639.83"]
  expect read_all(tab, ".unavailable .item") == ["1 × Wall clock"]
  read_all(tab, ".parcel :is(.origin span:last-child, h3, .ships)")
    .chunks(3)
    .map(card => card.join("; "))
}

fn open_near_reno() -> BrowserTab {
  tab = open_tab("/")
  set_time(tab, "Columbus", "5")
  set_time(tab, "Reno", "1")
  tab
}

fn expect_plans_near_reno(tab: BrowserTab) {
  expect travel_times(tab) == ["5", "3", "1"]
  expect journeys(tab) == [
    "From Reno; Arrives Mon, Jan 11; Ships Fri, Jan 8",
    "From Dallas; Arrives Tue, Jan 19; Ships Thu, Jan 14",
    "From Reno; Arrives Wed, Jan 27; Ships Tue, Jan 26",
  ]
  expect read_all(tab, ".plan strong") == ["3 parcels", "2 parcels", "1 parcel"]
  expect read_all(tab, ".plan .range") == ["Jan 11 – Jan 27", "Jan 11 – Jan 27", "Jan 27"]
  expect read_all(tab, ".when") == ["Mon, Jan 11", "Tue, Jan 19", "Wed, Jan 27"]
  expect read_all(tab, ".parcel .item")
    == ["3 × Jazz record", "6 × Coffee mug", "1 × Turntable", "2 × Speaker", "1 × Desk lamp"]
  expect charges(tab) == ["$156.25", "$420.68", "$62.90"]
}

test "a customer near Reno is served from there, on the cards, the sheet and the text" {
  tab = open_near_reno()
  if each(false, true) { tab.reload() }
  expect_plans_near_reno(tab)
  sections = read_text(download(tab)).parcels
  for i, (arrives, ships, goods, charge) in [
    (
      "Mon, Jan 11",
      "Reno on Fri, Jan 8",
      "3 × Jazz record $83.97 6 × Coffee mug $75.00",
      "$156.25",
    ),
    (
      "Tue, Jan 19",
      "Dallas on Thu, Jan 14",
      "1 × Turntable (Set A) $249.00 2 × Speaker (Set A) $179.00",
      "$420.68",
    ),
    ("Wed, Jan 27", "Reno on Tue, Jan 26", "1 × Desk lamp $64.00", "$62.90"),
  ] {
    part = ".part:nth-of-type({i + 1})"
    expect read_all(tab, "{part} :is(.arrives, .note)")[..2]
      == ["Arrives {arrives}, 2027", "Ships from {ships}, 2027."]
    expect read_all(tab, "{part} dl > :not(.share, .sum) > *").join(" ") == goods
    expect read_all(tab, "{part} .sum dd") == [charge]
    section = sections[i]
    expect section.arrives == "Arrives {arrives}, 2027" and section.charge.detail == charge
    expect section.notes[0] == "Ships from {ships}, 2027."
      and section.charge.label.ends_with("2027")
    expect section.items.map(item => "{item.label} {item.detail}").join(" ") == goods
  }

  tab.click(role(:tab, "Order"))
  tab.click("Fewest parcels: 1 parcel")
  expect journeys(tab) == ["From Reno; Arrives Wed, Jan 27; Ships Tue, Jan 26"]
}

test "when Dallas is slow the set comes last, from Reno, until that's undone" {
  tab = open_tab("/")
  set_time(tab, "Dallas", "15")
  expect journeys(tab)[3..] == ["From Reno; Arrives Fri, Jan 29; Ships Fri, Jan 22"]
  expect read_all(tab, ".parcel:last-child .item") == ["1 × Turntable", "2 × Speaker"]
  expect charges(tab)[3] == "$420.67"
  tab.click("Undo")
  expect travel_times(tab) == ["2", "3", "5"] and tab.is_disabled("Undo")
  expect journeys(tab)[2] == "From Dallas; Arrives Tue, Jan 19; Ships Thu, Jan 14"
}

test "anything but a whole number from 1 to 15 is turned down and put back" {
  tab = open_tab("/")
  before = journeys(tab)
  set_time(tab, "Reno", each("0", "16", "-1", "2.5", "two", "", "1,0", "257"))
  expect messages(tab) == ["Enter a whole number of working days from 1 to 15."]
  expect travel_times(tab) == ["2", "3", "5"] and tab.is_disabled("Undo")
  expect journeys(tab) == before
}

test "the same time, written another way, isn't a change" {
  tab = open_tab("/")
  set_time(tab, "Reno", " 05")
  expect travel_times(tab) == ["2", "3", "5"]
    and tab.is_disabled("Undo")
    and messages(tab).is_empty()
}

test "an order's times outlast restoring its stock, and no other order has or changes them" {
  tab = open_near_reno()
  enter(tab, "Coffee mug in Reno", "0")
  tab.click("Restore the made-up stock")
  expect travel_times(tab) == ["5", "3", "1"] and tab.value("Coffee mug in Reno") == "40"
  start_order(tab, choice: each("Empty basket", "Example: A bulk order that comes in waves"))
  expect travel_times(tab) == ["2", "3", "5"]
  set_time(tab, "Dallas", "9")
  open_listed(tab, "AF-10482")
  expect_plans_near_reno(tab)
  open_listed(tab, "AF-10483")
  expect travel_times(tab) == ["2", "9", "5"]
}

test "two tabs change the same order's times, and a half-typed one doesn't stray to another" {
  (first, second) = (open_tab("/"), open_tab("/"))
  set_time(first, "Columbus", "5")
  set_time(second, "Reno", "1")
  expect_plans_near_reno(first)
  second.type("Working days from Dallas", "9")
  start_order(first)
  second.press("enter")
  expect travel_times(second) == ["2", "3", "5"]
}

test "the times are locked once confirmed, a revision can change them, and discarding undoes that" {
  tab = open_confirmed()
  (before, text) = (journeys(tab), download(tab))
  tab.click(role(:tab, "Stock"))
  expect tab.count(css(".travel input:disabled")) == 3
  tab.click("Revise")
  set_time(tab, "Dallas", "6")
  expect journeys(tab)
    == before[..2] + [Text("From Dallas; Arrives Fri, Jan 22; Ships Thu, Jan 14")] + before[3..]
  tab.click(role(:tab, "Confirmation"))
  expect read_all(tab, ".changes :is(p, b, span)") == [
    "Turntable",
    "Before: 1 ordered; 1 arriving Tue, Jan 19, 2027",
    "Now: 1 ordered; 1 arriving Fri, Jan 22, 2027",
    "Speaker",
    "Before: 2 ordered; 2 arriving Tue, Jan 19, 2027",
    "Now: 2 ordered; 2 arriving Fri, Jan 22, 2027",
  ]
  tab.click("Discard the revision")
  expect travel_times(tab) == ["2", "3", "5"] and download(tab) == text
}

test "a shipped parcel keeps its dates when its time changes, and the agent is told so" {
  tab = open_revised(11, [1, 2])
  set_time(tab, "Columbus", "4")
  expect tab.is_visible("The parcels that have shipped keep their dates.")
  tab.click("Confirm the revision")
  tab.reload()
  expect travel_times(tab) == ["4", "3", "5"]
  expect journeys(tab) == [
    "From Columbus; Arrives Tue, Jan 12; Shipped Fri, Jan 8",
    "From Reno; Arrives Fri, Jan 15; Shipped Fri, Jan 8",
    "From Dallas; Arrives Tue, Jan 19; Ships Thu, Jan 14",
    "From Columbus; Arrives Wed, Jan 27; Ships Thu, Jan 21",
  ]
}

test "the times are entered by touch on a phone, with its number pad" {
  set_time_limit(120s)
  tab = open_blank_tab()
  tab.add_touch_screen()
  tab.resize(360, 740)
  tab.visit("/")
  tab.tap(role(:tab, "Stock"))

  // A number pad may have no Enter, so each counts when the next thing is tapped.
  for (warehouse, days) in [("Columbus", "5"), ("Reno", "1")] {
    field = "Working days from {warehouse}"
    tab.tap(field)
    expect tab.is_focused(field) and tab.attribute(field, "inputmode") == "numeric"
    tab.type(field, days)
  }

  expect not tab.overflows_horizontally(css("html"))
  tab.tap(role(:tab, "Order"))
  expect_plans_near_reno(tab)
}
