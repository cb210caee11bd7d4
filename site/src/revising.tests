// Revising an order. Each test starts on January 8, by confirming the opening example.
import test_tabs { BrowserTab, css, open_blank_tab, open_tab, role }
import ./helpers {
  charges, come_back, download, enter, january_8, mark_shipped, messages, open_confirmed,
  open_revised, read_all, statuses,
}
import ./stored { saved_order }

with test_tabs, Clock = january_8()

fn cards(tab: BrowserTab) -> List<Text> { read_all(tab, ".parcel :is(h3, ul, footer)") }

test "removing the unshipped lamp leaves the shipped parcels as they were" {
  tab = come_back(open_confirmed(), days_later: 7)
  mark_shipped(tab, [1, 2, 3])
  before = cards(tab)
  tab.click("Revise")
  tab.click("Remove Desk lamp")
  expect cards(tab) == before[..9].list() and charges(tab) == ["$131.68", "$24.58", "$420.67"]
  expect read_all(tab, ".totals dd") == ["$586.97", "-$58.70", "$36.98", "$11.68", "$576.93"]
  expect tab.is_checked("Mark parcel 3 as shipped") and tab.is_disabled("Mark parcel 3 as shipped")
  tab.click("Confirm the revision")
  expect statuses(tab) == ["Shipped"] and cards(tab) == before[..9].list()
  tab.click("Undo")
  expect statuses(tab) == ["Being revised"]
  for _ in 0..2 { tab.click("Undo") }
  expect statuses(tab) == ["Confirmed"] and cards(tab) == before
}

test "a delivery that slips is planned around, and the order can be revised again" {
  var tab = open_revised(12, [1, 2])
  tab.click(role(:tab, "Stock"))
  enter(tab, "Due date of Speaker to Dallas", "2027-01-28")
  expect read_all(tab, ".outcome p")
    == ["With this stock: 4 parcels, arriving Jan 12 – Jan 29. 1 item unavailable."]
  tab.click(role(:tab, "Order"))
  expect read_all(tab, ".plan .range") == ["Jan 12 – Jan 29", "Jan 12 – Feb 2"]

  // From January 8, seven units wait 4 days, two wait 7, the lamp 17 and the set of three 21.
  expect read_all(tab, ".plan small")[0] == "Average wait 9.4 days"
  tab.click("Fewest parcels: 3 parcels")
  expect read_all(tab, ".parcel:last-child :is(.origin span, .ships, footer strong)")
    == ["Parcel 3 of 3", "From Reno", "Ships Tue, Jan 26", "$483.57"]
  tab.click("Soonest: 4 parcels")
  expect charges(tab) == ["$131.68", "$24.58", "$62.90", "$420.67"]
  expect read_all(tab, ".parcel:nth-child(3) .item") == ["1 × Desk lamp"]
  expect read_all(tab, ".parcel:last-child :is(.origin span, .ships)")
    == ["Parcel 4 of 4", "From Reno", "Ships Fri, Jan 22"]
  tab.click("Confirm the revision")

  tab = come_back(tab, days_later: 1)
  tab.click("Revise")
  tab.click("Remove Desk lamp")
  expect read_all(tab, ".ledger td span")[16..18] == ["$9.78", "$421.94"]
  expect read_all(tab, ".total dd") == ["$578.20"]
}

test "more mugs come from what the shipped parcels left" {
  tab = open_revised(11, [1, 2])
  expect read_all(tab, ".lines small")[3] == "$12.50 · 38 in stock, 72 on the way"
  expect read_all(tab, ".gone") == ["3 shipped", "6 shipped"]
  enter(tab, "Quantity of Coffee mug", "8")
  expect read_all(tab, ".parcel:nth-child(3) :is(.origin span, h3, .item, .ships)") == [
    "Parcel 3 of 5",
    "From Reno",
    "Arrives Mon, Jan 18",
    "2 of 8 × Coffee mug",
    "Ships Mon, Jan 11",
  ]
  expect charges(tab) == ["$131.68", "$24.58", "$24.55", "$420.26", "$62.84"]
  expect read_all(tab, ".total dd") == ["$663.91"]
}

test "a plan in between is remembered by all of its parcels, shipped or not" {
  tab = open_revised(8, [1])
  expect read_all(tab, ".plan strong") == ["4 parcels", "3 parcels", "2 parcels"]
  tab.click("In between: 3 parcels")
  expect charges(tab).size == 3 and saved_order(tab)?.preference == some(:at_most(3))
}

test "a change that goes against what has shipped is turned down, saying why, and is put back" {
  tab = open_revised(15, [1, 2, 3])
  before = saved_order(tab)
  set_a = "Set A has already shipped, so it can't be changed or added to."
  speakers = "Dallas had shipped 2 × Speaker by Thu, Jan 14, 2027, so it needs that stock by then."
  (screen, control, typed, reason) = each(
    (
      "Order",
      "Quantity of Coffee mug",
      "5",
      "The order has to keep the 6 × Coffee mug that it has already shipped.",
    ),
    (
      "Order",
      "Remove Jazz record",
      "",
      "The order has to keep the 3 × Jazz record that it has already shipped.",
    ),
    ("Order", "Quantity of Speaker", "3", set_a),
    ("Order", "Set for Desk lamp", "Set A", set_a),
    (
      "Order",
      "Set for Coffee mug",
      "Set B",
      "Coffee mug can't go in a set, since that line has units that have already shipped.",
    ),
    (
      "Stock",
      "Coffee mug in Columbus",
      "3",
      "Columbus had shipped 4 × Coffee mug by Fri, Jan 8, 2027, so it needs that stock by then.",
    ),
    ("Stock", "Due date of Speaker to Dallas", "2027-01-15", speakers),
    ("Stock", "Cancel Speaker to Dallas", "", speakers),
  )
  tab.click(role(:tab, screen))
  if typed.is_empty() {
    tab.click(control)
  } else {
    shown = tab.value(control)
    tab.type(control, typed)
    tab.focus("New order")
    expect tab.value(control) == shown
  }

  expect messages(tab) == [reason] and saved_order(tab) == before
  tab.click("Undo")
  expect statuses(tab) == ["Confirmed"]
}

test "a revision keeps its date until it's planned from today, and can be discarded" {
  var tab = come_back(open_confirmed(), days_later: 3)
  mark_shipped(tab, [1])
  text = download(tab)
  tab.click("Revise")
  expect tab.is_disabled("Order date") and not tab.is_visible("Plan from today")
  tab = come_back(tab, days_later: 1)
  expect read_all(tab, ".parcel:nth-child(2) :is(h3, .ships)")
    == ["Arrives Mon, Jan 18", "Ships Mon, Jan 11"]
  expect tab.is_visible(
    "This revision is dated Mon, Jan 11, 2027, so its unshipped parcels are planned from then."
  )
  tab.click("Plan from today")
  expect read_all(tab, ".ships")[..2] == ["Shipped Fri, Jan 8", "Ships Tue, Jan 12"]
  expect download(tab).contains("placed Fri, Jan 8, 2027") and not tab.is_visible("Plan from today")
  tab.click(role(:tab, "Order"))
  tab.click("Remove Desk lamp")
  tab.click("Discard the revision")
  expect statuses(tab) == ["Confirmed"] and download(tab) == text
  tab.click("Undo")
  expect statuses(tab) == ["Being revised"] and charges(tab).size == 3
}

test "discarding brings back the order of the lines, even if that's all that differs" {
  tab = open_confirmed()
  (lines, before) = (read_all(tab, ".lines b"), cards(tab))
  tab.click("Revise")
  tab.click("Remove Jazz record")
  for _ in 0..3 { enter(tab, "Add a product", "record") }
  expect read_all(tab, ".lines b").last() == "Jazz record" and cards(tab) != before
  tab.click("Discard the revision")
  expect read_all(tab, ".lines b") == lines and cards(tab) == before
}

fn refund(tab: BrowserTab) -> List<Text> { read_all(tab, ".refund b") }

test "a larger discount goes to the last parcel, and what that can't take is refunded by hand" {
  tab = open_revised(15, [1, 2, 3])
  enter(tab, "Discount", "15")
  expect read_all(tab, ".ledger td span")[18..24]
    == ["Parcel 4", "$64.00", "-$38.95", "$1.75", "$1.27", "$28.07"]
  expect read_all(tab, ".total dd") == ["$605.00"] and refund(tab).is_empty()
  enter(tab, "Discount", "25")
  expect read_all(tab, ".ledger td span")[18..24]
    == ["Parcel 4", "$64.00", "-$64.00", "$0.00", "$1.27", "$1.27"]
  expect read_all(tab, ".total dd") == ["$578.20"] and refund(tab) == ["Refund $42.84 by hand."]
}

test "once all has shipped, a higher tax rate changes nothing, and a lower one is refunded" {
  tab = open_revised(21, [1, 2, 3, 4])
  figures: List<Text> = ["$650.97", "-$65.10", "$41.01", "$12.95", "$639.83"]
  enter(tab, "Tax rate (%)", "9")
  expect tab.value("Tax rate (%)") == "9" and read_all(tab, ".totals dd") == figures
  expect read_all(tab, ".alert").is_empty() and messages(tab).is_empty()
  tab.click(role(:tab, "Confirmation"))
  expect read_all(tab, ".changes :is(p, b, span)")
    == ["Nothing has changed in your items, their arrival dates, the total or the address."]
  tab.click(role(:tab, "Order"))
  enter(tab, "Tax rate (%)", "5")
  expect read_all(tab, ".totals dd") == figures and refund(tab) == ["Refund $11.72 by hand."]
  expect read_all(tab, ".alert").size == 1
}

test "a refund stays on the screen once it's confirmed, and is no part of the confirmation" {
  var tab = open_tab("/")
  tab.type("Taken as", "Dollars off")
  enter(tab, "Discount", "50")
  tab.click("Confirm the order")
  expect charges(tab) == ["$135.01", "$25.19", "$431.30", "$64.49"]
  tab = come_back(tab, days_later: 7)
  mark_shipped(tab, [1, 2, 3])
  tab.click("Revise")
  expect refund(tab).is_empty()
  tab.click("Remove Desk lamp")
  expect read_all(tab, ".totals dd") == ["$586.97", "-$45.08", "$37.93", "$11.68", "$591.50"]
  expect refund(tab) == ["Refund $3.99 by hand."]
  tab.click("Confirm the revision")
  tab.reload()
  for told in [download(tab), read_all(tab, ".sheet").join("")] {
    expect told.contains("$591.50")
      and not told.contains("3.99")
      and not told.lower_ascii().contains("refund")
  }

  expect refund(tab) == ["Refund $3.99 by hand."]
}

test "the page warns of each unmarked parcel that was to ship before the revision's date" {
  var tab = open_revised(11, [1])
  expect read_all(tab, ".replanned li") == [
    "Parcel 2 of the last confirmation isn't marked as shipped, so it's being planned again. It was to leave Reno on Fri, Jan 8, 2027, with 2 × Coffee mug.",
  ]

  // Parcel 3 was to ship on the 14th.
  for (days_later, count) in [(3, 1), (1, 2)] {
    tab = come_back(tab, days_later: days_later)
    tab.click("Plan from today")
    expect tab.count(css(".replanned li")) == count
  }

  tab.click("Confirm the revision")
  expect tab.count(css(".replanned")) == 0
}

test "an order is confirmed, marked and revised by touch on a phone, and every screen fits" {
  set_time_limit(120s)
  tab = open_blank_tab()
  tab.add_touch_screen()
  tab.resize(360, 740)
  tab.visit("/")
  tab.tap(role(:tab, "Confirmation"))
  enter(tab, "Order date", "2027-01-07")
  tab.tap(role(:tab, "Order"))
  for target in ["Confirm the order", "Mark parcel 1 as shipped", "Revise"] { tab.tap(target) }
  enter(tab, "Discount", "100")
  tab.tap(role(:tab, "Confirmation"))
  tab.type("Address", "W".repeat(80))
  expect refund(tab).size == 1 and tab.count(css(".replanned li")) == 1
  for button in ["Confirm the revision", "Revise"] {
    for screen in ["Order", "Stock", "Confirmation", "All orders"] {
      tab.tap(role(:tab, screen))
      expect not tab.overflows_horizontally(css("html, :has(> table)"))
    }

    tab.tap(button)
  }

  tab.tap("Discard the revision")
  expect statuses(tab) == ["Confirmed"]
}

test "random clicking and typing never breaks a revision" {
  set_time_limit(120s)
  tab = open_revised(15, [1, 3])
  tab.click(role(:tab, each("Order", "Stock")))
  tab.run_random_steps(30)
}
