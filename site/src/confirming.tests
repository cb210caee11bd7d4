// Confirming an order, and marking its parcels as shipped.
import test_tabs { BrowserTab, css, open_tab, role, wait }
import ./helpers {
  charges, come_back, download, enter, january_8, mark_shipped, messages, open_confirmed,
  open_listed, read_all, start_order, statuses,
}
import ./stored { saved_book, saved_order, store_book }
import ./rules/reader { read_text }

with test_tabs, Clock = january_8()

test "confirming keeps the parcels, the charges and the text, and is a step of Undo" {
  tab = open_tab("/")
  draft = download(tab)
  expect statuses(tab) == ["Draft"]
  tab.click("Confirm the order")
  expect download(tab) == draft.replace("Not yet confirmed\n", "")
    and statuses(tab) == ["Confirmed"]
  expect read_all(tab, ".parcel h3")
    == ["Arrives Tue, Jan 12", "Arrives Fri, Jan 15", "Arrives Tue, Jan 19", "Arrives Mon, Jan 25"]
  expect charges(tab) == ["$131.68", "$24.58", "$420.67", "$62.90"]
  expect read_all(tab, ".total dd") == ["$639.83"]
  expect read_all(tab, ".unavailable .item") == ["1 × Wall clock"]
  tab.click("Undo")
  expect statuses(tab) == ["Draft"] and tab.is_disabled("Undo")
}

test "nothing in a confirmed order's basket, terms, plan, stock or address can be changed" {
  tab = open_tab("/")
  tab.type("Set for Wall clock", "Set A")
  (screen, controls) = each(
    ("Order", ".workspace :is(input:not(.mark *), select, button:not(.primary))"),
    ("Stock", "main :is(td, .outcome, .travel, form) :is(input, select, button)"),
    ("Confirmation", ".confirmation :is(input, textarea)"),
  )
  tab.click(role(:tab, screen))
  expect tab.count(css(controls)) > 0 and tab.count(css("{controls}:disabled")) < 4
  tab.click("Confirm the order")
  expect tab.count(css("{controls}:not(:disabled)")) == 0
}

test "a week later a confirmed order reads the same, and doesn't warn of its date" {
  var tab = open_confirmed()
  text = download(tab)
  start_order(tab)
  tab = come_back(tab, days_later: 7)
  expect tab.is_visible("Plan from today")
  open_listed(tab, "AF-10482")
  expect download(tab) == text and not tab.is_visible("Plan from today")
}

test "an empty basket that's started from a confirmed order is a draft, until it has a parcel" {
  tab = open_confirmed()
  start_order(tab)
  expect statuses(tab) == ["Draft", "Confirmed"] and tab.is_disabled("Confirm the order")
  enter(tab, "Add a product", "clock")
  expect tab.is_disabled("Confirm the order")
  enter(tab, "Add a product", "mug")
  tab.click("Confirm the order")
  expect statuses(tab) == ["Confirmed", "Confirmed"]
}

test "a tab that missed the confirmation can't change the order" {
  theirs = open_tab("/", browser: "another")
  theirs.click("Confirm the order")
  tab = open_tab("/")
  store_book(tab, saved_book(theirs), is_heard: false)
  tab.click("One more Jazz record")
  expect messages(tab)
    == ["This order has been confirmed, so it can't be changed until it's revised."]
  expect saved_order(tab) == saved_order(theirs)
}

test "a tab that missed a change doesn't confirm what its agent hasn't seen" {
  theirs = open_tab("/", browser: "another")
  theirs.click("One more Jazz record")
  tab = open_tab("/")
  store_book(tab, saved_book(theirs), is_heard: false)
  tab.click("Confirm the order")
  expect messages(tab) == ["Another tab has just changed this order. Look it over, and try again."]
  expect statuses(tab) == ["Draft"] and tab.value("Quantity of Jazz record") == "4"
}

fn can_be_marked(tab: BrowserTab) -> List<Int> {
  [1, 2, 3, 4].filter(number => tab.is_enabled("Mark parcel {number} as shipped"))
}

test "a parcel can be marked from its shipping day on, and only once the order is confirmed" {
  var tab = open_tab("/")
  expect tab.count(css(".mark")) == 0
  tab.click("Confirm the order")
  expect can_be_marked(tab) == [1, 2]
  mark_shipped(tab, [1, 2])
  text = download(tab)
  tab.close()
  wait(24h * 5 + 14h - 1m)
  tab = open_tab("/")
  expect can_be_marked(tab) == [1, 2]
  wait(2m)
  expect can_be_marked(tab) == [1, 2, 3]
  tab = come_back(tab, days_later: 1)
  expect can_be_marked(tab) == [1, 2, 3] and download(tab) == text
}

test "the cards, the timeline, the sheet and the text show what has shipped and been charged" {
  tab = open_confirmed()
  mark_shipped(tab, [1, 2])
  expect read_all(tab, ".ships")
    == ["Shipped Fri, Jan 8", "Shipped Fri, Jan 8", "Ships Thu, Jan 14", "Ships Thu, Jan 21"]
  expect read_all(tab, ".who") == [
    "Parcel 1 Columbus Shipped",
    "Parcel 2 Reno Shipped",
    "Parcel 3 Dallas",
    "Parcel 4 Columbus",
  ]
  expect charges(tab) == ["$131.68", "$24.58", "$420.67", "$62.90"]
  text = download(tab)
  expect read_text(text).parcels.map(parcel => parcel.title)
    == ["PARCEL 1 OF 4 (SHIPPED)", "PARCEL 2 OF 4 (SHIPPED)", "PARCEL 3 OF 4", "PARCEL 4 OF 4"]
  expect text.contains("""
      Order total                                $639.83
      Charged so far                             $156.26
      Still to be charged                        $483.57
    """)
  expect read_all(tab, ".part .note")[..3] == [
    "Shipped from Columbus on Fri, Jan 8, 2027.",
    "Shipped from Reno on Fri, Jan 8, 2027.",
    "Ships from Dallas on Thu, Jan 14, 2027.",
  ]
  expect read_all(tab, ".balance > *")
    == ["Charged so far", "$156.26", "Still to be charged", "$483.57"]
}

test "an order is shipped once every parcel is marked, and a mark can be undone or taken off" {
  tab = come_back(open_confirmed(), days_later: 13)
  unmarked = saved_order(tab)
  mark_shipped(tab, [4, 1, 2, 3])
  expect statuses(tab) == ["Shipped"] and read_all(tab, ".waiting").is_empty()
  tab.click("Undo")
  expect statuses(tab) == ["Confirmed"] and read_all(tab, ".waiting") == ["Waiting for Speaker"]
  mark_shipped(tab, [1, 2, 4])
  expect saved_order(tab) == unmarked
}

test "two tabs mark the same order, and one that's revising it loses no mark" {
  first = open_confirmed()
  second = open_tab("/")
  mark_shipped(first, [1])
  mark_shipped(second, [2])
  first.click("Revise")
  second.click("Remove Desk lamp")
  second.click("Confirm the revision")
  for tab in [first, second] {
    expect read_all(tab, ".ships")
      == ["Shipped Fri, Jan 8", "Shipped Fri, Jan 8", "Ships Thu, Jan 14"]
    expect statuses(tab) == ["Confirmed"]
  }

  expect first.is_disabled("Undo")
}

test "a double click on Revise doesn't also press the button that takes its place" {
  tab = open_confirmed()
  tab.double_click("Revise")
  expect statuses(tab) == ["Being revised"]
}
