// What a revised confirmation says has changed. Each test starts by confirming the opening example.
import test_tabs { BrowserTab, role }
import ./helpers { come_back, download, enter, january_8, open_revised, read_all }

with test_tabs, Clock = january_8()

const nothing = "Nothing has changed in your items, their arrival dates, the total or the address."

// The sheet's revision and its changes, which the text has to begin with too.
fn changes(tab: BrowserTab) -> List<Text> {
  text = download(tab).words().list().join(" ")
  [title] = read_all(tab, ".revision") else panic("it's a revision")
  heading = read_all(tab, ".revision, .caveat").join(" ")
  lines = read_all(tab, ".changes :is(p, b, span)")
  expect read_all(tab, ".reference :is(b, span)") == ["Order AF-10482", "Placed Fri, Jan 8, 2027"]
  expect text.starts_with(
    "Alder & Finch Order AF-10482, placed Fri, Jan 8, 2027 {heading} WHAT HAS CHANGED {"-".repeat(52)} {lines.join(" ")} {read_all(tab, ".sheet h2")[0]}."
  )
  tab.click(role(:tab, "Order"))
  [title] + lines
}

test "removing the lamp changes it and the total, before and after that's confirmed" {
  tab = open_revised(15, [1, 2, 3])
  tab.click("Remove Desk lamp")
  said = changes(tab)
  expect said == [
    "Proposed revision, dated Fri, Jan 15, 2027",
    "Desk lamp",
    "Before: 1 ordered; 1 arriving Mon, Jan 25, 2027",
    "Now: not in the order",
    "Order total",
    "Before: $639.83",
    "Now: $576.93",
  ]
  tab.click("Confirm the revision")
  expect changes(come_back(tab, days_later: 3))
    == [Text("Revision 1, dated Fri, Jan 15, 2027")] + said[1..]
}

test "each revision is compared with the last one that was confirmed" {
  var tab = open_revised(12, [1, 2])
  tab.click(role(:tab, "Stock"))
  enter(tab, "Due date of Speaker to Dallas", "2027-01-28")
  first = changes(tab)
  expect first == [
    "Proposed revision, dated Tue, Jan 12, 2027",
    "Turntable",
    "Before: 1 ordered; 1 arriving Tue, Jan 19, 2027",
    "Now: 1 ordered; 1 arriving Fri, Jan 29, 2027",
    "Speaker",
    "Before: 2 ordered; 2 arriving Tue, Jan 19, 2027",
    "Now: 2 ordered; 2 arriving Fri, Jan 29, 2027",
  ]
  tab.click("Confirm the revision")
  tab = come_back(tab, days_later: 1)

  // One that's discarded doesn't use up a number.
  for button in ["Revise", "Remove Wall clock", "Discard the revision"] { tab.click(button) }
  expect changes(tab) == [Text("Revision 1, dated Tue, Jan 12, 2027")] + first[1..]
  for button in ["Revise", "Remove Desk lamp", "Confirm the revision"] { tab.click(button) }
  expect changes(tab) == [
    "Revision 2, dated Wed, Jan 13, 2027",
    "Desk lamp",
    "Before: 1 ordered; 1 arriving Mon, Jan 25, 2027",
    "Now: not in the order",
    "Order total",
    "Before: $639.83",
    "Now: $578.20",
  ]
}

test "a line that grows is given with each of its arrivals" {
  tab = open_revised(11, [1, 2])
  enter(tab, "Quantity of Coffee mug", "8")
  shipped = "4 arriving Tue, Jan 12, 2027; 2 arriving Fri, Jan 15, 2027"
  expect changes(tab)[1..] == [
    "Coffee mug",
    "Before: 6 ordered; {shipped}",
    "Now: 8 ordered; {shipped}; 2 arriving Mon, Jan 18, 2027",
    "Order total",
    "Before: $639.83",
    "Now: $663.91",
  ]
}

test "a product that's added or is unavailable is named, and so is a new address" {
  tab = open_revised(15, [1, 2, 3])
  for product in ["bulb", "clock"] { enter(tab, "Add a product", product) }
  tab.click(role(:tab, "Confirmation"))
  tab.type("Address", "1 Elm St\nSalem")
  expect changes(tab)[1..] == [
    "Wall clock",
    "Before: 1 ordered; 1 unavailable",
    "Now: 2 ordered; 2 unavailable",
    "Amber bulb",
    "Before: not in the order",
    "Now: 1 ordered; 1 arriving Tue, Jan 19, 2027",
    "Order total",
    "Before: $639.83",
    "Now: $646.08",
    "New address",
    "1 Elm St",
    "Salem",
  ]
}

test "other stock, another name and spaces in the address aren't changes, and it says so" {
  tab = open_revised(15, [1, 2, 3])
  tab.click(role(:tab, "Stock"))
  enter(tab, "Coffee mug in Reno", "2")
  expect tab.value("Coffee mug in Reno") == "2"
  tab.click(role(:tab, "Confirmation"))
  tab.type("Name", "M. Okafor")
  tab.type("Address", "418 Juniper Street \n\nPittsburgh, PA 15222")
  expect changes(tab) == ["Proposed revision, dated Fri, Jan 15, 2027", nothing]
}

test "an order can be revised down to nothing, and Plan from today moves the revision's date" {
  tab = come_back(open_revised(11, []), days_later: 1)
  for name in ["Turntable", "Speaker", "Jazz record", "Coffee mug", "Desk lamp", "Wall clock"] {
    tab.click("Remove {name}")
  }

  expect changes(tab)[0] == "Proposed revision, dated Mon, Jan 11, 2027"
  for button in ["Plan from today", "Confirm the revision"] { tab.click(button) }
  said = changes(tab)
  expect said[0] == "Revision 1, dated Tue, Jan 12, 2027" and said.last() == "Now: $0.00"
  expect download(tab).contains("There's nothing left in this order.\nYour card won't be charged.")
}
