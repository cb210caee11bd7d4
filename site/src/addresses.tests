// Where each parcel is said to go, once a revision has changed the address.
import test_tabs { BrowserTab, role }
import ./helpers { charges, come_back, download, january_8, mark_shipped, open_revised, read_all }
import ./rules/reader { read_text }

with test_tabs, Clock = january_8()

const juniper = "418 Juniper Street\nPittsburgh, PA 15222"
const elm = "9 Elm Street\nAustin, TX 78701"
const bay = "70 Bay Road\nMiami, FL 33139"

fn set_address(tab: BrowserTab, address: Str) {
  tab.click(role(:tab, "Confirmation"))
  tab.type("Address", address)
}

// The address that each parcel gives in the text, or "". Its part of the sheet has to agree.
fn own_addresses(tab: BrowserTab) -> List<Text> {
  parcels = read_text(download(tab)).parcels
  for i, parcel in parcels {
    title: List<Text> = if parcel.address.is_empty() { [] } else { ["Addressed to"] }
    expect read_all(tab, ".part:nth-of-type({i + 1}) .addressed > *") == title + parcel.address
  }

  tab.click(role(:tab, "Order"))
  parcels.map(parcel => parcel.address.join("\n"))
}

fn warning(tab: BrowserTab) -> List<Text> { read_all(tab, ".misdirected b") }

test "parcels that have shipped stay under the old address, and the agent is told" {
  tab = open_revised(15, [1, 2, 3])
  set_address(tab, elm)
  expect own_addresses(tab) == [juniper, juniper, juniper, ""]
  expect warning(tab)
    == ["Parcels 1, 2 and 3 have already shipped, and won't go to the new address."]
  tab.click("Confirm the revision")
  for _ in 0..2 {
    expect own_addresses(tab) == [juniper, juniper, juniper, ""] and warning(tab).is_empty()
    expect charges(tab) == ["$131.68", "$24.58", "$420.67", "$62.90"]
    expect download(tab)
      .contains("Deliver to:\n  Maya Okafor\n  9 Elm Street\n  Austin, TX 78701\n")
    expect read_all(tab, "address span") == ["Maya Okafor", "9 Elm Street", "Austin, TX 78701"]
    tab.reload()
  }
}

test "discarding a new address brings back the text as it was" {
  tab = open_revised(15, [1, 2, 3])
  tab.click("Undo")
  text = download(tab)
  tab.click("Revise")
  set_address(tab, elm)
  tab.click("Discard the revision")
  expect download(tab) == text and warning(tab).is_empty()
}

test "each parcel keeps the address that it was sent to, through three revisions" {
  var tab = open_revised(11, [1, 2])
  set_address(tab, elm)
  expect warning(tab) == ["Parcels 1 and 2 have already shipped, and won't go to the new address."]
  tab.click("Confirm the revision")
  tab = come_back(tab, days_later: 4)
  mark_shipped(tab, [3])
  tab.click("Revise")
  expect warning(tab).is_empty()
  set_address(tab, bay)
  tab.click("Confirm the revision")
  expect own_addresses(tab) == [juniper, juniper, elm, ""]
  tab.click("Revise")
  set_address(tab, juniper)
  expect warning(tab) == ["Parcel 3 has already shipped, and won't go to the new address."]
  tab.click("Confirm the revision")
  expect own_addresses(tab) == ["", "", elm, ""]
}

test "another name, spaces and blank lines don't make another address" {
  tab = open_revised(15, [1, 2, 3])
  set_address(tab, juniper.replace("\n", each("\n\n", " \n  ")).replace("PA ", each("PA ", "PA  ")))
  tab.type("Name", "M. Okafor")
  expect warning(tab).is_empty() and own_addresses(tab) == ["", "", "", ""]
}

test "a parcel whose mark is taken off keeps its address until it's planned again" {
  tab = open_revised(15, [1, 2, 3])
  set_address(tab, elm)
  for target in ["Confirm the revision", role(:tab, "Order")] { tab.click(target) }
  tab.click("Mark parcel 3 as shipped")
  expect own_addresses(tab) == [juniper, juniper, juniper, ""]
  tab.click("Revise")
  expect own_addresses(tab) == [juniper, juniper, "", ""]
  tab.click("Discard the revision")
  expect own_addresses(tab) == [juniper, juniper, juniper, ""]
}

test "a parcel that shipped with no address gives none, but the agent is told of it" {
  tab = open_revised(8, [])
  set_address(tab, " ")
  for target in ["Confirm the revision", role(:tab, "Order")] { tab.click(target) }
  mark_shipped(tab, [2])
  tab.click("Revise")
  set_address(tab, elm)
  expect own_addresses(tab) == ["", "", "", ""]
  expect warning(tab) == ["Parcel 2 has already shipped, and won't go to the new address."]
}

test "an address that's emptied is listed as a change, and the shipped parcels keep the old one" {
  tab = open_revised(15, [1, 2, 3])
  set_address(tab, " ")
  expect read_all(tab, ".changes :is(p, b, span)") == ["New address", "None is given."]
  expect read_all(tab, "address span") == ["Maya Okafor"]
  expect own_addresses(tab) == [juniper, juniper, juniper, ""]
  expect warning(tab)
    == ["Parcels 1, 2 and 3 have already shipped, and won't go to the new address."]
}

test "a doubled space inside a line is listed as a new address, but is the same place" {
  tab = open_revised(15, [1, 2, 3])
  set_address(tab, juniper.replace("418 ", "418  "))
  expect read_all(tab, ".changes b") == ["New address"]
  expect own_addresses(tab) == ["", "", "", ""] and warning(tab).is_empty()
}
