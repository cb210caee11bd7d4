// Earlier orders are kept, and can be found and opened.
import test_tabs { BrowserTab, open_tab, role, wait }
import ./helpers {
  charges, download, enter, open_before_midnight, open_listed, read_all, reference, start_order,
}
import ./stored { saved_book, saved_order, store_book }

with test_tabs

fn total(tab: BrowserTab) -> Text {
  tab.click(role(:tab, "Order"))
  read_all(tab, ".total dd").join("")
}

fn listed(tab: BrowserTab) -> List<Text> {
  tab.click(role(:tab, "All orders"))
  read_all(tab, ".orders .open-order")
}

fn on_shelf(tab: BrowserTab, shelf: Str) -> Text {
  tab.click(role(:tab, "Stock"))
  tab.value(shelf)
}

test "a customer who calls back has the order and the stock that they were told about" {
  tab = open_tab("/")
  tab.click(role(:tab, "Stock"))
  enter(tab, "Wall clock in Columbus", "5")
  tab.click(role(:tab, "Order"))
  tab.click("Fewest parcels: 2 parcels")
  expect total(tab) == "$680.28"
  text = download(tab)
  start_order(tab, choice: "Example: A set that no warehouse has all of")
  tab.reload()
  expect reference(tab) == "AF-10483" and tab.value("Name") == "Tomás Rivera"
  expect total(tab) == "$173.52" and on_shelf(tab, "Wall clock in Columbus") == "0"

  expect listed(tab) == ["AF-10483", "AF-10482"]
  tab.type("Find a reference or a name", "okaf")
  expect listed(tab) == ["AF-10482"]
  tab.click("Open AF-10482")
  expect charges(tab).size == 2 and on_shelf(tab, "Wall clock in Columbus") == "5"
  expect download(tab) == text
}

test "the list gives each order's reference, customer, date and items, and marks the open one" {
  tab = open_before_midnight()
  wait(2m)
  start_order(tab, choice: "Example: A bulk order that comes in waves")
  start_order(tab)
  open_listed(tab, "AF-10483")
  tab.reload()
  expect read_all(tab, "#open-order") == ["AF-10483 Little Owl Café"]
  expect listed(tab) == ["AF-10484", "AF-10483", "AF-10482"]
  expect read_all(tab, ".orders td:nth-child(2)")
    == ["No name yet", "Little Owl Café", "Maya Okafor"]
  expect read_all(tab, ".orders td:nth-child(3)")
    == ["Tue, Mar 2, 2027", "Tue, Mar 2, 2027", "Mon, Mar 1, 2027"]
  expect read_all(tab, ".orders td:nth-child(4)") == ["0", "112", "14"]
  expect read_all(tab, ".open-order, .open-order + .badge")
    == ["AF-10484", "AF-10483", "Open now", "AF-10482"]
}

test "the list is narrowed by part of a reference or a name, and by nothing else" {
  tab = open_tab("/")
  start_order(tab, choice: "Example: A set that no warehouse has all of")
  tab.click(role(:tab, "All orders"))
  for (typed, found) in [
    ("A OKAF", "AF-10482"), ("af-10483", "AF-10483"), ("482", "AF-10482"), ("TOMÁS", "AF-10483"),
    (" tomas ", "AF-10483"), ("2027", ""), ("14", ""), ("", "AF-10483 AF-10482"),
  ] {
    tab.type("Find a reference or a name", typed)
    expect listed(tab).join(" ") == found
  }
}

test "each order has its own stock, and Undo opens the order that it changes" {
  tab = open_tab("/")
  start_order(tab)
  for _ in 0..2 { enter(tab, "Add a product", "mug") }
  expect total(tab) == "$39.70"
  shelves = ["Columbus", "Dallas", "Reno"].map(warehouse => "Jazz record in {warehouse}")
  tab.click(role(:tab, "Stock"))
  for shelf in shelves { enter(tab, shelf, "0") }
  open_listed(tab, "AF-10482")
  expect total(tab) == "$639.83"
  tab.click("Undo")
  expect reference(tab) == "AF-10483"
  expect shelves.map(shelf => on_shelf(tab, shelf)) == ["0", "0", "20"]
}

test "an order whose start was undone isn't listed" {
  tab = open_tab("/")
  start_order(tab)
  tab.click("Undo")
  tab.reload()
  start_order(tab)
  expect listed(tab) == ["AF-10484", "AF-10482"]
}

test "two tabs list each other's orders" {
  tabs = [open_tab("/"), open_tab("/")]
  for tab in tabs { start_order(tab) }
  for tab in tabs { expect listed(tab) == ["AF-10484", "AF-10483", "AF-10482"] }
}

test "what's half typed for one order doesn't go into the one that another tab opens" {
  (first, second) = (open_tab("/"), open_tab("/"))
  (screen, field, typed, kept) = each(
    ("Order", "Tax rate (%)", "9", "7"),
    ("Stock", "Wall clock in Columbus", "5", "0"),
    ("Confirmation", "Order date", "2027-04-05", "2027-03-01"),
  )
  first.click(role(:tab, screen))
  first.type(field, typed)
  start_order(second)
  first.focus("New order")
  expect read_all(first, "#open-order") == ["AF-10483"] and first.value(field) == kept
}

test "any order but the open one can be deleted and brought back, and its reference is used up" {
  tab = open_tab("/")
  for _ in 0..2 { start_order(tab) }
  enter(tab, "Add a product", "mug")
  deleted = saved_order(tab)
  open_listed(tab, "AF-10482")
  expect listed(tab).size == 3 and tab.is_disabled("Delete AF-10482")
  tab.click("Delete AF-10484")
  expect listed(tab) == ["AF-10483", "AF-10482"]
  tab.click("Undo")
  expect listed(tab).size == 3 and saved_order(tab) == deleted
  tab.click("Redo")
  expect listed(tab) == ["AF-10483", "AF-10482"] and reference(tab) == "AF-10482"
  tab.click("Undo")

  open_listed(tab, "AF-10482")
  tab.click(role(:tab, "All orders"))
  tab.click("Delete AF-10484")
  tab.reload()
  start_order(tab)
  expect listed(tab) == ["AF-10485", "AF-10483", "AF-10482"]
}

test "a long list comes in pages, and the search looks through them all" {
  tab = open_tab("/")
  start_order(tab)
  var many = saved_book(tab)
  for _ in 0..99 { _ = many.start(none, 1, many.current_order().date) }
  store_book(tab, many)
  tab.click(role(:tab, "All orders"))
  expect read_all(tab, ".open-order").last() == "AF-10483" and tab.is_visible("1–100 of 101")
  tab.type("Find a reference or a name", "okaf")
  expect read_all(tab, ".open-order") == ["AF-10482"]
}
