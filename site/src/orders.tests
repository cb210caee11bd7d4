// Earlier orders are kept, and can be found and opened.
import test_tabs { BrowserTab, open_tab, role }
import ./helpers { charges, enter, read_all, reference, start_order }

with test_tabs

fn total(tab: BrowserTab) -> Text {
  tab.click(role(:tab, "Order"))
  read_all(tab, ".total dd").join("")
}

fn listed(tab: BrowserTab) -> List<Text> {
  tab.click(role(:tab, "All orders"))
  read_all(tab, ".orders .open-order")
}

fn on_shelf(tab: BrowserTab, shelf: Str) -> Text {
  tab.click(role(:tab, "Stock"))
  tab.value(shelf)
}

fn download(tab: BrowserTab) -> Text {
  tab.click(role(:tab, "Confirmation"))
  tab.click("Download")
  (tab.downloads().last() else panic("there's a file")).text()
}

test "a customer who calls back has the order and the stock that they were told about" {
  tab = open_tab("/")
  tab.click(role(:tab, "Stock"))
  enter(tab, "Wall clock in Columbus", "5")
  tab.click(role(:tab, "Order"))
  tab.click("Fewest parcels: 2 parcels")
  expect total(tab) == "$680.28"
  text = download(tab)
  start_order(tab, choice: "Example: A set that no warehouse has all of")
  tab.reload()
  expect reference(tab) == "AF-10483" and tab.value("Name") == "Tomás Rivera"
  expect total(tab) == "$173.52" and on_shelf(tab, "Wall clock in Columbus") == "0"

  expect listed(tab) == ["AF-10483", "AF-10482"]
  tab.type("Find a reference or a name", "okaf")
  expect listed(tab) == ["AF-10482"]
  tab.click("Open AF-10482")
  expect charges(tab).size == 2 and on_shelf(tab, "Wall clock in Columbus") == "5"
  expect download(tab) == text
}
