// Ways to open, work and read the page, which the page tests share.
import clock { FakeClock }
import test_tabs { BrowserTab, css, open_tab, role, wait }
import ./rules/helpers as drawn { january }

pub fn read_all(tab: BrowserTab, selector: Str) -> List<Text> { tab.texts(css(selector)) }

pub fn enter(tab: BrowserTab, field: Str, text: Str) {
  tab.type(field, text)
  tab.press("enter")
}

// All that the page is telling the agent, in toasts, in notices or beside a form's fields.
pub fn messages(tab: BrowserTab) -> List<Text> {
  read_all(tab, ".toast, #notices, .unsaved, .field-error")
    .map(text => (text.strip_suffix(" ×") else text).replace(" Dismiss", ""))
}

pub fn charges(tab: BrowserTab) -> List<Text> { read_all(tab, ".parcel footer strong") }

pub fn start_order(tab: BrowserTab, choice: Str = "Empty basket") {
  tab.click("New order")
  tab.click(choice)
}

// The open order's reference, as its confirmation gives it.
pub fn reference(tab: BrowserTab) -> Text {
  tab.click(role(:tab, "Confirmation"))
  read_all(tab, ".reference b").join("").replace("Order ", "")
}

pub fn open_listed(tab: BrowserTab, listed: Str) {
  tab.click(role(:tab, "All orders"))
  tab.click("Open {listed}")
}

pub fn download(tab: BrowserTab) -> Text {
  tab.click(role(:tab, "Confirmation"))
  tab.click("Download")
  (tab.downloads().last() else panic("there's a file")).text()
}

// Ten in the morning, UTC, on Friday, January 8, 2027.
pub fn january_8() -> FakeClock { FakeClock { ms: (24h * january(8) + 10h).ms() } }

// The page is closed meanwhile, since it would look at the calendar every second.
pub fn come_back(tab: BrowserTab, days_later: Int) -> BrowserTab {
  tab.close()
  wait(24h * days_later)
  open_tab("/")
}

// A minute before the end of the day on which a test's clock starts, at nine. The page's clock only
// keeps to the test's once a tab has been opened.
pub fn open_before_midnight() -> BrowserTab {
  open_tab("/").close()
  wait(15h - 1m)
  open_tab("/")
}

// The opening example, confirmed with the soonest plan.
pub fn open_confirmed() -> BrowserTab {
  tab = open_tab("/")
  tab.click("Confirm the order")
  tab
}

// What All orders says of each order. It leaves the tab on the order screen.
pub fn statuses(tab: BrowserTab) -> List<Text> {
  tab.click(role(:tab, "All orders"))
  listed = read_all(tab, ".orders td:nth-child(5)")
  tab.click(role(:tab, "Order"))
  listed
}

pub fn mark_shipped(tab: BrowserTab, numbers: [Int]) {
  for number in numbers { tab.click("Mark parcel {number} as shipped") }
}

// The opening example, being revised on that day of January with those parcels marked.
pub fn open_revised(day: Int, shipped: [Int]) -> BrowserTab {
  tab = come_back(open_confirmed(), days_later: day - 8)
  mark_shipped(tab, shipped)
  tab.click("Revise")
  tab
}

// Those of Columbus, Dallas and Reno. It leaves the tab on the stock screen.
pub fn travel_times(tab: BrowserTab) -> List<Text> {
  tab.click(role(:tab, "Stock"))
  ["Columbus", "Dallas", "Reno"].map(warehouse => tab.value("Working days from {warehouse}"))
}

pub fn set_time(tab: BrowserTab, warehouse: Str, days: Str) {
  tab.click(role(:tab, "Stock"))
  enter(tab, "Working days from {warehouse}", days)
}
