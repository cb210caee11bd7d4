// Ways to read the page, which the page tests share.
import json
import test_tabs { BrowserTab, css, open_tab, role }
import ./rules/book { Book }
import ./rules/order { Order }

// Opens the page on an order that was saved when the page kept only one.
pub fn open_order(order: Order) -> BrowserTab {
  tab = open_tab("/")
  tab.store(:local, "order", json.encode(order))
  tab.reload()
  tab
}

pub fn read_all(tab: BrowserTab, selector: Str) -> List<Text> { tab.texts(css(selector)) }

pub fn enter(tab: BrowserTab, field: Str, text: Str) {
  tab.type(field, text)
  tab.press("enter")
}

// All that the page is telling the agent, in toasts, in notices or beside a form's fields.
pub fn messages(tab: BrowserTab) -> List<Text> {
  read_all(tab, ".toast, #notices, .field-error")
    .map(text => text.replace(" ×", "").replace(" Dismiss", ""))
}

pub fn charges(tab: BrowserTab) -> List<Text> { read_all(tab, ".parcel footer strong") }

// The order that a reload would bring back, once anything has been saved.
pub fn saved_order(tab: BrowserTab) -> Order? {
  saved = try json.try_decode<Book>(try tab.stored(:unsent, "orders"))
  saved.open_order()
}

pub fn start_order(tab: BrowserTab, choice: Str = "Empty basket") {
  tab.click("New order")
  tab.click(choice)
}

// The open order's reference, as its confirmation gives it.
pub fn reference(tab: BrowserTab) -> Text {
  tab.click(role(:tab, "Confirmation"))
  read_all(tab, ".reference b").join("").replace("Order ", "")
}

pub fn open_listed(tab: BrowserTab, listed: Str) {
  tab.click(role(:tab, "All orders"))
  tab.click("Open {listed}")
}
