// Ways to read what the page has saved, and to store what another tab or an earlier page might
// have.
import json { Json }
import test_tabs { BrowserTab, open_tab }
import ./rules/book { Book }
import ./rules/order { Order }

pub fn saved_text(tab: BrowserTab) -> Text? { tab.stored(:unsent, "orders") }

pub fn saved_book(tab: BrowserTab) -> Book {
  json.decode<Book>(saved_text(tab) else panic("it was saved"))
}

// The order that a reload would bring back, once anything has been saved.
pub fn saved_order(tab: BrowserTab) -> Order? {
  saved = try json.try_decode<Book>(try saved_text(tab))
  saved.current_order()
}

// A tab that's asleep doesn't hear of it.
pub fn store_text(tab: BrowserTab, text: Str, is_heard: Bool = true) {
  tab.store(:unsent, "orders", text, is_heard: is_heard)
}

pub fn store_book(tab: BrowserTab, book: Book, is_heard: Bool = true) {
  store_text(tab, json.encode(book), is_heard: is_heard)
}

// Changes part of the saved text, and reloads the page.
pub fn damage(tab: BrowserTab, sound: Str, damaged: Str) {
  text = saved_text(tab) else panic("it was saved")
  expect text.contains(sound)
  store_text(tab, text.replace(sound, damaged))
  tab.reload()
}

// These spell out the saved keys, so that the tests would notice if Book's changed.
data SavedBook is Json { orders: List<(Int, json.RawJson)>, open_number: Int, revision: Int? }
data SavedOrder is Json { number: Int }

// A book that has each of these orders just as it's written, with the first one open.
pub fn book_text(orders: [Text], change_count: Int? = none) -> Text {
  rows = orders.map(it => (json.decode<SavedOrder>(it).number, json.decode<json.RawJson>(it)))
  json.encode(SavedBook { orders: rows, open_number: rows[0].0, revision: change_count })
}

pub fn open_saved(orders: [Text], change_count: Int? = none) -> BrowserTab {
  tab = open_tab("/")
  store_text(tab, book_text(orders, change_count: change_count))
  tab.reload()
  tab
}

// The page once kept only one order, under another key.
pub fn store_single_order(tab: BrowserTab, text: Str) { tab.store(:local, "order", text) }

pub fn open_with_single_order(order: Order) -> BrowserTab {
  tab = open_tab("/")
  store_single_order(tab, json.encode(order))
  tab.reload()
  tab
}
