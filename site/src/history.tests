// What Undo and Redo can take back.
import test_tabs { open_tab }
import ./helpers { january_8, start_order }
import ./stored { saved_book, store_book }

with test_tabs, Clock = january_8()

test "Undo takes back the last 200 changes, and Ctrl+Shift+Z redoes one" {
  set_time_limit(180s)
  tab = open_tab("/")
  for _ in 0..201 { tab.click("One more Jazz record") }
  expect tab.value("Quantity of Jazz record") == "204"
  for _ in 0..200 {
    expect tab.is_enabled("Undo")
    tab.click("Undo")
  }

  expect tab.is_disabled("Undo") and tab.value("Quantity of Jazz record") == "4"
  tab.press_in("New order", "ctrl+shift+z")
  expect tab.value("Quantity of Jazz record") == "5"
}

test "two tabs work on one order, which outlasts a reload, and neither undoes the other's work" {
  (first, second) = (open_tab("/"), open_tab("/"))
  first.click("One more Jazz record")
  second.click("One more Jazz record")
  expect first.is_disabled("Undo") and second.is_enabled("Undo")
  first.reload()
  expect first.value("Quantity of Jazz record") == "5"
}

test "a tab that slept through another's work doesn't erase it" {
  tab = open_tab("/")
  start_order(tab, choice: "Example: Three warehouses and a sold-out clock")
  tab.click("One more Jazz record")
  tab.click("Undo")
  var theirs = saved_book(tab)
  _ = theirs.change(10_483, order => order.customer = "Ada")
  _ = theirs.start(:listening, 10_483, theirs.current_order().date)
  store_book(tab, theirs, is_heard: false)

  button = each("Undo", "Redo", "One more Jazz record", "New order")
  tab.click(button)
  if button == "New order" {
    tab.click("Empty basket")
    _ = theirs.start(none, 10_484, theirs.current_order().date)
  } else if button == "One more Jazz record" {
    _ = theirs.change(10_483, order => order.basket.add(:record))
  }

  expect saved_book(tab).orders == theirs.orders
}
