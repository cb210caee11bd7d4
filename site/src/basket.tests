import test_tabs { css, open_tab }
import ./helpers { charges, enter, messages, read_all }

with test_tabs

test "the basket lists each line with its stock and its price" {
  tab = open_tab("/")
  expect read_all(tab, "#basket-count") == ["14 items"]
  expect read_all(tab, ".line-total")
    == ["$249.00", "$179.00", "$83.97", "$75.00", "$64.00", "$42.00"]
  expect read_all(tab, ".lines small") == [
    "$249.00 · 5 in stock", "$89.50 · 1 in stock, 20 on the way", "$27.99 · 34 in stock",
    "$12.50 · 44 in stock, 72 on the way", "$64.00 · 16 on the way", "$42.00 · sold out",
  ]
}

test "a product that's added twice has one line, and joins a parcel" {
  tab = open_tab("/")
  enter(tab, "Add a product", " PLANT")
  enter(tab, "Add a product", "clay")
  expect tab.value("Quantity of Clay planter") == "2" and tab.value("Add a product") == ""
  expect read_all(tab, ".parcel:first-child .item").last() == "2 × Clay planter"
}

test "a search that finds nothing says so, and adds nothing" {
  tab = open_tab("/")
  tab.type("Add a product", "piano")
  expect tab.is_visible("The shop sells nothing by that name.")
  tab.press("enter")
  expect read_all(tab, "#basket-count") == ["14 items"]
}

test "ordering fewer mugs saves a parcel, and ordering too many records leaves some unavailable" {
  tab = open_tab("/")
  tab.click("One fewer Coffee mug")
  tab.click("One fewer Coffee mug")
  expect charges(tab).size == 3
  enter(tab, "Quantity of Jazz record", "40")
  expect read_all(tab, ".unavailable .item") == ["6 of 40 × Jazz record", "1 × Wall clock"]
  expect read_all(tab, ".short") == [
    "6 unavailable. Out of stock, with no more on the way.",
    "1 unavailable. Out of stock, with no more on the way.",
  ]
}

test "a quantity that makes no sense isn't taken, and the agent is told what would be" {
  tab = open_tab("/")
  enter(tab, "Quantity of Jazz record", each("0", "-2", "1000", "1.5", "lots", ""))
  expect messages(tab) == ["Enter a whole number from 1 to 999."]
  tab.click("One more Desk lamp")
  expect read_all(tab, "#basket-count") == ["15 items"]
  expect tab.value("Quantity of Jazz record") == "3"
}

test "the smallest and the largest quantity are taken without a word" {
  tab = open_tab("/")
  (typed, count) = each(("1", "12 items"), (" 999 ", "1,010 items"))
  enter(tab, "Quantity of Jazz record", typed)
  expect read_all(tab, "#basket-count") == [count] and messages(tab).is_empty()
}

test "a step counts from a quantity that was only just typed" {
  tab = open_tab("/")
  tab.type("Quantity of Jazz record", "10")
  tab.click("One more Jazz record")
  expect tab.value("Quantity of Jazz record") == "11"
}

test "a quantity that was only just typed outlasts a reload" {
  tab = open_tab("/")
  tab.type("Quantity of Jazz record", "10")
  tab.reload()
  expect tab.value("Quantity of Jazz record") == "10"
}

test "a set with a sold-out member is unavailable until it's split" {
  tab = open_tab("/")
  tab.type("Set for Wall clock", "Set A")
  expect read_all(tab, ".unavailable small") == [
    "Set A can't be completed: Wall clock is short.",
    "Set A can't be completed: Wall clock is short.",
    "There aren't enough to complete Set A.",
  ]
  tab.click("Let Set A travel separately")
  expect read_all(tab, ".unavailable .item") == ["1 × Wall clock"]
  expect tab.count(css(".parcel .set")) == 0

  // Splitting isn't offered where it wouldn't help.
  tab.type("Set for Wall clock", "Set A")
  expect not tab.is_visible("Let Set A travel separately")
}

test "removing every line leaves a hint, and Undo brings them back one at a time" {
  tab = open_tab("/")
  expect tab.is_disabled("Undo")
  for name in read_all(tab, ".lines b") { tab.click("Remove {name}") }
  expect tab.is_visible("The basket is empty") and charges(tab).is_empty()
  tab.click("Undo")
  tab.press("ctrl+z")
  expect read_all(tab, ".lines b") == ["Desk lamp", "Wall clock"]
  tab.click("Redo")
  expect read_all(tab, ".lines b") == ["Wall clock"]
}
