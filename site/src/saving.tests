// What the page makes of whatever it finds saved, by an earlier page or by another tab.
import json
import test_tabs { BrowserTab, css, open_blank_tab, open_tab, role }
import ./helpers { read_all, reference, start_order, statuses }
import ./stored { damage, open_saved, saved_book, saved_order, store_book, store_single_order }

with test_tabs

// As the page wrote it when it kept only one. Two mugs and their delivery come to $39.70.
const single_order: Text =
  `{"number":10490,"date":"2027-02-24","customer":"Ada","address":"1 Elm St",`
    + `"basket":{"lines":[["mug",{"quantity":2}]]},"stock":{"shelves":[[["mug","reno"],1]],`
    + `"deliveries":[{"id":1,"product":"mug","warehouse":"reno","due":"2027-03-15","quantity":8}]},`
    + `"terms":{"discount":{"percent":0.000},"tax_rate":7.000,"delivery_fee":12.95},`
    + `"preference":"fewest"}`

test "the single order of the earlier page opens unchanged, and references go on from its own" {
  tab = open_blank_tab()
  store_single_order(tab, single_order)
  tab.visit("/")
  expect reference(tab) == "AF-10490" and read_all(tab, ".sum dd") == ["$39.70", "$39.70"]
  start_order(tab)
  expect reference(tab) == "AF-10491" and saved_book(tab).orders.keys() == [10_490, 10_491]
  tab.click("Undo")
  expect json.encode(saved_order(tab)) == single_order.replace(`"terms"`, `"travel":{},"terms"`)
}

test "a tab that still has the earlier page loses no order, and its reference isn't given again" {
  tab = open_tab("/")
  start_order(tab)
  store_single_order(tab, single_order)
  start_order(tab)
  expect saved_book(tab).orders.keys() == [10_482, 10_483, 10_491]
}

test "a tab that slept through another's work doesn't erase it" {
  tab = open_tab("/")
  start_order(tab, choice: "Example: Three warehouses and a sold-out clock")
  tab.click("One more Jazz record")
  tab.click("Undo")
  var theirs = saved_book(tab)
  _ = theirs.change(10_483, order => order.customer = "Ada")
  _ = theirs.start(:listening, 10_483, theirs.current_order().date)
  store_book(tab, theirs, is_heard: false)

  button = each("Undo", "Redo", "One more Jazz record", "New order")
  tab.click(button)
  if button == "New order" {
    tab.click("Empty basket")
    _ = theirs.start(none, 10_484, theirs.current_order().date)
  } else if button == "One more Jazz record" {
    _ = theirs.change(10_483, order => order.basket.add(:record))
  }

  expect saved_book(tab).orders == theirs.orders
}

test "when the browser fills up, the agent is told, and all is saved once there's room" {
  tab = open_tab("/")
  start_order(tab)
  tab.set_storage_full(true)
  for _ in 0..2 { start_order(tab) }
  expect tab.has_text(css(".unsaved"), "aren't saved")
  tab.set_storage_full(false)
  start_order(tab)
  expect saved_book(tab).orders.keys() == [10_482, 10_483, 10_484, 10_485, 10_486]
}

test "an order that can't be read costs none of the others, nor is its reference given again" {
  tab = open_tab("/")
  for _ in 0..2 { start_order(tab) }
  lost = each(10_482, 10_483, 10_484)
  damage(tab, "\"number\":{lost}", `"number":null`)
  expect tab.is_visible("Some saved orders couldn't be read, and are missing from the list.")
  start_order(tab)
  expect saved_book(tab).orders.keys().map(number => Int(number))
    == [10_482, 10_483, 10_484, 10_485].filter(number => number != lost)
}

test "a single order that can't be read gives way to the example, and the agent is told" {
  warning = "The saved order couldn't be read, so this is an example."
  tab = open_blank_tab()
  store_single_order(tab, single_order.replace(`"quantity":2`, `"quantity":-2`))
  tab.visit("/")
  expect tab.is_visible(warning)
  tab.click("One more Jazz record")
  tab.reload()
  expect not tab.is_visible(warning)
}

test "a long list comes in pages, and the search looks through them all" {
  tab = open_tab("/")
  start_order(tab)
  var many = saved_book(tab)
  for _ in 0..99 { _ = many.start(none, 1, many.current_order().date) }
  store_book(tab, many)
  tab.click(role(:tab, "All orders"))
  expect read_all(tab, ".open-order").last() == "AF-10483" and tab.is_visible("1–100 of 101")
  tab.type("Find a reference or a name", "okaf")
  expect read_all(tab, ".open-order") == ["AF-10482"]
}

test "an order that was saved before orders could be confirmed is a draft, and can be" {
  tab = open_saved([single_order], change_count: 3)
  expect statuses(tab) == ["Draft"]
  tab.click("Confirm the order")
  tab.reload()
  expect statuses(tab) == ["Confirmed"] and read_all(tab, ".total dd") == ["$39.70"]
}

test "an order whose saved parcels make no sense is left out, and the rest are kept" {
  tab = open_tab("/")
  tab.click("Confirm the order")
  start_order(tab)
  (sound, damaged) = each(
    (`"tax":8.44`, `"tax":-8.44`),
    (`"day":20878`, `"day":-9999999`),
    (`"planned_days":5`, `"planned_days":0`),
  )
  damage(tab, sound, damaged)
  expect tab.is_visible("Some saved orders couldn't be read, and are missing from the list.")
  expect statuses(tab) == ["Draft"]
}
