import test_tabs { BrowserTab, css, open_tab, role }
import ./helpers { download, enter, january_8, messages, read_all }
import ./stored { open_with_single_order }
import ./rules/days
import ./rules/examples { example_order }
import ./rules/helpers as drawn { monday }
import ./rules/stock { Delivery }

with test_tabs

fn open_stock() -> BrowserTab {
  tab = open_tab("/")
  tab.click(role(:tab, "Stock"))
  tab
}

fn outcome(tab: BrowserTab) -> Text {
  read_all(tab, ".outcome p")[0].strip_prefix("With this stock: ")
    else panic("that's how it begins")
}

test "the shelves and the deliveries are listed, with what they mean for the order" {
  tab = open_stock()
  counts = ["Columbus", "Dallas", "Reno"].map(warehouse => tab.value("Coffee mug in {warehouse}"))
  expect counts == ["4", "0", "40"]
  expect read_all(tab, ".ordered")[..3] == ["1 in the basket", "2 in the basket", "3 in the basket"]
  expect tab.count(css(".deliveries .units")) == 8
  expect tab.value("Due date of Speaker to Dallas") == "2027-03-05"
  expect tab.value("Units of Speaker to Dallas") == "12"
  expect outcome(tab) == "4 parcels, arriving Mar 3 – Mar 16. 1 item unavailable."
}

test "it says when nothing can be sent, and when the basket is empty" with Clock = january_8() {
  tab = open_tab("/")
  for name in ["Turntable", "Speaker", "Jazz record", "Coffee mug", "Desk lamp"] {
    tab.click("Remove {name}")
  }

  tab.click(role(:tab, "Stock"))
  expect outcome(tab) == "nothing in the basket can be sent."
  for target in [role(:tab, "Order"), "Remove Wall clock", role(:tab, "Stock")] {
    tab.click(target)
  }

  expect outcome(tab) == "the basket is empty."
  expect download(tab).contains("There's nothing in this order yet.\nYour card won't be charged.\n")
}

test "filling shelves saves parcels, and the made-up stock can be restored" {
  tab = open_stock()
  enter(tab, "Coffee mug in Columbus", "6")
  enter(tab, "Wall clock in Columbus", "1")
  expect outcome(tab) == "3 parcels, arriving Mar 3 – Mar 16."
  tab.click("Restore the made-up stock")
  expect tab.value("Coffee mug in Columbus") == "4"
}

test "the stock that's restored is due after the order's own date" {
  tab = open_tab("/")
  tab.click(role(:tab, "Confirmation"))
  enter(tab, "Order date", "2027-04-05")
  tab.click(role(:tab, "Stock"))
  tab.click("Restore the made-up stock")
  expect tab.value("Due date of Speaker to Dallas") == "2027-04-09"
}

test "the largest delivery is taken, and is in stock on the day that it's due" {
  tab = open_stock()
  enter(tab, "Units of Speaker to Dallas", "9,999")
  enter(tab, "Due date of Speaker to Dallas", "2027-03-01")
  tab.click(role(:tab, "Order"))
  expect read_all(tab, ".lines small")[1] == "$89.50 · 10,000 in stock, 8 on the way"
}

test "a late delivery moves its parcel, and Undo takes back the whole date" {
  tab = open_stock()
  tab.type("Due date of Desk lamp to Columbus", "2027-03-01")
  enter(tab, "Due date of Desk lamp to Columbus", "2027-03-13")
  expect outcome(tab) == "4 parcels, arriving Mar 3 – Mar 17. 1 item unavailable."
  tab.click("Undo")
  expect tab.value("Due date of Desk lamp to Columbus") == "2027-03-12" and tab.is_disabled("Undo")
}

test "a date that's far ahead is shown with its year" {
  tab = open_stock()
  tab.type(css("#new-due"), "2099-12-31")
  tab.click("Add delivery")
  expect outcome(tab) == "5 parcels, arriving Mar 3, 2027 – Jan 4, 2100."
  tab.click(role(:tab, "Order"))
  expect read_all(tab, ".parcel h3").last() == "Arrives Mon, Jan 4, 2100"
}

test "parcels that come a year apart don't read as a week apart" {
  tab = open_stock()
  tab.type(css("#new-due"), "2028-03-08")
  tab.click("Add delivery")
  expect outcome(tab) == "5 parcels, arriving Mar 3, 2027 – Mar 10, 2028."
}

test "a delivery can be added, cut and canceled" {
  tab = open_stock()
  tab.type(css("#new-product"), "Wall clock")
  tab.type(css("#new-warehouse"), "Reno")
  tab.type(css("#new-due"), "2027-04-01")
  tab.click("Add delivery")
  expect outcome(tab) == "5 parcels, arriving Mar 3 – Apr 8."
  enter(tab, "Units of Wall clock to Reno", "3")
  tab.click(role(:tab, "Order"))
  expect read_all(tab, ".lines small").last() == "$42.00 · 3 on the way"
  tab.click(role(:tab, "Stock"))
  tab.click("Cancel Wall clock to Reno")
  expect outcome(tab) == "4 parcels, arriving Mar 3 – Mar 16. 1 item unavailable."
}

test "a new delivery that's half entered outlasts a look at the order" {
  tab = open_stock()
  tab.type(css("#new-warehouse"), "Reno")
  tab.type(css("#new-due"), "2027-04-01")
  for screen in ["Order", "Stock"] { tab.click(role(:tab, screen)) }
  tab.click("Add delivery")
  expect outcome(tab) == "5 parcels, arriving Mar 3 – Apr 8."
}

test "the date for a new delivery starts a week after the order, and stays ahead of it" {
  tab = open_stock()
  expect tab.value(css("#new-due")) == "2027-03-08"
  (order_date, due) = each(("2027-03-05", "2027-03-08"), ("2027-03-08", "2027-03-15"))
  tab.click(role(:tab, "Confirmation"))
  enter(tab, "Order date", order_date)
  tab.click(role(:tab, "Stock"))
  expect tab.value(css("#new-due")) == due
}

test "a half-filled form, a half-typed year and a negative count change nothing" {
  tab = open_stock()
  for units in ["", "0"] { enter(tab, css("#new-units"), units) }
  tab.type(css("#new-units"), "5")
  tab.type(css("#new-due"), "")
  tab.click("Add delivery")
  tab.type("Due date of Speaker to Dallas", "0202-03-05")
  enter(tab, "Coffee mug in Reno", "-1")
  expect tab.is_disabled("Undo")
}

test "a count that's turned down is put back, with a hint" {
  tab = open_stock()
  (field, before, least) =
    each(("Coffee mug in Reno", "40", 0), ("Units of Speaker to Dallas", "12", 1))
  enter(tab, field, each("10000", "{least - 1}", "some"))
  expect tab.value(field) == before and tab.is_disabled("Undo")
  expect messages(tab) == ["Enter a whole number from {least} to 9,999."]
}

test "the form for a new delivery says what it takes" {
  tab = open_stock()
  (field, text, hint) = each(
    ("#new-units", "0", "Enter a whole number from 1 to 9,999."),
    ("#new-units", "some", "Enter a whole number."),
    ("#new-due", "2100-01-01", "Enter a date from 2000 to 2099."),
  )
  tab.type(css(field), text)
  tab.click("Add delivery")
  expect messages(tab) == [hint] and tab.is_disabled("Undo")
}

test "a date that's out of range is turned down with the limits" {
  tab = open_stock()
  (screen, field) = each(("Stock", "Due date of Speaker to Dallas"), ("Confirmation", "Order date"))
  tab.click(role(:tab, screen))
  before = tab.value(field)
  tab.type(field, each("2100-01-01", "1999-12-31"))
  tab.focus("New order")
  expect messages(tab) == ["Enter a real date from 2000 to 2099, with its year in full."]
  expect tab.value(field) == before and tab.is_disabled("Undo")
}

test "a date that's turned down leaves the delivery where it was" {
  tab = open_stock()
  tab.focus("Due date of Speaker to Dallas")
  for key in each("02302027", "06152100").chars { tab.press("{key}") }
  tab.focus("New order")
  expect outcome(tab) == "4 parcels, arriving Mar 3 – Mar 16. 1 item unavailable."
  expect tab.value("Due date of Speaker to Dallas") == "2027-03-05" and tab.is_disabled("Undo")
}

test "after sorting, a change still goes to the delivery that it's typed in" {
  tab = open_stock()
  tab.click(role(:button, "Product"))
  expect read_all(tab, ".deliveries td:first-child")[..3]
    == ["Armchair", "Coffee mug", "Coffee mug"]
  tab.click("Cancel Desk lamp to Columbus")
  expect outcome(tab) == "4 parcels, arriving Mar 3 – Mar 24. 1 item unavailable."
}

fn delivery_count(tab: BrowserTab) -> Int { tab.count(css(".deliveries .units")) }

test "the 61st delivery is turned down with the limit, and stays typed until one is canceled" {
  set_time_limit(120s)
  tab = open_stock()
  for _ in 0..52 { enter(tab, css("#new-units"), "1") }
  tab.type(css("#new-warehouse"), "Reno")
  tab.type(css("#new-due"), "2027-04-01")
  enter(tab, css("#new-units"), "77")
  expect delivery_count(tab) == 60
  expect messages(tab)
    .has("An order's stock can have at most 60 deliveries. Cancel 1 to add another.")
  tab.click("Cancel Speaker to Dallas")
  tab.press_in(css("#new-units"), "enter")
  expect delivery_count(tab) == 60 and tab.value("Units of Wall clock to Reno") == "77"
  expect tab.value("Due date of Wall clock to Reno") == "2027-04-01"
}

test "an order that was saved with 61 deliveries keeps them, and takes another after two are canceled" {
  var order = example_order(:listening, 10_490, days.nearest_date(monday))
  for id in 9..=61 {
    order.stock.deliveries.push(Delivery {
      id,
      product: :clock,
      warehouse: :reno,
      due: order.date,
      quantity: 1,
    })
  }

  tab = open_with_single_order(order)
  tab.click(role(:tab, "Stock"))
  for (count, name) in [(61, "Speaker to Dallas"), (60, "Speaker to Reno")] {
    enter(tab, css("#new-units"), "77")
    expect delivery_count(tab) == count and not tab.is_visible("Cancel Wall clock to Columbus")
    expect messages(tab)
      .has("An order's stock can have at most 60 deliveries. Cancel {count - 59} to add another.")
    tab.click("Cancel {name}")
  }

  enter(tab, css("#new-units"), "77")
  expect delivery_count(tab) == 60 and tab.is_visible("Cancel Wall clock to Columbus")
}
