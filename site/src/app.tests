import test_tabs { css, open_blank_tab, open_tab, role, wait }
import ./helpers {
  charges, come_back, download, enter, open_before_midnight, read_all, start_order,
}

with test_tabs

test "the first visit shows an order in four parcels, and a clock that's sold out" {
  tab = open_tab("/")
  expect tab.texts(css(".parcel h3"))
    == ["Arrives Wed, Mar 3", "Arrives Mon, Mar 8", "Arrives Wed, Mar 10", "Arrives Tue, Mar 16"]
  expect tab.texts(css(".parcel .ships"))
    == ["Ships Mon, Mar 1", "Ships Mon, Mar 1", "Ships Fri, Mar 5", "Ships Fri, Mar 12"]
  expect tab.texts(css(".origin span:last-child"))
    == ["From Columbus", "From Reno", "From Dallas", "From Columbus"]
  expect tab.texts(css(".parcel .item")) == [
    "3 × Jazz record", "4 of 6 × Coffee mug", "2 of 6 × Coffee mug", "1 × Turntable",
    "2 × Speaker", "1 × Desk lamp",
  ]
  expect tab.texts(css(".parcel small")) == [
    "On the shelf",
    "On the shelf",
    "On the shelf",
    "On the shelf",
    "Stock due Mar 5",
    "Stock due Mar 12",
  ]
  expect tab.texts(css(".parcel footer strong")) == ["$131.68", "$24.58", "$420.67", "$62.90"]
  expect tab.texts(css(".parcel:nth-child(3) .set")) == ["Set A", "Set A"]
  expect tab.texts(css(".unavailable .item")) == ["1 × Wall clock"]
  expect tab.texts(css(".unavailable small")) == ["Out of stock, with no more on the way."]
}

test "an agent takes a new order from an empty basket to its confirmation" {
  tab = open_tab("/")
  tab.click("New order")
  tab.click("Empty basket")
  expect tab.is_visible("The basket is empty")
  for product in ["oven", "record"] { enter(tab, "Add a product", product) }
  expect read_all(tab, ".plan strong") == ["2 parcels", "1 parcel"]
  tab.click("Fewest parcels: 1 parcel")
  tab.click("See the confirmation")
  expect read_all(tab, ".reference b") == ["Order AF-10483"] and tab.value("Name") == ""

  // The last customer's discount has gone, and 7% of $147.94 is $10.36.
  expect read_all(tab, ".whole dd") == ["$147.94", "$0.00", "$10.36", "$12.95", "$171.25"]
}

test "the example in README.md runs as shown, on any day of the week" {
  tab = come_back(open_tab("/"), days_later: each(0..7))
  start_order(tab)
  for product in ["record", "oven"] { enter(tab, "Add a product", product) }
  expect read_all(tab, ".total dd") == ["$171.25"]
  tab.click("Fewest parcels: 1 parcel")
  expect read_all(tab, ".origin span:last-child") == ["From Reno"] and charges(tab) == ["$171.25"]
  tab.click("Soonest: 2 parcels")
  expect read_all(tab, ".parcel :is(.origin span:last-child, .item)")
    == ["From Columbus", "1 × Jazz record", "From Dallas", "1 × Dutch oven"]
  expect read_all(tab, ".ledger td span").chunks(6).map(cells => cells.join(" ")) == [
    "Parcel 1 $27.99 $0.00 $1.96 $2.45 $32.40",
    "Parcel 2 $119.95 $0.00 $8.40 $10.50 $138.85",
    "Whole order $147.94 $0.00 $10.36 $12.95 $171.25",
  ]
  tab.click("See the confirmation")
  tab.type("Name", "Ada Byron")
  tab.type("Address", "1 Elm Street")
  expect tab.is_visible("Not yet confirmed")
  tab.click("Confirm the order")
  expect not tab.is_visible("Not yet confirmed")
  expect download(tab).contains("""
    Your order is coming in 2 parcels.
    We charge for each parcel when it ships, so you'll
    see 2 charges on your card. Together they come to
    $171.25.

    Deliver to:
      Ada Byron
      1 Elm Street
    """)
}

test "a new order is dated today, and has nothing of the last customer's" {
  tab = open_tab("/")
  tab.click(role(:tab, "Confirmation"))
  enter(tab, "Order date", each("2027-02-24", "2027-03-09"))
  tab.click("New order")
  tab.click("Empty basket")
  tab.click(role(:tab, "Confirmation"))
  expect ["Order date", "Name", "Address"].map(field => tab.value(field)) == ["2027-03-01", "", ""]
}

// The clock starts at 09:00 UTC on Monday, which is still Sunday in Honolulu.
test "today is the agent's own date" {
  tab = open_blank_tab()
  tab.set_time_zone("Pacific/Honolulu")
  tab.visit("/")
  tab.click(role(:tab, "Confirmation"))
  expect tab.value("Order date") == "2027-02-28"
}

test "an example opens on the order screen, and Undo brings back the last order" {
  tab = open_tab("/")
  tab.click(role(:tab, "Stock"))
  tab.click("New order")
  tab.click("Example: A set that no warehouse has all of")
  expect read_all(tab, ".unavailable small")[0]
    == "Set A has to travel together, and no one warehouse has all of it."
  tab.click("Undo")
  expect charges(tab) == ["$131.68", "$24.58", "$420.67", "$62.90"]
}

test "an order that's left overnight keeps its dates until it's planned from today" {
  tab = open_before_midnight()
  expect not tab.is_visible("Plan from today")
  wait(2m)
  expect read_all(tab, ".ships")[0] == "Ships Mon, Mar 1"
  tab.click("Plan from today")
  expect read_all(tab, ".ships")[0] == "Ships Tue, Mar 2" and not tab.is_visible("Plan from today")
}

test "every screen fits a phone" {
  tab = open_tab("/")
  tab.resize(360, 740)
  for screen in ["Order", "Stock", "Confirmation", "All orders"] {
    tab.click(role(:tab, screen))
    expect not tab.overflows_horizontally(css("html"))
  }
}

test "no table on any screen has to be scrolled sideways, even with large figures" {
  set_time_limit(120s)
  tab = open_tab("/")
  enter(tab, "Delivery fee ($)", "100,000")
  for screen in ["Order", "Stock", "All orders"] {
    tab.click(role(:tab, screen))
    for width in [360, 390, 540, 660, 920, 1280] {
      tab.resize(width, 800)
      expect not tab.overflows_horizontally(css("html, :has(> table)"))
    }
  }
}

test "random clicking and typing never breaks a screen" {
  set_time_limit(120s)
  tab = open_tab("/")
  tab.click(role(:tab, each("Order", "Stock", "Confirmation", "All orders")))
  tab.run_random_steps(50)
}

test "a warning that comes as a field is left doesn't move the button that's being pressed" {
  tab = open_tab("/")
  tab.click(role(:tab, "Confirmation"))
  tab.type("Order date", "2026-02-28")
  before = tab.bounding_box(css(".plain-text")).y
  tab.hover("Download")
  tab.pointer_down()
  expect tab.bounding_box(css(".plain-text")).y == before
  tab.pointer_up()
  expect tab.downloads().size == 1 and tab.is_visible("Plan from today")
}
