// The figures here were worked out apart from the page, in exact fractions.
import test_tabs { BrowserTab, css, open_tab }
import ./helpers { charges, enter, january_8, messages, read_all }

with test_tabs

fn ledger(tab: BrowserTab) -> List<Text> {
  read_all(tab, ".ledger td span").chunks(6).map(cells => cells.join(" "))
}

test "the ledger shows each parcel's shares, which add up to the order's" {
  tab = open_tab("/")
  expect ledger(tab) == [
    "Parcel 1 $133.97 -$13.40 $8.44 $2.67 $131.68",
    "Parcel 2 $25.00 -$2.50 $1.58 $0.50 $24.58",
    "Parcel 3 $428.00 -$42.80 $26.96 $8.51 $420.67",
    "Parcel 4 $64.00 -$6.40 $4.03 $1.27 $62.90",
    "Whole order $650.97 -$65.10 $41.01 $12.95 $639.83",
  ]
  expect read_all(tab, ".totals dd") == ["$650.97", "-$65.10", "$41.01", "$12.95", "$639.83"]
}

test "a new discount, tax rate and delivery fee are shared out again" {
  tab = open_tab("/")
  tab.type("Taken as", "Dollars off")
  expect read_all(tab, ".totals dd")[1] == "-$10.00"
  enter(tab, "Discount", "25")
  enter(tab, "Tax rate (%)", "8.875")
  enter(tab, "Delivery fee ($)", "5")
  expect charges(tab) == ["$141.29", "$26.37", "$451.37", "$67.49"]
  expect read_all(tab, ".totals dd") == ["$650.97", "-$25.00", "$55.55", "$5.00", "$686.52"]
}

test "switching a discount between percent and dollars keeps its number, cut to whole cents"
    with Clock = january_8() {
  tab = open_tab("/")
  enter(tab, "Discount", "12.349")
  tab.type("Taken as", "Dollars off")
  expect tab.value("Discount") == "12.34"
  expect read_all(tab, ".totals dd") == ["$650.97", "-$12.34", "$44.70", "$12.95", "$696.28"]
  tab.type("Taken as", "Percent off")
  expect tab.value("Discount") == "12.34"
  expect read_all(tab, ".totals dd") == ["$650.97", "-$80.33", "$39.94", "$12.95", "$623.53"]
}

test "a discount that's larger than the goods leaves only the delivery fee, and isn't a percentage" {
  tab = open_tab("/")
  tab.type("Taken as", "Dollars off")
  enter(tab, "Discount", "700")
  expect charges(tab) == ["$2.67", "$0.50", "$8.51", "$1.27"]
  expect tab.is_visible("The discount stops at the price of the goods.")
  tab.type("Taken as", "Percent off")
  expect read_all(tab, ".totals dd")[1] == "$0.00"
}

test "a figure that makes no sense changes nothing" {
  tab = open_tab("/")
  for field in ["Discount", "Tax rate (%)", "Delivery fee ($)"] {
    for text in ["-1", "100001", "0.0001", "ten"] { enter(tab, field, text) }
  }

  expect read_all(tab, ".total dd") == ["$639.83"] and tab.is_disabled("Undo")
}

test "a percentage that's turned down is put back, with a hint" {
  tab = open_tab("/")
  enter(tab, "Tax rate (%)", "101")
  expect tab.value("Tax rate (%)") == "7"
  expect tab.is_visible("Enter a percentage from 0 to 100, such as 8.25.")
}

test "a slip of the Shift key doesn't become a tax of 75%" {
  tab = open_tab("/")
  enter(tab, "Tax rate (%)", "7%5")
  expect tab.value("Tax rate (%)") == "7" and read_all(tab, ".total dd") == ["$639.83"]
}

test "a fee or a discount in dollars that's turned down is put back, with a hint" {
  tab = open_tab("/")
  tab.type("Taken as", "Dollars off")
  (field, before) = each(("Delivery fee ($)", "12.95"), ("Discount", "10.00"))
  enter(tab, field, each("€5", "100000.01", "0.001", "$"))
  expect tab.value(field) == before
  expect messages(tab)
    == ["Enter an amount from 0 to 100,000, in dollars and cents. For example, 12.95."]
}

test "the largest fee is taken, with its comma" {
  tab = open_tab("/")
  enter(tab, "Delivery fee ($)", "100,000")
  expect read_all(tab, ".totals dd")[3] == "$100,000.00" and messages(tab).is_empty()
}

test "an emptied discount or delivery fee counts as 0, but an emptied tax rate is turned down" {
  tab = open_tab("/")
  enter(tab, "Discount", "")
  expect tab.value("Discount") == "0" and read_all(tab, ".total dd") == ["$709.49"]
  enter(tab, "Delivery fee ($)", "")
  enter(tab, "Tax rate (%)", "")
  expect tab.value("Tax rate (%)") == "7" and read_all(tab, ".total dd") == ["$696.54"]
}

test "however a discount or a fee is emptied, it's the same as typing 0" {
  (field, kind) = each(
    ("Discount", "Percent off"),
    ("Discount", "Dollars off"),
    ("Delivery fee ($)", "Percent off"),
  )
  (blank, key) = each(("", "enter"), ("  ", "tab"))
  (emptied, zeroed) = (open_tab("/", browser: "one"), open_tab("/", browser: "another"))
  for (tab, text) in [(emptied, blank), (zeroed, "0")] {
    tab.type("Taken as", kind)

    // The second time, it's 0 already.
    for _ in 0..2 {
      tab.type(field, text)
      tab.press(key)
    }
  }

  expect emptied.screen() == zeroed.screen()
}

test "emptying the tax rate three times running shows one message" {
  tab = open_tab("/")
  for _ in 0..3 {
    enter(tab, "Tax rate (%)", "")
    expect tab.value("Tax rate (%)") == "7"
  }

  expect messages(tab) == ["Enter a percentage from 0 to 100, such as 8.25."]
}

test "on a phone, the ledger shows each parcel's charge with no sideways scrolling" {
  tab = open_tab("/")
  tab.resize(390, 800)
  charged = ".ledger td:last-child span"
  expect read_all(tab, charged) == ["$131.68", "$24.58", "$420.67", "$62.90", "$639.83"]
  for box in tab.bounding_boxes(css(charged)) { expect box.x >= 0.0 and box.x + box.width <= 390.0 }
}
