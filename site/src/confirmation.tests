// The confirmation, on the sheet and as text.
import test_tabs { BrowserTab, css, open_tab, role }
import ./helpers { download, enter, january_8, read_all }
import ./stored { open_with_single_order }
import ./rules/helpers as drawn { random_order }
import ./rules/letter { Entry, Letter, ParcelSection }
import ./rules/plain_text { plain_text }
import ./rules/reader { below_date, expect_true_to, read_text }

with test_tabs

fn open_confirmation(plan: Str) -> BrowserTab {
  tab = open_tab("/")
  tab.click(plan)
  tab.click(role(:tab, "Confirmation"))
  tab
}

fn figures(tab: BrowserTab, section: Str) -> List<Text> {
  read_all(tab, "{section} :is(dt, dd)").chunks(2).map(pair => pair.join(" "))
}

test "the sheet gives the chosen plan's dates, contents and charges" {
  tab = open_confirmation("In between: 2 parcels")
  expect read_all(tab, ".sheet h2") == ["Your order is coming in 2 parcels"]
  expect read_all(tab, ".arrives") == ["Arrives Wed, Mar 3, 2027", "Arrives Wed, Mar 24, 2027"]
  expect read_all(tab, ".part .note") == [
    "Ships from Columbus on Mon, Mar 1, 2027.",
    "Ships from Reno on Wed, Mar 17, 2027.",
    "Waiting for stock: Desk lamp.",
  ]
  expect figures(tab, ".part") == [
    "3 × Jazz record $83.97", "4 of 6 × Coffee mug $50.00",
    "Discount -$13.40", "Tax $8.44", "Delivery $2.67", "Charged on Mon, Mar 1, 2027 $131.68",
    "1 × Turntable (Set A) $249.00", "2 × Speaker (Set A) $179.00", "2 of 6 × Coffee mug $25.00",
    "1 × Desk lamp $64.00",
    "Discount -$51.70", "Tax $32.57", "Delivery $10.28", "Charged on Wed, Mar 17, 2027 $508.15",
  ]
  expect read_all(tab, ".missing b") == ["1 × Wall clock"]
  expect figures(tab, ".whole")
    == ["Goods $650.97", "Discount -$65.10", "Tax $41.01", "Delivery $12.95", "Order total $639.83"]
}

test "the text that's copied or downloaded is up to date" {
  tab = open_confirmation("Fewest parcels: 1 parcel")
  tab.type("Name", "Zoë <b>")
  tab.click("Copy code")
  tab.click("Download")
  [file] = tab.downloads() else panic("there's one file")
  expect file.name == "AF-10482.txt" and tab.copied() == file.text()
  expect file.text().contains("one charge of $639.83") and file.text().contains("  Zoë <b>\n")
}

test "typing in one field is one step of Undo, and a blank address is left out" {
  tab = open_confirmation("Soonest: 4 parcels")
  for name in ["A", "Ad", "Ada"] { tab.type("Name", name) }
  tab.type("Address", "")
  expect read_all(tab, "address span") == ["Ada"]
  tab.click("Undo")
  tab.click("Undo")
  expect read_all(tab, "address span")
    == ["Maya Okafor", "418 Juniper Street", "Pittsburgh, PA 15222"]
  expect tab.is_disabled("Undo")
}

test "Undo after planning from today brings back the date that was typed" {
  tab = open_confirmation("Soonest: 4 parcels")
  enter(tab, "Order date", "2027-02-24")
  tab.click("Plan from today")
  tab.click("Undo")
  expect tab.value("Order date") == "2027-02-24"
}

test "Undo brings back an address that was typed over on a later visit" {
  tab = open_confirmation("Soonest: 4 parcels")
  tab.type("Address", "1 Elm St")
  for screen in ["Order", "Confirmation"] { tab.click(role(:tab, screen)) }
  tab.type("Address", "x")
  tab.click("Undo")
  expect tab.value("Address") == "1 Elm St"
}

test "an order on a later Saturday finds more stock, and ships on Monday" {
  tab = open_confirmation("Soonest: 4 parcels")
  enter(tab, "Order date", "2027-03-13")
  expect read_all(tab, ".part .note")
    == ["Ships from Columbus on Mon, Mar 15, 2027.", "Ships from Dallas on Mon, Mar 15, 2027."]
}

test "printing from any screen gives the sheet alone" {
  tab = open_tab("/")
  tab.click(role(:tab, each("Order", "Confirmation")))
  expect tab.is_visible("Undo")
  tab.set_printing(true)
  expect read_all(tab, "h1, h2") == ["Your order is coming in 4 parcels"]
  expect not tab.is_visible("Undo") and read_all(tab, ".arrives").size == 4
}

// What the sheet's heading says below the date placed, and its total. The text has to agree.
fn heading(tab: BrowserTab) -> List<Text> {
  text = download(tab)
  said = read_all(tab, ".reference > *")[2..].list()
  expect below_date(read_text(text)) == said
  for phrase in ["Revision 1", "Proposed revision", "Not yet confirmed"] {
    for whole in [text, read_all(tab, ".sheet").join("")] {
      expect whole.contains(phrase) == said.any(line => line.starts_with(phrase))
    }
  }

  total = read_all(tab, ".whole .sum dd")
  tab.click(role(:tab, "Order"))
  said + total
}

test "a draft and a revision that's under way say that they aren't confirmed"
    with Clock = january_8() {
  tab = open_tab("/")
  expect heading(tab) == ["Not yet confirmed", "$639.83"]
  tab.click("Confirm the order")
  expect heading(tab) == ["$639.83"]
  tab.click("Revise")
  enter(tab, "Discount", "25")
  expect heading(tab)
    == ["Proposed revision, dated Fri, Jan 8, 2027", "Not yet confirmed", "$535.36"]
  for button in ["Discard the revision", "Revise"] { tab.click(button) }
  enter(tab, "Discount", "15")
  tab.click("Confirm the revision")
  expect heading(tab) == ["Revision 1, dated Fri, Jan 8, 2027", "$605.00"]
}

test "a draft says so on paper" {
  tab = open_tab("/")
  tab.set_printing(true)
  expect tab.is_visible("Not yet confirmed")
}

fn entries(tab: BrowserTab, selector: Str) -> List<Entry> {
  read_all(tab, "{selector} > *").chunks(2).map(pair => Entry { label: pair[0], detail: pair[1] })
}

fn read_part(tab: BrowserTab, part: Str) -> ParcelSection {
  ParcelSection {
    title: read_all(tab, "{part} h3").join(""),
    arrives: read_all(tab, "{part} .arrives").join(""),
    address: read_all(tab, "{part} .addressed span"),
    notes: read_all(tab, "{part} .note"),
    items: entries(tab, "{part} dl > :not(.share, .sum)"),
    shares: entries(tab, "{part} .share"),
    charge: entries(tab, "{part} .sum")[0],
  }
}

// All that's on the sheet that shows.
fn read_sheet(tab: BrowserTab) -> Letter {
  Letter {
    reference: read_all(tab, ".reference b").join("").replace("Order ", ""),
    date: read_all(tab, ".reference span").join("").replace("Placed ", ""),
    revision: none,
    caveat: read_all(tab, ".caveat").first(),
    recipient: read_all(tab, "address span"),
    headline: read_all(tab, ".sheet h2").join(""),
    opening: read_all(tab, ".opening p").join(""),
    parcels: List.filled_by(
      read_all(tab, ".part").size,
      i => read_part(tab, ".part:nth-of-type({i + 1})"),
    ),
    unavailable: entries(tab, ".missing li"),
    totals: entries(tab, ".whole dl > :not(.sum, .balance)"),
    total: entries(tab, ".whole .sum")[0],
    balance: entries(tab, ".balance"),
    footnotes: read_all(tab, ".whole .note"),
  }
}

// A page is slow to read, so this draws only a few orders. The plain text's test draws thousands.
test "the sheet of a drawn order has the right figures, and the text that's copied has the same" {
  set_time_limit(120s)
  order = random_order(u32(each(0..16)))
  tab = open_with_single_order(order)
  tab.click(role(:tab, "Confirmation"))
  sheet = read_sheet(tab)
  expect_true_to(order, sheet)
  tab.click("Copy code")
  expect tab.copied() == plain_text(sheet)
}
