// Reads a confirmation as a customer would, and holds it to the order that it's for. Nothing here
// calls the code that writes one.
import time
import ./basket { SetMark }
import ./bill { Charge }
import ./catalog { Product, Usd, Warehouse }
import ./choices { plans_for }
import ./letter { Change, Entry, Letter, ParcelSection, RevisionSection }
import ./order { Order }
import ./quote { Quote, quote_for }

const weekdays = ["Mon", "Tue", "Wed", "Thu", "Fri", "Sat", "Sun"]
const months = ["Jan", "Feb", "Mar", "Apr", "May", "Jun", "Jul", "Aug", "Sep", "Oct", "Nov", "Dec"]

data Item { product: Product, units: Int, ordered: Int, set: SetMark? }

data ReadParcel {
  from: Warehouse,
  ships: Int,
  arrives: Int,
  items: List<Item>,
  charge: Charge,
  is_shipped: Bool,
}

pub fn chosen_quote(order: Order) -> Quote {
  plans = plans_for(order.basket, order.stock, order.travel, order.day())
  quote_for(plans[order.preference.pick(plans)], order.terms)
}

pub fn expect_true_to(order: Order, letter: Letter) {
  expect_to_tell(order, chosen_quote(order), letter)
}

pub fn expect_to_tell(order: Order, quote: Quote, letter: Letter) {
  expect number_in(after(letter.reference, "AF-")) == order.number
  expect read_day(letter.date) == order.day()
  expect (letter.caveat == "Not yet confirmed") == (order.status() is :draft | :revising)
  parcels = letter.parcels.map(read_parcel)
  missing = letter.unavailable.map(entry => read_item(entry.label))
  whole = read_charge(letter.totals, letter.total)
  expect letter.totals[0].label == "Goods" and letter.total.label == "Order total"
  expect_rules_kept(order, parcels, missing, whole)
  expect_summary(letter, parcels, missing, whole)
  expect_balance(letter, parcels)

  // It's the plan that was chosen, and not just any that keeps the rules.
  expect whole == quote.charge and parcels.size == quote.shipments.size
  for i, shipment in quote.shipments {
    (parcel, from) = (parcels[i], shipment.parcel.departure)
    expect (parcel.from, parcel.ships, parcel.charge) == (from.warehouse, from.day, shipment.charge)
    expect parcel.arrives == from.arrives() and parcel.is_shipped == shipment.is_shipped
    expect parcel.items.all(item => item.units == shipment.parcel.units(item.product))
    notes = letter.parcels[i].notes[1..]
    if parcel.is_shipped {
      expect notes.is_empty()
    } else if not order.is_locked() {
      expect_wait_explained(order, parcels, parcel, notes)
    }
  }

  for i, item in missing { expect_reason(order, item, letter.unavailable[i].detail) }
}

// The rules of SPEC.md, in the figures that the customer was given.
fn expect_rules_kept(order: Order, parcels: [ReadParcel], missing: [Item], whole: Charge) {
  listed = parcels.flat_map(parcel => parcel.items) + missing
  for product in Product.all {
    expect units_of(listed, product) == order.basket.ordered(product)
  }

  for item in listed {
    line = order.basket.lines[item.product]
    expect item.units > 0 and item.ordered == line.quantity and item.set == line.set
  }

  for i, parcel in parcels {
    expect order.day() <= parcel.ships and is_weekday(parcel.ships) and is_weekday(parcel.arrives)
    on_the_road = List.filled_by(parcel.arrives - parcel.ships, passed => parcel.ships + passed + 1)

    // One that had shipped before a revision keeps its dates, even if its mark is then taken off.
    may_be_older = order.revision() is not none and (parcel.is_shipped or order.is_locked())
    expect may_be_older or on_the_road.count(is_weekday) == order.travel.days_from(parcel.from)
    expect i == 0 or parcels[i - 1].arrives <= parcel.arrives
    expect not parcel.items.is_empty()
    for item in parcel.items {
      expect gone(parcels, parcel, item.product)
        <= received(order, item.product, parcel.from, parcel.ships)
      for other, line in order.basket.lines {
        if item.set is none or line.set != item.set { continue }
        expect units_of(parcel.items, other) == line.quantity
      }
    }
  }

  expect parcels.sum(parcel => parcel.charge.total()) == whole.total()
}

fn expect_summary(letter: Letter, parcels: [ReadParcel], missing: [Item], whole: Charge) {
  for i, section in letter.parcels {
    mark = if parcels[i].is_shipped { " (shipped)" } else { "" }
    expect section.title.lower_ascii() == "parcel {i + 1} of {parcels.size}{mark}"
  }

  expect letter.headline == match parcels.size {
    0 if missing.is_empty() => "There's nothing left in this order"
    0 => "We're sorry, we can't send this order"
    1 => "Your order is coming in 1 parcel"
    else => "Your order is coming in {parcels.size} parcels"
  }

  count = parcels.count(parcel => parcel.charge.total() > 0)
  expect letter.opening.contains(match count {
    0 => "won't be charged"
    1 => "see one charge of"
    else => "see {count} charges"
  })

  totals = letter.opening.words().filter(word => word.starts_with("$"))
  expect totals.map(word => read_amount(word.strip_suffix(".") else word))
    == List.filled(min(count, 1), whole.total())

  apology = letter.opening.cut_text("we can't send ").1
  expect (apology is none) == (missing.is_empty() or parcels.is_empty())
  if apology is some(rest) {
    expect number_in(rest.cut(' ').0) == missing.sum(item => item.units)
  }
}

fn expect_balance(letter: Letter, parcels: [ReadParcel]) {
  figures = letter.balance.map(entry => (entry.label, read_amount(entry.detail)))
  (sent, to_go) = (parcels.filter(it => it.is_shipped), parcels.filter(it => not it.is_shipped))
  if sent.is_empty() {
    expect figures.is_empty()
  } else {
    expect figures == [
      (Text("Charged so far"), sent.sum(it => it.charge.total())),
      (Text("Still to be charged"), to_go.sum(it => it.charge.total())),
    ]
  }
}

// A parcel names a product only if it has to wait for one, and none comes later.
fn expect_wait_explained(order: Order, parcels: [ReadParcel], parcel: ReadParcel, notes: [Text]) {
  var day = order.plan_day(), awaited = List<Text>()
  loop {
    lacking = parcel.items.filter(item => {
      received(order, item.product, parcel.from, day) < gone(parcels, parcel, item.product)
    })

    if lacking.is_empty() { break }
    awaited = lacking.map(item => "Waiting for stock: {item.product.label}.")
    day += 1
  }

  expect notes.size == min(awaited.size, 1) and notes.all(note => awaited.has(note))
}

fn expect_reason(order: Order, item: Item, reason: Str) {
  set = item.set else {
    expect reason == "Out of stock, with no more on the way."
    expect item.units == item.ordered - ever(order, item.product)
    return
  }

  var true_reasons = List<Text>()
  for member, line in order.basket.lines {
    if line.set != set or ever(order, member) >= line.quantity { continue }
    true_reasons.push(
      if member == item.product {
        "There aren't enough to complete {set.label}."
      } else {
        "{set.label} can't be completed: {member.label} is short."
      }
    )
  }

  if true_reasons.is_empty() {
    true_reasons.push("{set.label} has to travel together, and no one warehouse has all of it.")
  }

  expect true_reasons.has(reason)
}

fn units_of(items: [Item], product: Product) -> Int {
  items.sum(item => if item.product == product { item.units } else { 0 })
}

// The units that have left a parcel's warehouse once it has.
fn gone(parcels: [ReadParcel], parcel: ReadParcel, product: Product) -> Int {
  parcels
    .filter(other => other.from == parcel.from and other.ships <= parcel.ships)
    .sum(other => units_of(other.items, product))
}

pub fn received(order: Order, product: Product, warehouse: Warehouse, day: Int) -> Int {
  (order.stock.shelves.get((product, warehouse)) else 0)
    + order.stock.deliveries
      .filter(
        it => it.product == product and it.warehouse == warehouse and it.due.day_number() <= day
      )
      .sum(it => Int(it.quantity))
}

fn ever(order: Order, product: Product) -> Int {
  Warehouse.all.sum(warehouse => received(order, product, warehouse, order.day() + 40_000))
}

fn is_weekday(day: Int) -> Bool {
  time.Date.from_day_number(time.DayNumber(day)).weekday() <= 5
}

fn read_parcel(section: ParcelSection) -> ReadParcel {
  is_shipped = section.notes[0].starts_with("Shipped")
  (name, some(date)) = after(
    section.notes[0],
    if is_shipped { "Shipped from " } else { "Ships from " },
  ).cut_text(" on ") else panic("it says when it ships")
  ships = read_day(date.strip_suffix(".") else date)
  expect read_day(after(section.charge.label, "Charged on ")) == ships
  items = section.items.map(entry => read_item(entry.label))
  for i, item in items {
    expect read_amount(section.items[i].detail) == item.product.price * item.units
  }

  ReadParcel {
    from: Warehouse.all.first_where(it => it.label == name) else panic("no such warehouse"),
    ships,
    arrives: read_day(after(section.arrives, "Arrives ")),
    items,
    charge: read_charge(section.items + section.shares, section.charge),
    is_shipped,
  }
}

// Reads a column of figures, which has to add up to the one below it.
fn read_charge(entries: [Entry], total: Entry) -> Charge {
  (goods, shares) = (entries[..entries.size - 3], entries[entries.size - 3..])
  expect shares.map(entry => entry.label) == ["Discount", "Tax", "Delivery"]
  expect entries.sum(entry => read_amount(entry.detail)) == read_amount(total.detail)

  Charge {
    goods: goods.sum(entry => read_amount(entry.detail)),
    discount: -read_amount(shares[0].detail),
    tax: read_amount(shares[1].detail),
    delivery: read_amount(shares[2].detail),
  }
}

// As in "4 of 6 × Coffee mug (Set A)".
fn read_item(label: Str) -> Item {
  (counts, some(rest)) = label.cut_text(" × ") else panic("it has a quantity")
  (units, ordered) = counts.cut_text(" of ")
  (name, mark) = rest.cut_text(" (")

  Item {
    product: Product.all.first_where(it => it.label == name) else panic("no such product"),
    units: number_in(units),
    ordered: number_in(ordered else units),
    set: SetMark.all.first_where(set => mark == "{set.label})"),
  }
}

// As in "Mon, Mar 1, 2027", whose weekday has to be right.
pub fn read_day(text: Str) -> Int {
  plain = text.replace(",", "")
  [weekday, name, day, year] = plain.words().list() else panic("it's a whole date")
  month = 1 + (months.find(name) else panic("no such month"))
  date = time.Date.parse("{year}-{month.zero_pad(2)}-{day.pad_start(2, fill: '0')}")
    else panic("no such date")
  expect weekday == weekdays[date.weekday() - 1]
  date.day_number()
}

// As in "-$1,204.50".
pub fn read_amount(text: Str) -> Usd {
  if text.strip_prefix("-") is some(rest) { return -read_amount(rest) }
  (dollars, some(cents)) = after(text, "$").cut('.') else panic("it has cents")
  expect cents.size == 2
  Usd.units(100 * number_in(dollars) + number_in(cents))
}

fn number_in(text: Str) -> Int { text.replace(",", "").to_int() else panic("it's a number") }

fn after(text: Str, start: Str) -> Str {
  text.strip_prefix(start) else panic("it begins otherwise")
}

// A line such as "  4 of 5 x Coffee mug     $50.00".
fn read_figure(line: Str) -> Entry {
  (label, some(detail)) = line.cut_last(' ') else panic("it ends with an amount")
  Entry { label: label.trim().replace(" x ", " × "), detail }
}

// The lines that are indented under a title, as in "Deliver to:". With no lines, it has no title.
fn read_address(title: Str, lines: [Text]) -> List<Text> {
  if lines.is_empty() { return [] }
  expect lines[0] == "{title}:" and lines.size > 1
  lines[1..].map(line => Text(after(line, "  ")))
}

fn read_section(lines: [Text]) -> ParcelSection {
  first_note =
    lines.find_where(line => line.starts_with("Ship")) else panic("it says when it ships")
  figures = lines[first_note..].filter(line => line.starts_with(" ")).map(read_figure)
  notes = lines[first_note..lines.size - figures.size].list()
  expect notes[1..].all(note => note.starts_with("Waiting for stock: "))

  ParcelSection {
    title: lines[0],
    arrives: lines[2].replace(".", ""),
    address: read_address("Addressed to", lines[3..first_note]),
    notes,
    items: figures[..figures.size - 4].list(),
    shares: figures[figures.size - 4..figures.size - 1].list(),
    charge: figures[figures.size - 1],
  }
}

// Each label, with the lines that are indented under it.
fn read_list(lines: [Text]) -> List<Change> {
  var listed = List<Change>()
  for line in lines {
    if line.starts_with("    ") and edit listed.last() is some(last) {
      last.details.push(line.trim())
    } else {
      listed.push(Change { label: line.trim().replace(" x ", " × "), details: [] })
    }
  }

  listed
}

fn read_revision(title: Str, lines: [Text]) -> RevisionSection {
  if lines[0].starts_with(" ") {
    RevisionSection { title, summary: none, changes: read_list(lines) }
  } else {
    RevisionSection { title, summary: lines.join(" "), changes: [] }
  }
}

// Takes the next block of lines if that's how it begins, and otherwise gives no lines.
fn next_block(edit blocks: List<List<Text>>, start: Str) -> List<Text> {
  if blocks[0][0].starts_with(start) { blocks.remove(0) } else { [] }
}

// Takes the whole text apart again, and expects each part in its place. A change's detail that took
// several lines comes back as several.
pub fn read_text(text: Str) -> Letter {
  var blocks = text.split_text("\n\n").map(block => block.lines().map(line => Text(line)))
  heading = blocks.remove(0)
  changes = next_block(edit blocks, "WHAT HAS CHANGED")
  opening = blocks.remove(0)
  recipient = next_block(edit blocks, "Deliver to:")
  var parcels = List<ParcelSection>()
  while blocks[0][0].starts_with("PARCEL ") { parcels.push(read_section(blocks.remove(0))) }
  missing = next_block(edit blocks, "UNAVAILABLE, AND NOT CHARGED")
  whole = blocks.remove(0)
  expect whole[0] == "WHOLE ORDER"

  (reference, some(date)) = heading[1].cut_text(", placed ") else panic("it has a date")
  caveats = heading[if changes.is_empty() { 2 } else { 3 }..]
  expect caveats.size <= 1

  Letter {
    reference: reference.replace("Order ", ""),
    date,
    revision: if changes.is_empty() { none } else { read_revision(heading[2], changes[2..]) },
    caveat: caveats.first(),
    recipient: read_address("Deliver to", recipient),
    headline: opening[0].replace(".", ""),
    opening: opening[1..].join(" "),
    parcels,
    unavailable: read_list(missing[min(2, missing.size)..])
      .map(it => Entry { label: it.label, detail: it.details.join(" ") }),
    totals: whole[2..6].map(line => read_figure(line)),
    total: read_figure(whole[6]),
    balance: whole[7..].map(line => read_figure(line)),
    footnotes: blocks.map(lines => lines.join(" ")),
  }
}

// All that the heading says below the date placed.
pub fn below_date(letter: Letter) -> List<Text> {
  [letter.revision?.title, letter.caveat].filter_map(line => line)
}
