// Drawn orders are confirmed, shipped and revised over and over, and each step is compared with a
// plain model that's taken from the rules in README.md.
import json
import random
import ./basket { Basket, Line, Quantity, SetMark }
import ./bill { Percent, Terms, refund_due }
import ./book { Book }
import ./catalog { Product, Warehouse }
import ./days { nearest_date }
import ./helpers { random_order, random_times, stock_of }
import ./letter { letter_for }
import ./moves { Move }
import ./order { Order }
import ./order_quote { current_quote }
import ./plain_text { plain_text }
import ./quote { Quote }
import ./reader { below_date, chosen_quote, expect_to_tell, read_day, read_text, received }
import ./shipment { Shipment, parcels_of }
import ./stock { Count }
import ./travel { TravelTimes }

fn units(shipments: [Shipment], product: Product) -> Int {
  shipments.sum(it => it.parcel.units(product))
}

fn gone_by(shipped: [Shipment], product: Product, warehouse: Warehouse, day: Int) -> Int {
  units(
    shipped.filter(it => it.parcel.departure.warehouse == warehouse and it.day() <= day),
    product,
  )
}

// Whether an order can still stand behind the parcels that shipped when it had the basket `was`.
fn can_stand(order: Order, was: Basket, shipped: [Shipment]) -> Bool {
  Product.all.all(product => {
    set = order.basket.set_of(product)
    is_in_shipped_set = set is some(mark) and was.members(mark).any(it => units(shipped, it) > 0)
    is_line_kept = if is_in_shipped_set {
      order.basket.lines.get(product) == was.lines.get(product)
    } else {
      units(shipped, product) == 0 or (set is none and was.set_of(product) is none)
    }

    is_line_kept
      and order.basket.ordered(product) >= units(shipped, product)
      and shipped.all(it => {
        warehouse = it.parcel.departure.warehouse
        gone_by(shipped, product, warehouse, it.day())
          <= received(order, product, warehouse, it.day())
      })
  })
}

// A draft for just what's unshipped, with all that has come and not gone as one delivery.
fn rest_as_draft(order: Order, shipped: [Shipment], day: Int) -> Order {
  var basket = Basket {}, lots = List<(Product, Warehouse, Int, Int)>()
  for product, line in order.basket.lines {
    quantity = Quantity.of(line.quantity - units(shipped, product)) else continue
    basket.lines[product] = Line { ..line, quantity }
    for warehouse in Warehouse.all {
      spare = received(order, product, warehouse, day) - gone_by(shipped, product, warehouse, day)
      lots.push((product, warehouse, spare, 0))
    }
  }

  var stock = stock_of(lots)
  stock.deliveries = order.stock.deliveries.filter(it => it.day() > day)
  preference = if order.preference is :at_most(limit) {
    :at_most(limit - shipped.size)
  } else {
    order.preference
  }

  Order { ..order, date: nearest_date(day), basket, stock, preference, confirmed: none }
}

fn rounded(cents: Int, percent: Percent) -> Int { (2 * cents * percent.units + 100_000) / 200_000 }

// In cents: the goods, the discount, the tax and the fee.
fn figures(shipments: [Shipment]) -> [Int; 4] {
  [
    shipments.sum(it => it.charge.goods.units),
    shipments.sum(it => it.charge.discount.units),
    shipments.sum(it => it.charge.tax.units),
    shipments.sum(it => it.charge.delivery.units),
  ]
}

fn expect_charges(terms: Terms, quote: Quote, shipped: [Shipment], unshipped: [Shipment]) {
  (paid, left) = (figures(shipped), figures(unshipped))
  goods = paid[0] + left[0]
  discount = match terms.discount {
    :percent(percent) => rounded(goods, percent)
    :amount(amount) => min(amount.units, goods)
  }

  fee = if goods > 0 { terms.delivery_fee.units } else { 0 }
  if not unshipped.is_empty() {
    expect left[1] == min(max(discount - paid[1], 0), left[0])
    expect left[2] == max(rounded(goods - paid[1] - left[1], terms.tax_rate) - paid[2], 0)
    expect left[3] == max(fee - paid[3], 0)
  }

  for shipment in unshipped {
    own = figures([shipment])
    for part in 1..4 {
      expect (own[part] * left[0] - left[part] * own[0]).abs() < left[0]
    }
  }

  fair = goods - discount + rounded(goods - discount, terms.tax_rate) + fee
  expect refund_due(quote.charge, terms).units == max(quote.charge.total().units - fair, 0)
}

// The day on which each ordered unit comes, or none if it's unavailable.
fn unit_by_unit(quote: Quote, product: Product) -> List<Int?> {
  var arrivals = List<Int?>()
  for it in quote.shipments {
    arrivals.grow_by(it.parcel.units(product), it.parcel.departure.arrives())
  }

  arrivals.grow_by(quote.basket.ordered(product) - arrivals.size, none)
  arrivals
}

fn expect_revision(order: Order, last: Order, day: Int) {
  (quote, told) = (current_quote(order), current_quote(last))
  shipped = told.shipments.filter(it => it.is_shipped)
  unshipped = quote.shipments.filter(it => not it.is_shipped)
  expect quote.shipments.filter(it => it.is_shipped) == shipped
  expect parcels_of(unshipped)
    == parcels_of(chosen_quote(rest_as_draft(order, shipped, day)).shipments)
  places = quote.shipments.map(it => (it.parcel.departure.arrives(), not it.is_shipped))
  expect places == places.sorted()
  expect_charges(order.terms, quote, shipped, unshipped)

  revision = letter_for(order, quote).revision else panic("it's a revision")
  (name, some(date)) = revision.title.cut_text(", dated ") else panic("it has a date")
  expect name == "Proposed revision" and read_day(date) == day
  var named = Product.all
    .filter(it => unit_by_unit(quote, it) != unit_by_unit(told, it))
    .map(it => Text(it.label))
  if quote.charge.total() != told.charge.total() { named.push("Order total") }
  if order.address != last.address { named.push("New address") }
  expect revision.changes.map(it => it.label).sorted() == named.sorted()
  expect (revision.summary is none) == not named.is_empty()
}

fn drawn_change(order: Order, edit rng: random.Rng) -> Order {
  var after = copy order
  product = (order.basket.lines.keys() + [Product.all[rng.below(12)]])[rng.below(
    order.basket.lines.size + 1
  )]
  ordered = order.basket.ordered(product)
  at = rng.below(order.stock.deliveries.size + 1)
  match rng.below(15) {
    0 => after.basket.add(product)
    1 => after.basket.remove(product)
    2 | 3 => after.basket.set_quantity(product, Quantity(1 + rng.below(min(ordered + 3, 999))))
    4 => after.basket.mark(product, SetMark.all.get(rng.below(5)))
    5 | 6 =>
      after.stock.shelves[(product, Warehouse.all[rng.below(3)])] = Count(rng.below(ordered + 2))
    7 => if edit after.stock.deliveries.get(at) is some(it) {
      it.due = nearest_date(it.day() + rng.below(9) - 2)
    }
    8 => after.terms.discount = random_order(u32(rng.below(1_000))).terms.discount
    9 => after.terms = random_order(u32(rng.below(1_000))).terms
    10 => after.preference = random_order(u32(rng.below(1_000))).preference
    11..=13 => after.travel = random_times(edit rng)
    else => after.address = "{rng.below(2)} Elm St"
  }

  after
}

fn advanced(edit book: Book, move: Move, today: Int) -> Order {
  shown = copy book.current_order()
  _ = book.advance(shown, move, nearest_date(today))
  book.current_order()
}

// `heading` is all that stands under the reference, but for a revision's date.
fn expect_true_text(order: Order, heading: [Text]) {
  quote = current_quote(order)
  text = plain_text(letter_for(order, quote))
  letter = read_text(text)
  expect below_date(letter).map(line => Text(line.cut_text(", dated ").0)) == heading
  expect_to_tell(order, quote, letter)
  expect text.lines().all(line => line.char_count() <= 52)
}

fn expect_same_bill(order: Order, retimed: Order) {
  (quote, other) = (current_quote(order), current_quote(retimed))
  expect quote.charge == other.charge and quote.shortages == other.shortages
}

test "a draft's total and unavailable units are the same with any travel times" (
  seed: u32,
  travel: TravelTimes,
) {
  set_time_limit(120s)
  order = random_order(seed, max_deliveries: 6)
  expect_same_bill(order, Order { ..order, travel })
}

test "a draft is planned and charged as it was before orders could be revised" (seed: u32) {
  set_time_limit(120s)
  order = random_order(seed, max_deliveries: 6)
  expect current_quote(order) == chosen_quote(order)
}

test "every revision of a drawn order agrees with the model" (seed: u32) {
  set_time_limit(120s)
  draft = random_order(seed, max_deliveries: 6)
  var rng = random.new(seed), book = Book(draft), today = draft.day(), number = 1
  expect_true_text(draft, ["Not yet confirmed"])
  is_draft = advanced(edit book, :confirm, today).status() == :draft
  expect is_draft == chosen_quote(draft).shipments.is_empty()
  if is_draft { return }

  for _ in 0..3 {
    // The device's clock may go back.
    today += rng.below(10) - 2
    var marked = current_quote(book.current_order()).shipments
    for i in 0..marked.size {
      is_shipped = rng.below(4) > 0
      _ = advanced(edit book, :mark(i, is_shipped), today)
      if not is_shipped or marked[i].day() <= today { marked[i].is_shipped = is_shipped }
    }

    last = copy book.current_order()
    expect current_quote(last).shipments == marked
    expect_true_text(last, if number == 1 { [] } else { ["Revision {number - 1}"] })
    shipped = marked.filter(it => it.is_shipped)
    day = ([today, draft.day()] + shipped.map(it => it.day())).max() else today
    _ = advanced(edit book, :revise, today)
    for _ in 0..4 {
      before = copy book.current_order()
      wanted = drawn_change(before, edit rng)
      _ = book.change(draft.number, it => it = copy wanted) catch _ { none }
      expect book.current_order()
        == if can_stand(wanted, last.basket, shipped) { wanted } else { before }
    }

    revised = copy book.current_order()
    expect_revision(revised, last, day)
    expect_true_text(revised, ["Proposed revision", "Not yet confirmed"])
    expect_same_bill(revised, Order { ..revised, travel: random_times(edit rng) })
    expect json.try_decode<Book>(json.encode(book)) == book
    if rng.below(4) == 0 {
      expect advanced(edit book, :discard, today) == last
    } else {
      confirmed = advanced(edit book, :confirm, today)
      var letter = letter_for(revised, current_quote(revised))
      letter.caveat = none
      if edit letter.revision is some(it) {
        it.title = it.title.replace("Proposed revision", "Revision {number}")
      }

      expect letter_for(confirmed, current_quote(confirmed)) == letter
      number += 1
    }
  }
}
