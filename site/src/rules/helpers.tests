// Short ways to write a basket and a stock in a test, and a way to draw a whole order.
import random
import ./basket { Basket, Line, Quantity, SetMark }
import ./bill { Amount, Discount, Percent, Rate, Terms }
import ./catalog { Product, Usd, Warehouse }
import ./choices { Preference }
import ./days { EnteredDate }
import ./examples { example_order }
import ./moves { Move, make_move }
import ./order { Order, OrderNumber }
import ./order_quote { current_quote }
import ./stock { Count, DeliverySize, Stock }
import ./travel { TravelDays, TravelTimes, usual_times }

// March 1, 2027, which is also the day that a test's clock starts on.
pub const monday = 20_878

// A day of January 2027, as the rules count days.
pub fn january(day: Int) -> Int { 20_818 + day }

pub fn january_date(day: Int) -> EnteredDate { days.nearest_date(january(day)) }

// What a first visit on January 8 shows.
pub fn opening_example() -> Order { example_order(:listening, 10_482, january_date(8)) }

pub fn moved(take order: Order, moves: [Move], today: Int) -> Order {
  for move in moves { make_move(edit order, move, today) }
  order
}

pub fn changed(take order: Order, make_change: fn(edit Order)) -> Order {
  make_change(edit order)
  order
}

// The opening example, confirmed on January 8, and now being revised with those parcels marked.
pub fn revised_on(today: Int, numbers: [Int]) -> Order {
  marks = numbers.map(number => Move.mark(number - 1, true))
  moved(opening_example(), [Move.confirm] + marks + [Move.revise], today)
}

pub fn basket_of(lines: [(Product, Quantity, SetMark?)]) -> Basket {
  Basket { lines: Map.of(lines, ((product, quantity, set)) => (product, Line { quantity, set })) }
}

// Each lot ends with how many days after `monday` it's due. One that says 0 is on the shelf.
pub fn stock_of(lots: [(Product, Warehouse, Int, Int)]) -> Stock {
  var stock = Stock {}
  for (product, warehouse, quantity, wait) in lots {
    if wait == 0 {
      stock.shelves[(product, warehouse)] = Count(stock.on_shelf(product, warehouse) + quantity)
    } else {
      due = EnteredDate(days.date_of(monday + wait))
      expect stock.add_delivery(product, warehouse, due, DeliverySize(quantity))
    }
  }

  stock
}

// The usual times, or ones that are short and often tie, or any at all.
pub fn random_times(edit rng: random.Rng) -> TravelTimes {
  if rng.below(3) == 0 { return usual_times }
  longest = [3, 15][rng.below(2)]

  TravelTimes {
    columbus: TravelDays(1 + rng.below(longest)),
    dallas: TravelDays(1 + rng.below(longest)),
    reno: TravelDays(1 + rng.below(longest)),
  }
}

// An order of any products, in ones or in hundreds, whose stock is about enough. It's placed on any
// day of a year, and its deliveries may be overdue, close together or a year away.
pub fn random_order(seed: u32, max_deliveries: Int = 16) -> Order {
  var rng = random.new(seed), products = Product.all.list()
  rng.shuffle(edit products)
  (order_day, scale) = (monday + rng.below(365), [3, 12, 999][rng.below(3)])
  var lines = List<(Product, Quantity, SetMark?)>(), lots = List<(Product, Warehouse, Int, Int)>()
  for product in products[..1 + rng.below(products.size)] {
    lines.push((product, Quantity(1 + rng.below(scale)), SetMark.all.get(rng.below(10))))
    for warehouse in Warehouse.all {
      if rng.below(2) == 0 { lots.push((product, warehouse, rng.below(scale + 1), 0)) }
    }
  }

  for _ in 0..rng.below(max_deliveries + 1) {
    // One in a few is of something that may not have been ordered.
    product = products[rng.below(min(lines.size + 1, products.size))]
    wait = if rng.below(8) == 0 { rng.below(400) } else { rng.below(20) - 3 }
    lots.push(
      (product, Warehouse.all[rng.below(3)], 1 + rng.below(scale), order_day - monday + wait)
    )
  }

  discounts: List<Discount> = [
    :percent(0),
    :percent(100),
    :percent(Percent(Rate.units(rng.below(100_001)))),
    :amount(Amount(Usd.units(rng.below(50_000)))),
  ]
  preferences: List<Preference> = [:soonest, :at_most(rng.below(6)), :fewest]

  Order {
    number: OrderNumber(1 + rng.below(99_999)),
    date: days.nearest_date(order_day),
    basket: basket_of(lines),
    stock: stock_of(lots),
    terms: Terms {
      discount: discounts[rng.below(4)],
      tax_rate: Percent(Rate.units(rng.below(15_000))),
      delivery_fee: Amount(Usd.units([0, 2, rng.below(3_000)][rng.below(3)])),
    },
    preference: preferences[rng.below(3)],
    travel: random_times(edit rng),
  }
}

pub fn parcel_totals(order: Order) -> List<Usd> {
  current_quote(order).shipments.map(it => it.charge.total())
}
