// A plan with its prices. Every screen and both forms of the confirmation are drawn from one Quote.
import ./basket { Basket, SetMark }
import ./bill {
  Bill, Charge, Terms, adds_up, bill_for, cents_for, follows_terms, is_fair, charge_left, is_sound,
  no_charge, value_of_sent,
}
import ./catalog { Product, Warehouse }
import ./choices { plans_for, withholds_nothing }
import ./days { Day }
import ./parcel { Departure, Parcel, packed, shipped, units_gone }
import ./plan { Plan }
import ./shipment { Shipment }
import ./stock { Stock, arrived, ever_arrives }
import ./supply { has_whole_set, sendable }
import ./travel { TravelTimes }

// Why some units can't be sent.
pub type Cause =
  | out_of_stock
  | set_is_short(set: SetMark, of: Product)
  | set_is_scattered(set: SetMark)

pub data Shortage { key product: Product, quantity: Int, cause: Cause }

pub data Quote {
  basket: Basket,
  order_day: Int,
  shipments: List<Shipment>,
  shortages: List<Shortage>,

  // What all of the parcels charge together.
  charge: Charge,
}

// `paid` is what any parcels that shipped before this plan were charged.
pub fn quote_for(plan: Plan, terms: Terms, paid: Charge = no_charge) -> Quote {
  require is_sound(paid)
  claim identical(result.basket, plan.basket) and result.order_day == plan.order_day
  claim result.shipments.size == plan.parcels.size
  claim every i, shipment in result.shipments {
    identical(shipment.parcel, plan.parcels[i]) and not shipment.is_shipped
  }

  // Every ordered unit is in exactly one parcel, or is marked unavailable.
  claim every product: Product {
    packed(plan.parcels, product) + lacking(result.shortages, product)
      == plan.basket.ordered(product)
  }

  claim every shortage in result.shortages { shortage.quantity > 0 }
  claim if withholds_nothing(plan) {
    every shortage in result.shortages { is_true(shortage, plan.basket, plan.stock) }
  }

  // The parcels' charges add up to the order's total, and so does each of their parts.
  claim adds_up(Bill { whole: result.charge, parcels: result.shipments.map(it => it.charge) })

  // The total is for the units that are sent. Each parcel pays for its own, and a fair share of the
  // rest.
  claim result.charge == charge_left(value_of_sent(plan), paid, terms)
  claim if paid == no_charge { follows_terms(result.charge, terms) }
  claim every shipment in result.shipments {
    shipment.charge.goods.units == cents_for(shipment.parcel.contents)
      and is_fair(shipment.charge, result.charge)
  }

  priced = bill_for(plan, terms, paid: paid)
  var shipments = List<Shipment>()
  for i, parcel in plan.parcels {
    shipments.push(Shipment {
      parcel,
      charge: priced.parcels[i],
      stock_due: stock_due(plan, parcel),
    })
  }

  Quote {
    basket: plan.basket,
    order_day: plan.order_day,
    shipments,
    shortages: shortages_of(plan),
    charge: priced.whole,
  }
}

// Whichever plan is chosen, the customer pays the same.
pub proof fn total_is_the_same(
  basket: Basket,
  stock: Stock,
  travel: TravelTimes,
  order_day: Int,
  terms: Terms,
  paid: Charge,
) {
  require is_sound(paid)
  claim if plans_for(basket, stock, travel, order_day) returns plans {
    every plan in plans {
      if quote_for(plan, terms, paid: paid) returns quote
          and quote_for(plans[0], terms, paid: paid) returns soonest {
        quote.charge == soonest.charge
      }
    }
  }
}

// The cause that's given for a shortage is borne out by the stock, and accounts for its quantity.
pub spec fn is_true(shortage: Shortage, basket: Basket, stock: Stock) -> Bool {
  (ordered, its_set) = (basket.ordered(shortage.product), basket.set_of(shortage.product))
  match shortage.cause {
    :out_of_stock =>
      its_set is none and shortage.quantity == ordered - ever_arrives(stock, shortage.product)
    :set_is_short(set, member) => its_set == set
      and shortage.quantity == ordered
      and basket.set_of(member) == set
      and ever_arrives(stock, member) < basket.ordered(member)
    :set_is_scattered(set) => its_set == set
      and shortage.quantity == ordered
      and (every member, line in basket.lines {
        line.set != set or ever_arrives(stock, member) >= line.quantity
      })
      and every warehouse: Warehouse {
        not has_whole_set(basket, stock, set, warehouse, Int.max_value())
      }
  }
}

pub spec fn lacking(shortages: [Shortage], product: Product) -> Int {
  shortages.sum(shortage => if shortage.product == product { shortage.quantity } else { 0 })
}

fn shortages_of(plan: Plan) -> List<Shortage> {
  claim every product: Product {
    packed(plan.parcels, product) + lacking(result, product) == plan.basket.ordered(product)
  }

  claim every shortage in result { shortage.quantity > 0 }
  claim if withholds_nothing(plan) {
    every shortage in result { is_true(shortage, plan.basket, plan.stock) }
  }

  var shortages = List<Shortage>()
  for product, quantity in plan.unavailable() {
    shortages.push(Shortage { product, quantity, cause: cause_of(plan, product) })
  }

  shortages
}

fn cause_of(plan: Plan, product: Product) -> Cause {
  claim every quantity: Int {
    if quantity > 0
        and quantity == plan.basket.ordered(product) - sendable(plan.basket, plan.stock, product) {
      is_true(Shortage { product, quantity, cause: result }, plan.basket, plan.stock)
    }
  }

  set = plan.basket.set_of(product) else return :out_of_stock
  short = plan.basket.members(set)
    .first_where(member => { plan.stock.in_all(member) < plan.basket.ordered(member) })

  if short is some(member) { :set_is_short(set, member) } else { :set_is_scattered(set) }
}

// The sets that are unavailable, though some of their units could be sent on their own.
pub fn Quote.sets_to_split(self, stock: Stock) -> List<SetMark> {
  SetMark.all.filter(set => {
    @shortages.any(shortage => {
      @basket.set_of(shortage.product) == set and stock.in_all(shortage.product) > 0
    })
  })
}

fn stock_due(plan: Plan, parcel: Parcel) -> Map<Product, Day> {
  var due = Map<Product, Day>()
  for product, _ in parcel.contents {
    day = stocked_on(plan, parcel.departure, product)
    if day > plan.order_day { due[product] = Day(day) }
  }

  due
}

// The day by which a parcel's units of a product are all at its warehouse. That's the day of the
// order if they're there already. Earlier parcels from that warehouse have first call on its stock.
fn stocked_on(plan: Plan, from: Departure, product: Product) -> Int {
  spec warehouse = from.warehouse
  spec sent = shipped(plan.parcels, product, warehouse, from.day)
  claim plan.order_day <= result and arrived(plan.stock, product, warehouse, result) >= sent
  claim result == plan.order_day or arrived(plan.stock, product, warehouse, result - 1) < sent

  needed = units_gone(plan.parcels, product, from)
  changes =
    [plan.order_day] + plan.stock.deliveries.map(delivery => max(delivery.day(), plan.order_day))
  first = changes
      .filter(day => plan.stock.received_by(product, from.warehouse, day) >= needed)
      .min()
    else panic("a plan ships only stock that has arrived")

  // On the day before, the stock was as the previous change had left it.
  spec previous = changes.filter(day => day < first).max() else plan.order_day
  proof if first > plan.order_day {
    stock.is_steady(plan.stock, product, warehouse, previous, first - 1)
  }

  first
}
