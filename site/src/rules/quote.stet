// A plan with its prices. Every screen and both forms of the confirmation are drawn from one Quote.
import ./basket { SetMark }
import ./bill {
  Bill, Charge, Terms, adds_up, bill_for, cents_due, cents_for, follows_terms, is_fair,
  order_charge, value_of_sent,
}
import ./catalog { Product }
import ./parcel { Parcel, packed }
import ./plan { Plan }

pub data Shipment { key number: Int, parcel: Parcel, charge: Charge }

// Why some units can't be sent.
pub type Cause =
  | out_of_stock
  | set_is_short(set: SetMark, of: Product)
  | set_is_scattered(set: SetMark)

pub data Shortage { key product: Product, quantity: Int, cause: Cause }

pub data Quote { plan: Plan, shipments: List<Shipment>, shortages: List<Shortage>, order: Charge }

pub fn quote_for(plan: Plan, terms: Terms) -> Quote {
  claim identical(result.plan, plan) and result.shipments.size == plan.parcels.size
  claim every i, shipment in result.shipments { identical(shipment.parcel, plan.parcels[i]) }

  // Every ordered unit is in exactly one parcel, or is marked unavailable.
  claim every product: Product {
    packed(plan.parcels, product) + lacking(result.shortages, product)
      == plan.basket.ordered(product)
  }

  claim every shortage in result.shortages { shortage.quantity > 0 }

  // The parcels' charges add up to the order's total, and none of them is a refund.
  claim result.shipments.sum(shipment => cents_due(shipment.charge)) == cents_due(result.order)
  claim every shipment in result.shipments { cents_due(shipment.charge) >= 0 }
  claim adds_up(Bill { order: result.order, parcels: result.shipments.map(it => it.charge) })

  // The total is for the units that are sent. Each parcel pays for its own, and a fair share of the
  // rest.
  claim result.order == order_charge(value_of_sent(plan), terms)
  claim follows_terms(result.order, terms)
  claim every shipment in result.shipments {
    shipment.charge.goods.units == cents_for(shipment.parcel.contents)
      and is_fair(shipment.charge, result.order)
  }

  priced = bill_for(plan, terms)
  var shipments = List<Shipment>()
  for i, parcel in plan.parcels {
    shipments.push(Shipment { number: i + 1, parcel, charge: priced.parcels[i] })
  }

  Quote { plan, shipments, shortages: shortages_of(plan), order: priced.order }
}

pub spec fn lacking(shortages: [Shortage], product: Product) -> Int {
  shortages.sum(shortage => if shortage.product == product { shortage.quantity } else { 0 })
}

fn shortages_of(plan: Plan) -> List<Shortage> {
  claim every product: Product {
    packed(plan.parcels, product) + lacking(result, product) == plan.basket.ordered(product)
  }

  claim every shortage in result { shortage.quantity > 0 }

  var shortages = List<Shortage>()
  for product, quantity in plan.unavailable() {
    shortages.push(Shortage { product, quantity, cause: cause_of(plan, product) })
  }

  shortages
}

fn cause_of(plan: Plan, product: Product) -> Cause {
  set = plan.basket.set_of(product) else return :out_of_stock
  short = plan.basket.members(set)
    .first_where(member => { plan.stock.in_all(member) < plan.basket.ordered(member) })

  if short is some(member) { :set_is_short(set, member) } else { :set_is_scattered(set) }
}

// The sets that are unavailable, though some of their units could be sent on their own.
pub fn Quote.sets_to_split(self) -> List<SetMark> {
  SetMark.all.filter(set => {
    @shortages.any(shortage => {
      @plan.basket.set_of(shortage.product) == set and @plan.stock.in_all(shortage.product) > 0
    })
  })
}

// The day by which a shipment's units of a product are all at its warehouse. That's the day of the
// order if they're there already. Earlier parcels from that warehouse have first call on its stock.
pub fn Quote.stocked_on(self, shipment: Shipment, product: Product) -> Int {
  from = shipment.parcel.departure
  needed = @plan.parcels.sum(parcel => {
    has_left = parcel.departure.warehouse == from.warehouse and parcel.departure.day <= from.day
    if has_left { parcel.units(product) } else { 0 }
  })

  changes =
    [@plan.order_day] + @plan.stock.deliveries.map(delivery => max(delivery.day(), @plan.order_day))
  changes.filter(day => @plan.stock.received_by(product, from.warehouse, day) >= needed).min()
    else panic("a plan ships only stock that has arrived")
}

// The product whose stock comes last, if a shipment has to wait for any.
pub fn Quote.awaited(self, shipment: Shipment) -> Product? {
  last = try shipment.parcel.contents.keys().max_by(product => @stocked_on(shipment, product))
  if @stocked_on(shipment, last) > @plan.order_day { last } else { none }
}
