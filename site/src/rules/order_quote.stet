// The quote for any order. It joins the parcels that have shipped to a plan for the rest, and a
// draft is planned in just the same way, with none shipped.
import ./address { confirmed_shipments }
import ./basket { Basket }
import ./bill { Bill, adds_up, cents_due, value_of_sent }
import ./catalog { Product, Warehouse }
import ./choices { plans_for }
import ./coherence {
  accounts_for, any_order_fits, fits, is_coherent, marked, parcels_gone, parcels_in,
}
import ./order { Order }
import ./parcel { Contents, Parcel, arrival, packed, shipped, taken, units_in }
import ./plan { Plan, keeps_sets_whole, sets_go_at_once }
import ./quote { Quote, lacking, quote_for }
import ./remainder { basket_left, is_less_by, stock_left }
import ./shipment { Shipment, charge_for, shipped_among }
import ./stock { Stock, arrived }
import ./travel { TravelTimes }

part order_quote_proof

// All that the search for plans depends on.
pub data Unshipped { basket: Basket, stock: Stock, travel: TravelTimes, day: Int }

pub fn unshipped_part(order: Order) -> Unshipped {
  claim is_left_by(parcels_gone(order), result.basket, result.stock, result.day, order)
  claim result.travel == order.travel

  gone = order.shipped_parcels()
  day = order.plan_day()

  Unshipped {
    basket: basket_left(order.basket, gone),
    stock: stock_left(order.stock, gone, day),
    travel: order.travel,
    day,
  }
}

pub fn Unshipped.plans(self) -> List<Plan> { plans_for(@basket, @stock, @travel, @day) }

pub fn chosen_among(order: Order, plans: [Plan]) -> Int {
  order.preference.pick(plans, shipped_count: order.shipped_parcels().size)
}

// `plan` is one of those for the order's unshipped part.
pub fn whole_quote(order: Order, plan: Plan) -> Quote {
  claim keeps_shipped(result, order)
    and is_paid_in_full(result)
    and are_by_arrival(result.shipments)
  claim if is_coherent(order) and is_for_the_rest(plan, order) {
    accounts_for(result.shipments, result.shortages, order.basket, order.stock)
  }

  // The other parcels are the plan's, and are priced for what the shipped ones left.
  claim charge_for(shipped_so_far(order)) returns _
  claim if charge_for(shipped_so_far(order)) returns paid {
    quote_for(plan, order.terms, paid: paid) returns _
  }

  claim if charge_for(shipped_so_far(order)) returns paid
      and quote_for(plan, order.terms, paid: paid) returns rest {
    is_permutation(result.shipments, marked(order) + rest.shipments)
      and identical(result.shortages, rest.shortages)
  }

  gone = shipped_so_far(order)
  rest = quote_for(plan, order.terms, paid: charge_for(gone))
  spec planned = rest.shipments
  var shipments = gone + rest.shipments
  sort_by_arrival(edit shipments)
  proof join_keeps_the_rules(shipments, planned, plan, order)

  Quote {
    basket: order.basket,
    order_day: order.day(),
    shipments,
    shortages: rest.shortages,
    charge: charge_for(shipments),
  }
}

fn shipped_so_far(order: Order) -> List<Shipment> {
  claim identical(result, marked(order))

  shipped_among(confirmed_shipments(order))
}

fn sort_by_arrival(edit shipments: List<Shipment>) {
  claim is_permutation(shipments, old shipments) and are_by_arrival(shipments)

  shipments.sort_by(shipment => (shipment.parcel.departure.arrives(), not shipment.is_shipped))
}

// An order that isn't locked has none, and gets its quote from a plan.
pub fn locked_quote(order: Order) -> Quote? {
  confirmed = try order.confirmed
  if not order.is_locked() { return none }

  Quote {
    basket: order.basket,
    order_day: order.day(),
    shipments: confirmed_shipments(order),
    shortages: confirmed.shortages,
    charge: charge_for(confirmed.shipments),
  }
}

// The page takes the same steps one at a time, so as not to repeat the search.
pub fn current_quote(order: Order) -> Quote {
  claim keeps_shipped(result, order) and is_paid_in_full(result)
  claim if is_coherent(order) {
    accounts_for(result.shipments, result.shortages, order.basket, order.stock)
  }

  // Every parcel that's being planned takes this order's own time from its warehouse.
  claim order.is_locked() or every shipment in result.shipments {
    shipment.is_shipped or shipment.parcel.departure.is_timed_by(order.travel)
  }

  if locked_quote(order) is some(locked) { return locked }
  plans = unshipped_part(order).plans()
  whole_quote(order, plans[chosen_among(order, plans)])
}
