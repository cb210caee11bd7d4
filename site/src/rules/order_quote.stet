// The quote for any order. It joins the parcels that have shipped to a plan for the rest, and a
// draft is planned in just the same way, with none shipped.
import ./address { confirmed_shipments }
import ./basket { Basket }
import ./bill { Bill, adds_up, cents_due, value_of_sent }
import ./catalog { Product, Warehouse }
import ./choices { plans_for }
import ./coherence {
  accounts_for, any_order_fits, fits, is_coherent, marked, parcels_gone, parcels_in,
}
import ./order { Order }
import ./parcel { Contents, Parcel, arrival, packed, shipped, taken, units_in }
import ./plan { Plan, keeps_sets_whole, sets_go_at_once }
import ./quote { Quote, lacking, quote_for }
import ./remainder { basket_left, is_less_by, stock_left }
import ./shipment { Shipment, charge_for, shipped_among }
import ./stock { Stock, arrived }
import ./travel { TravelTimes }

// All that the search for plans depends on.
pub data Unshipped { basket: Basket, stock: Stock, travel: TravelTimes, day: Int }

pub fn unshipped_part(order: Order) -> Unshipped {
  claim is_left_by(parcels_gone(order), result.basket, result.stock, result.day, order)
  claim result.travel == order.travel

  gone = order.shipped_parcels()
  day = order.plan_day()

  Unshipped {
    basket: basket_left(order.basket, gone),
    stock: stock_left(order.stock, gone, day),
    travel: order.travel,
    day,
  }
}

// These are the order's basket and stock, less what those parcels took, on its day for planning.
spec fn is_left_by(gone: [Parcel], basket: Basket, stock: Stock, day: Int, order: Order) -> Bool {
  day == order.plan_day()
    and (every product, line in basket.lines { line.set == order.basket.set_of(product) })
    and every product: Product {
      basket.ordered(product) == max(order.basket.ordered(product) - packed(gone, product), 0)
        and every warehouse: Warehouse {
          is_less_by(stock, order.stock, product, warehouse, taken(gone, product, warehouse), day)
        }
    }
}

pub fn Unshipped.plans(self) -> List<Plan> { plans_for(@basket, @stock, @travel, @day) }

pub fn chosen_among(order: Order, plans: [Plan]) -> Int {
  order.preference.pick(plans, shipped_count: order.shipped_parcels().size)
}

// `plan` is one of those for the order's unshipped part.
pub fn whole_quote(order: Order, plan: Plan) -> Quote {
  claim keeps_shipped(result, order)
    and is_paid_in_full(result)
    and are_by_arrival(result.shipments)
  claim if is_coherent(order)
      and not order.is_locked()
      and is_left_by(parcels_gone(order), plan.basket, plan.stock, plan.order_day, order) {
    accounts_for(result.shipments, result.shortages, order.basket, order.stock)
  }

  // The other parcels are the plan's, and are priced for what the shipped ones left.
  claim charge_for(shipped_so_far(order)) returns _
  claim if charge_for(shipped_so_far(order)) returns paid {
    quote_for(plan, order.terms, paid: paid) returns _
  }

  claim if charge_for(shipped_so_far(order)) returns paid
      and quote_for(plan, order.terms, paid: paid) returns rest {
    is_permutation(result.shipments, marked(order) + rest.shipments)
      and identical(result.shortages, rest.shortages)
  }

  gone = shipped_so_far(order)
  rest = quote_for(plan, order.terms, paid: charge_for(gone))

  // The marked parcels are just those that had gone.
  prove identical(gone.filter(shipment => shipment.is_shipped), marked(order))
    and rest.shipments.filter(shipment => shipment.is_shipped).is_empty()
  var shipments = gone + rest.shipments
  spec joined = shipments
  sort_by_arrival(edit shipments)

  prove identical(joined.filter(shipment => shipment.is_shipped), marked(order))
  proof permutation_filter(shipments, joined, shipment => shipment.is_shipped)
  prove identical(parcels_in(joined), parcels_gone(order) + plan.parcels)
  proof permutation_map(shipments, joined, shipment => shipment.parcel)
  proof any_order_fits(
    parcels_in(shipments),
    parcels_gone(order) + plan.parcels,
    order.basket,
    order.stock,
  )
  proof if is_coherent(order)
      and not order.is_locked()
      and is_left_by(parcels_gone(order), plan.basket, plan.stock, plan.order_day, order) {
    fit_together(parcels_gone(order), plan, order)
  }

  Quote {
    basket: order.basket,
    order_day: order.day(),
    shipments,
    shortages: rest.shortages,
    charge: charge_for(shipments),
  }
}

fn shipped_so_far(order: Order) -> List<Shipment> {
  claim identical(result, marked(order))

  shipped_among(confirmed_shipments(order))
}

fn sort_by_arrival(edit shipments: List<Shipment>) {
  claim is_permutation(shipments, old shipments) and are_by_arrival(shipments)

  shipments.sort_by(shipment => (shipment.parcel.departure.arrives(), not shipment.is_shipped))
}

// In a tie, a shipped one comes first.
spec fn are_by_arrival(shipments: [Shipment]) -> Bool {
  every later in 0..shipments.size {
    every earlier in 0..later {
      (first, second) = (shipments[earlier], shipments[later])
      arrival(first.parcel.departure) < arrival(second.parcel.departure)
        or (arrival(first.parcel.departure) == arrival(second.parcel.departure)
          and (first.is_shipped or not second.is_shipped))
    }
  }
}

// An order that isn't locked has none, and gets its quote from a plan.
pub fn locked_quote(order: Order) -> Quote? {
  confirmed = try order.confirmed
  if not order.is_locked() { return none }

  Quote {
    basket: order.basket,
    order_day: order.day(),
    shipments: confirmed_shipments(order),
    shortages: confirmed.shortages,
    charge: charge_for(confirmed.shipments),
  }
}

// The page takes the same steps one at a time, so as not to repeat the search.
pub fn current_quote(order: Order) -> Quote {
  claim keeps_shipped(result, order) and is_paid_in_full(result)
  claim if is_coherent(order) {
    accounts_for(result.shipments, result.shortages, order.basket, order.stock)
  }

  // Every parcel that's being planned takes this order's own time from its warehouse.
  claim order.is_locked() or every shipment in result.shipments {
    shipment.is_shipped or shipment.parcel.departure.is_timed_by(order.travel)
  }

  if locked_quote(order) is some(locked) { return locked }
  plans = unshipped_part(order).plans()
  whole_quote(order, plans[chosen_among(order, plans)])
}

// Travel times never change an order's total, or which of its units are unavailable.
pub proof fn times_change_no_total(order: Order, travel: TravelTimes) {
  claim if current_quote(order) returns quote
      and current_quote(Order { ..order, travel }) returns retimed {
    cents_due(retimed.charge) == cents_due(quote.charge) and every product: Product {
      lacking(retimed.shortages, product) == lacking(quote.shortages, product)
    }
  }

  spec other = Order { ..order, travel }
  prove identical(shipped_so_far(other), shipped_so_far(order))
  if not order.is_locked()
      and unshipped_part(order) returns first
      and unshipped_part(other) returns second {
    prove identical(first.basket, second.basket) and identical(first.stock, second.stock)
    if first.plans() returns plans and second.plans() returns others {
      spec (plan, retimed) =
        (plans[chosen_among(order, plans)], others[chosen_among(other, others)])
      prove every product: Product {
        packed(plan.parcels, product) == packed(retimed.parcels, product)
      }

      prove value_of_sent(plan) == value_of_sent(retimed)
      total_is_paid_and_rest(order, plan)
      total_is_paid_and_rest(other, retimed)
    }
  }
}

proof fn total_is_paid_and_rest(order: Order, plan: Plan) {
  claim if whole_quote(order, plan) returns whole
      and charge_for(shipped_so_far(order)) returns paid
      and quote_for(plan, order.terms, paid: paid) returns rest {
    cents_due(whole.charge) == cents_due(paid) + cents_due(rest.charge)
  }

  if whole_quote(order, plan) returns whole
      and charge_for(shipped_so_far(order)) returns paid
      and quote_for(plan, order.terms, paid: paid) returns rest {
    prove cents_due(whole.charge) == whole.shipments.sum(it => cents_due(it.charge))
    prove whole.shipments.sum(it => cents_due(it.charge))
      == (marked(order) + rest.shipments).sum(it => cents_due(it.charge))
  }
}

// A marked parcel keeps its contents, warehouse, dates, address and every cent, and no other is
// marked.
pub spec fn keeps_shipped(quote: Quote, order: Order) -> Bool {
  is_permutation(quote.shipments.filter(shipment => shipment.is_shipped), marked(order))
}

// The parcels' charges add up to the order's total, part by part, and none is negative.
spec fn is_paid_in_full(quote: Quote) -> Bool {
  adds_up(Bill { whole: quote.charge, parcels: quote.shipments.map(shipment => shipment.charge) })
    and every shipment in quote.shipments { cents_due(shipment.charge) >= 0 }
}

// A plan that fits what the shipped parcels left fits the whole order, along with them.
proof fn fit_together(gone: [Parcel], plan: Plan, order: Order) {
  require is_left_by(gone, plan.basket, plan.stock, plan.order_day, order)
  require fits(gone, order.basket, order.stock)
  require every parcel in gone { parcel.departure.day <= plan.order_day }
  claim fits(gone + plan.parcels, order.basket, order.stock)
  claim every product: Product {
    packed(gone + plan.parcels, product) - packed(plan.parcels, product)
      == order.basket.ordered(product) - plan.basket.ordered(product)
  }

  // Before the revision's day only shipped parcels have left, and from then on all of those have.
  prove every product: Product {
    every warehouse: Warehouse {
      every day: Int {
        shipped(gone + plan.parcels, product, warehouse, day)
          <= arrived(order.stock, product, warehouse, day)
      }
    }
  } by {
    if day < plan.order_day {
      prove shipped(plan.parcels, product, warehouse, day) == 0
    } else {
      prove shipped(gone, product, warehouse, day) == taken(gone, product, warehouse)
      prove shipped(gone, product, warehouse, plan.order_day) == taken(gone, product, warehouse)
    }
  }

  prove every parcel in plan.parcels { keeps_sets_whole(parcel.contents, order.basket) } by {
    prove every product: Product { parcel.units(product) <= packed(plan.parcels, product) }
    whole_in_both(parcel.contents, gone, plan.basket, order.basket)
  }
}

// A set has either shipped whole, or is all still to be sent.
proof fn whole_in_both(contents: Contents, gone: [Parcel], left: Basket, basket: Basket) {
  require every product, line in left.lines { line.set == basket.set_of(product) }
  require every product: Product {
    left.ordered(product) == max(basket.ordered(product) - packed(gone, product), 0)
      and units_in(contents, product) <= left.ordered(product)
  }

  require every parcel in gone { keeps_sets_whole(parcel.contents, basket) }
  require keeps_sets_whole(contents, left)
  claim keeps_sets_whole(contents, basket)

  sets_go_at_once(gone, basket)
  prove every product, line in basket.lines {
    every other, other_line in basket.lines {
      if contents.has(product) and line.set is not none and line.set == other_line.set {
        units_in(contents, other) == other_line.quantity
      }
    }
  } by {
    if contents.has(product) and line.set is not none and line.set == other_line.set {
      prove left.lines.has(product) and packed(gone, product) < line.quantity
      prove packed(gone, other) == 0
      prove left.lines.get(other) == some(other_line)
    }
  }
}
