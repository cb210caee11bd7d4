// What the claims in order_quote.stet mean, and why they hold.
//
// The shipped parcels fit the order, and a plan fits the basket and the stock that they left. So
// together they fit the whole order, however they're sorted.
part of order_quote

// These are the order's basket and stock, less what those parcels took, on its day for planning.
spec fn is_left_by(gone: [Parcel], basket: Basket, stock: Stock, day: Int, order: Order) -> Bool {
  day == order.plan_day()
    and (every product, line in basket.lines { line.set == order.basket.set_of(product) })
    and every product: Product {
      basket.ordered(product) == max(order.basket.ordered(product) - packed(gone, product), 0)
        and every warehouse: Warehouse {
          is_less_by(stock, order.stock, product, warehouse, taken(gone, product, warehouse), day)
        }
    }
}

// The plan is for what an order that's being planned has still to send.
spec fn is_for_the_rest(plan: Plan, order: Order) -> Bool {
  not order.is_locked()
    and is_left_by(parcels_gone(order), plan.basket, plan.stock, plan.order_day, order)
}

// In a tie, a shipped one comes first.
spec fn are_by_arrival(shipments: [Shipment]) -> Bool {
  every later in 0..shipments.size {
    every earlier in 0..later {
      (first, second) = (shipments[earlier], shipments[later])
      arrival(first.parcel.departure) < arrival(second.parcel.departure)
        or (arrival(first.parcel.departure) == arrival(second.parcel.departure)
          and (first.is_shipped or not second.is_shipped))
    }
  }
}

// A marked parcel keeps its contents, warehouse, dates, address and every cent, and no other is
// marked.
pub spec fn keeps_shipped(quote: Quote, order: Order) -> Bool {
  is_permutation(quote.shipments.filter(shipment => shipment.is_shipped), marked(order))
}

// The parcels' charges add up to the order's total, part by part, and none is negative.
spec fn is_paid_in_full(quote: Quote) -> Bool {
  adds_up(Bill { whole: quote.charge, parcels: quote.shipments.map(shipment => shipment.charge) })
    and every shipment in quote.shipments { cents_due(shipment.charge) >= 0 }
}

// `shipments` has the order's shipped parcels and those that are `planned`, in any order.
proof fn join_keeps_the_rules(
  shipments: [Shipment],
  planned: [Shipment],
  plan: Plan,
  order: Order,
) {
  spec joined = marked(order) + planned

  require is_permutation(shipments, joined)
  require identical(parcels_in(planned), plan.parcels)
  require every shipment in planned { not shipment.is_shipped }

  claim is_permutation(shipments.filter(shipment => shipment.is_shipped), marked(order))
  claim if is_coherent(order) and is_for_the_rest(plan, order) {
    fits(parcels_in(shipments), order.basket, order.stock) and every product: Product {
      packed(parcels_in(shipments), product) - packed(plan.parcels, product)
        == order.basket.ordered(product) - plan.basket.ordered(product)
    }
  }

  // The marked parcels are just those that had gone.
  prove identical(marked(order).filter(shipment => shipment.is_shipped), marked(order))
    and planned.filter(shipment => shipment.is_shipped).is_empty()
  prove identical(joined.filter(shipment => shipment.is_shipped), marked(order))
  permutation_filter(shipments, joined, shipment => shipment.is_shipped)

  prove identical(parcels_in(joined), parcels_gone(order) + plan.parcels)
  any_order_fits(
    parcels_in(shipments),
    parcels_gone(order) + plan.parcels,
    order.basket,
    order.stock,
  )
  if is_coherent(order) and is_for_the_rest(plan, order) {
    fit_together(parcels_gone(order), plan, order)
  }
}

// A plan that fits what the shipped parcels left fits the whole order, along with them.
proof fn fit_together(gone: [Parcel], plan: Plan, order: Order) {
  require is_left_by(gone, plan.basket, plan.stock, plan.order_day, order)
  require fits(gone, order.basket, order.stock)
  require every parcel in gone { parcel.departure.day <= plan.order_day }
  claim fits(gone + plan.parcels, order.basket, order.stock)
  claim every product: Product {
    packed(gone + plan.parcels, product) - packed(plan.parcels, product)
      == order.basket.ordered(product) - plan.basket.ordered(product)
  }

  // Before the revision's day only shipped parcels have left, and from then on all of those have.
  prove every product: Product {
    every warehouse: Warehouse {
      every day: Int {
        shipped(gone + plan.parcels, product, warehouse, day)
          <= arrived(order.stock, product, warehouse, day)
      }
    }
  } by {
    if day < plan.order_day {
      prove shipped(plan.parcels, product, warehouse, day) == 0
    } else {
      prove shipped(gone, product, warehouse, day) == taken(gone, product, warehouse)
      prove shipped(gone, product, warehouse, plan.order_day) == taken(gone, product, warehouse)
    }
  }

  prove every parcel in plan.parcels { keeps_sets_whole(parcel.contents, order.basket) } by {
    prove every product: Product { parcel.units(product) <= packed(plan.parcels, product) }
    whole_in_both(parcel.contents, gone, plan.basket, order.basket)
  }
}

// A set has either shipped whole, or is all still to be sent.
proof fn whole_in_both(contents: Contents, gone: [Parcel], left: Basket, basket: Basket) {
  require every product, line in left.lines { line.set == basket.set_of(product) }
  require every product: Product {
    left.ordered(product) == max(basket.ordered(product) - packed(gone, product), 0)
      and units_in(contents, product) <= left.ordered(product)
  }

  require every parcel in gone { keeps_sets_whole(parcel.contents, basket) }
  require keeps_sets_whole(contents, left)
  claim keeps_sets_whole(contents, basket)

  sets_go_at_once(gone, basket)
  prove every product, line in basket.lines {
    every other, other_line in basket.lines {
      if contents.has(product) and line.set is not none and line.set == other_line.set {
        units_in(contents, other) == other_line.quantity
      }
    }
  } by {
    if contents.has(product) and line.set is not none and line.set == other_line.set {
      prove left.lines.has(product) and packed(gone, product) < line.quantity
      prove packed(gone, other) == 0
      prove left.lines.get(other) == some(other_line)
    }
  }
}

// Travel times never change an order's total, or which of its units are unavailable.
pub proof fn times_change_no_total(order: Order, travel: TravelTimes) {
  claim if current_quote(order) returns quote
      and current_quote(Order { ..order, travel }) returns retimed {
    cents_due(retimed.charge) == cents_due(quote.charge) and every product: Product {
      lacking(retimed.shortages, product) == lacking(quote.shortages, product)
    }
  }

  spec other = Order { ..order, travel }
  prove identical(shipped_so_far(other), shipped_so_far(order))
  if not order.is_locked()
      and unshipped_part(order) returns first
      and unshipped_part(other) returns second {
    prove identical(first.basket, second.basket) and identical(first.stock, second.stock)
    if first.plans() returns plans and second.plans() returns others {
      spec (plan, retimed) =
        (plans[chosen_among(order, plans)], others[chosen_among(other, others)])
      prove every product: Product {
        packed(plan.parcels, product) == packed(retimed.parcels, product)
      }

      prove value_of_sent(plan) == value_of_sent(retimed)
      total_is_paid_and_rest(order, plan)
      total_is_paid_and_rest(other, retimed)
    }
  }
}

proof fn total_is_paid_and_rest(order: Order, plan: Plan) {
  claim if whole_quote(order, plan) returns whole
      and charge_for(shipped_so_far(order)) returns paid
      and quote_for(plan, order.terms, paid: paid) returns rest {
    cents_due(whole.charge) == cents_due(paid) + cents_due(rest.charge)
  }

  if whole_quote(order, plan) returns whole
      and charge_for(shipped_so_far(order)) returns paid
      and quote_for(plan, order.terms, paid: paid) returns rest {
    prove cents_due(whole.charge) == whole.shipments.sum(it => cents_due(it.charge))
    prove whole.shipments.sum(it => cents_due(it.charge))
      == (marked(order) + rest.shipments).sum(it => cents_due(it.charge))
  }
}
