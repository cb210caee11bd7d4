// Joins the parcels that have shipped to a plan for the rest of the order. A draft is planned in
// just the same way, with none shipped.
import ./basket { Basket }
import ./choices { plans_for }
import ./order { Order }
import ./plan { Plan }
import ./quote { Quote, quote_for }
import ./remainder { basket_left, stock_left }
import ./shipment { Shipment, charge_for, parcels_of }
import ./stock { Stock }

// All that the search for plans depends on.
pub data Unshipped { basket: Basket, stock: Stock, day: Int }

pub fn unshipped_part(order: Order) -> Unshipped {
  shipped = parcels_of(order.shipped())
  day = order.plan_day()

  Unshipped {
    basket: basket_left(order.basket, shipped),
    stock: stock_left(order.stock, shipped, day),
    day,
  }
}

pub fn Unshipped.plans(self) -> List<Plan> { plans_for(@basket, @stock, @day) }

pub fn chosen_among(order: Order, plans: [Plan]) -> Int {
  order.preference.pick(plans, shipped_count: order.shipped().size)
}

// `plan` is one of those for the order's unshipped part.
pub fn whole_quote(order: Order, plan: Plan) -> Quote {
  shipped = order.shipped()
  rest = quote_for(plan, order.terms, paid: charge_for(shipped))
  var shipments = shipped + rest.shipments
  shipments.sort_by(shipment => (shipment.parcel.departure.arrives(), not shipment.is_shipped))

  Quote {
    basket: order.basket,
    order_day: order.day(),
    shipments,
    shortages: rest.shortages,
    order: charge_for(shipments),
  }
}

// The page takes the same steps one at a time, so as not to repeat the search.
pub fn current_quote(order: Order) -> Quote {
  if order.locked_quote() is some(locked) { return locked }
  plans = unshipped_part(order).plans()
  whole_quote(order, plans[chosen_among(order, plans)])
}

// A parcel of the last confirmation, with the number that it had there.
pub data Overdue { key number: Int, shipment: Shipment }

// The unmarked parcels that were to ship before the revision's date, and may really have gone.
pub fn overdue(order: Order) -> List<Overdue> {
  confirmed = order.confirmed else return []
  reopened = confirmed.reopened else return []
  var found = List<Overdue>()
  for i, shipment in confirmed.shipments {
    if not shipment.is_shipped and shipment.day() < reopened.day {
      found.push(Overdue { number: i + 1, shipment })
    }
  }

  found
}
