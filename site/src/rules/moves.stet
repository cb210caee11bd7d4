// How an order goes from one status to another. Nothing else changes what has been confirmed.
import ./coherence { is_coherent, marked, marked_ones_fit }
import ./days { Day }
import ./order { Confirmed, Order, Reopened }
import ./order_quote { current_quote }
import ./quote { Quote }
import ./shipment { Shipment }

pub type Move = confirm | mark(position: Int, is_shipped: Bool) | revise | plan_from_today | discard

// A move that doesn't apply to the order changes nothing.
pub fn make_move(edit order: Order, move: Move, today: Int) {
  claim if is_coherent(old order) { is_coherent(order) }
  claim order.number == old order.number and order.date == old order.date
  claim move is :mark(_, _) or is_permutation(marked(order), marked(old order))

  match move {
    :confirm => confirm(edit order)
    :mark(position, is_shipped) => mark(edit order, position, is_shipped, today)
    :revise => revise(edit order, today)
    :plan_from_today => plan_from(edit order, today)
    :discard => discard(edit order)
  }
}

pub fn can_confirm(order: Order, quote: Quote) -> Bool {
  order.status() == :revising or (order.status() == :draft and not quote.shipments.is_empty())
}

fn confirm(edit order: Order) {
  quote = current_quote(order)
  if not can_confirm(order, quote) { return }
  order.confirmed = Confirmed {
    shipments: quote.shipments,
    shortages: quote.shortages,
    revision: order.revision(),
  }
}

// A mark can always be taken off, even if the device's clock has gone back.
pub fn can_toggle(shipment: Shipment, today: Int) -> Bool {
  shipment.is_shipped or shipment.day() <= today
}

fn mark(edit order: Order, position: Int, is_shipped: Bool, today: Int) {
  claim if is_coherent(old order) { is_coherent(order) }
  claim identical(order, Order { ..old order, confirmed: order.confirmed })
  claim (old order).is_locked() or identical(order, old order)

  // Only that mark changes, and it's only put on from the parcel's shipping day.
  claim if (old order).confirmed is some(was) and was.reopened is none {
    order.confirmed is some(now)
      and identical(now, Confirmed { ..was, shipments: now.shipments })
      and now.shipments.size == was.shipments.size
      and every at, shipment in was.shipments {
        is_set = at == position and (not is_shipped or shipment.parcel.departure.day <= today)
        identical(
          now.shipments[at],
          if is_set { Shipment { ..shipment, is_shipped } } else { shipment },
        )
      }
  }

  if not order.is_locked() { return }
  if edit order.confirmed is some(confirmed)
      and edit confirmed.shipments.get(position) is some(shipment) {
    if can_toggle(shipment, today) { shipment.is_shipped = is_shipped }
  }
}

fn revise(edit order: Order, today: Int) {
  claim if is_coherent(old order) { is_coherent(order) }
  claim identical(order, Order { ..old order, confirmed: order.confirmed })
  claim identical(marked(order), marked(old order))

  // It's dated today, but never before the date placed or a shipped parcel's day.
  claim if (old order).is_locked() {
    order.reopened() is some(it)
      and it.day >= today
      and it.day >= order.day()
      and (every gone in marked(order) { gone.day() <= it.day })
      and (it.day == today
        or it.day == order.day()
        or any gone in marked(order) { gone.day() == it.day })
  }

  if not order.is_locked() { return }
  latest = order.shipped_parcels().map(parcel => parcel.departure.day).max() else today
  day = max(max(today, order.day()), latest)
  proof if order.confirmed is some(confirmed) {
    marked_ones_fit(confirmed.shipments, order.basket, order.stock)
  }

  reopened = Reopened(order, Day(day))
  if edit order.confirmed is some(confirmed) { confirmed.reopened = reopened }
}

fn plan_from(edit order: Order, today: Int) {
  if edit order.confirmed is some(confirmed) and edit confirmed.reopened is some(reopened) {
    reopened.day = Day(max(reopened.day, today))
  }
}

fn discard(edit order: Order) {
  confirmed = copy order.confirmed else return
  reopened = confirmed.reopened else return
  order = reopened.restore(order)
  order.confirmed = Confirmed { ..confirmed, reopened: none }
}
