// How an order goes from one status to another. Nothing else changes what has been confirmed.
import ./days { Day }
import ./order { Confirmed, Order, Reopened }
import ./quote { Quote }
import ./revision { current_quote }
import ./shipment { Shipment }

pub type Move = confirm | mark(position: Int, is_shipped: Bool) | revise | plan_from_today | discard

// A move that doesn't apply to the order changes nothing.
pub fn make_move(edit order: Order, move: Move, today: Int) {
  match move {
    :confirm => confirm(edit order)
    :mark(position, is_shipped) => mark(edit order, position, is_shipped, today)
    :revise => revise(edit order, today)
    :plan_from_today => plan_from(edit order, today)
    :discard => discard(edit order)
  }
}

pub fn can_confirm(order: Order, quote: Quote) -> Bool {
  order.status() == :revising or (order.status() == :draft and not quote.shipments.is_empty())
}

fn confirm(edit order: Order) {
  quote = current_quote(order)
  if not can_confirm(order, quote) { return }
  order.confirmed = Confirmed {
    shipments: quote.shipments,
    shortages: quote.shortages,
    revision: order.revision(),
  }
}

// A mark can always be taken off, even if the device's clock has gone back.
pub fn can_toggle(shipment: Shipment, today: Int) -> Bool {
  shipment.is_shipped or shipment.day() <= today
}

fn mark(edit order: Order, position: Int, is_shipped: Bool, today: Int) {
  if not order.is_locked() { return }
  if edit order.confirmed is some(confirmed)
      and edit confirmed.shipments.get(position) is some(shipment) {
    if can_toggle(shipment, today) { shipment.is_shipped = is_shipped }
  }
}

fn revise(edit order: Order, today: Int) {
  if not order.is_locked() { return }
  var day = max(today, order.day())
  for shipment in order.shipped() { day = max(day, shipment.day()) }

  reopened = Reopened {
    day: Day(day),
    customer: order.customer,
    address: order.address,
    basket: order.basket,
    stock: order.stock,
    terms: order.terms,
    preference: order.preference,
  }

  if edit order.confirmed is some(confirmed) { confirmed.reopened = reopened }
}

fn plan_from(edit order: Order, today: Int) {
  if edit order.confirmed is some(confirmed) and edit confirmed.reopened is some(reopened) {
    reopened.day = Day(max(reopened.day, today))
  }
}

fn discard(edit order: Order) {
  confirmed = copy order.confirmed else return
  was = confirmed.reopened else return

  order = Order {
    ..order,
    customer: was.customer,
    address: was.address,
    basket: was.basket,
    stock: was.stock,
    terms: was.terms,
    preference: was.preference,
    confirmed: Confirmed { ..confirmed, reopened: none },
  }
}
