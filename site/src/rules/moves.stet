// How an order goes from one status to another. Nothing else changes what has been confirmed.
import ./choices { plans_for }
import ./order { Confirmed, Order }
import ./quote { Quote, quote_for }
import ./shipment { Shipment }

pub type Move = confirm | mark(position: Int, is_shipped: Bool)

// A move that doesn't apply to the order changes nothing.
pub fn make_move(edit order: Order, move: Move, today: Int) {
  match move {
    :confirm => confirm(edit order)
    :mark(position, is_shipped) => mark(edit order, position, is_shipped, today)
  }
}

pub fn can_confirm(order: Order, quote: Quote) -> Bool {
  order.status() == :draft and not quote.shipments.is_empty()
}

fn confirm(edit order: Order) {
  plans = plans_for(order.basket, order.stock, order.day())
  quote = quote_for(plans[order.preference.pick(plans)], order.terms)
  if not can_confirm(order, quote) { return }
  order.confirmed = Confirmed { shipments: quote.shipments, shortages: quote.shortages }
}

// A mark can always be taken off, even if the device's clock has gone back.
pub fn can_toggle(shipment: Shipment, today: Int) -> Bool {
  shipment.is_shipped or shipment.day() <= today
}

fn mark(edit order: Order, position: Int, is_shipped: Bool, today: Int) {
  if not order.is_locked() { return }
  if edit order.confirmed is some(confirmed)
      and edit confirmed.shipments.get(position) is some(shipment) {
    if can_toggle(shipment, today) { shipment.is_shipped = is_shipped }
  }
}
