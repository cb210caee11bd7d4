// How an order goes from one status to another. Nothing else changes what has been confirmed.
import ./choices { plans_for }
import ./order { Confirmed, Order }
import ./quote { Quote, quote_for }

pub type Move = confirm

// A move that doesn't apply to the order changes nothing.
pub fn make_move(edit order: Order, move: Move) {
  match move {
    :confirm => confirm(edit order)
  }
}

pub fn can_confirm(order: Order, quote: Quote) -> Bool {
  order.status() == :draft and not quote.shipments.is_empty()
}

fn confirm(edit order: Order) {
  plans = plans_for(order.basket, order.stock, order.day())
  quote = quote_for(plans[order.preference.pick(plans)], order.terms)
  if not can_confirm(order, quote) { return }
  order.confirmed = Confirmed { shipments: quote.shipments, shortages: quote.shortages }
}
