// What the screens read: the orders that are on the agent's desk, and all that follows from the
// open one.
import ./calendar
import ./saving
import ./rules/bill { refund_due }
import ./rules/letter { letter_for }
import ./rules/order_quote { chosen_among, locked_quote, unshipped_part, whole_quote }

pub live orders = saving.book.orders
pub live order = saving.book.current_order()
pub live is_locked = @order.is_locked()
pub live basket = @order.basket
pub live stock = @order.stock
pub live order_day = @order.day()
pub live shipped = @order.shipped_parcels()

// This is apart from the rest, so that typing a name doesn't start the search again.
pub live unshipped = unshipped_part(@order)

pub live stale_day: Int? = if not @is_locked and @unshipped.day < calendar.today.day_number() {
  @unshipped.day
} else {
  none
}

// A locked order has its parcels, so nothing reads these two for it.
pub live plans = @unshipped.plans()
pub live chosen = chosen_among(@order, @plans)
pub live quote = locked_quote(@order) else whole_quote(@order, @plans[@chosen])
pub live refund = refund_due(@quote.charge, @order.terms)
pub live letter = letter_for(@order, @quote)
