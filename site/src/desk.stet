// The order that's on the agent's desk, and all that follows from it.
import locale
import storage
import ./rules/choices { plans_for }
import ./rules/days { EnteredDate }
import ./rules/examples { example_order }
import ./rules/quote { quote_for }

const first_number = 10_482

var opened_on = local_today()

live saved = storage.slot("order", example_order(:listening, first_number, @opened_on))

pub live order = @saved.value

// These three are apart from the rest, so that typing a name doesn't start the search again.
pub live basket = @order.basket
pub live stock = @order.stock
pub live order_day = @order.day()

pub live plans = plans_for(@basket, @stock, @order_day)
pub live chosen = @order.preference.pick(@plans)
pub live quote = quote_for(@plans[@chosen], @order.terms)

// A device whose clock is far out gets the nearest date that an order can have.
fn local_today() -> EnteredDate {
  days.nearest_date(locale.local_date(Clock.now())?.day_number() else 0)
}
