// The order that's on the agent's desk, and all that follows from it.
import locale
import storage
import extra/undo
import ./rules/choices { plans_for }
import ./rules/days { EnteredDate }
import ./rules/examples { Example, example_order }
import ./rules/letter { letter_for }
import ./rules/order { Order, OrderNumber }
import ./rules/quote { quote_for }

pub var today = local_today()
var opened_on = @today

var history = undo.History<Order>.new(max_steps: 200)

// The field that made the latest change, if more typing there should join that step of Undo.
var last_field: Text? = none

// The highest number that this browser has given, which starts just before the opening example's.
// It's saved by itself, so that it outlasts whatever becomes of the orders.
live given = storage.slot("highest number", OrderNumber(10_481), area: :unsent)

live saved = storage.slot(
  "order",
  example_order(:listening, @given.value + 1, @opened_on),
  on.outside_change: forget_history(),
)

pub live order = @saved.value
pub live is_unreadable = @saved.is_unreadable

// These three are apart from the rest, so that typing a name doesn't start the search again.
pub live basket = @order.basket
pub live stock = @order.stock
pub live order_day = @order.day()

pub live plans = plans_for(@basket, @stock, @order_day)
pub live chosen = @order.preference.pick(@plans)
pub live quote = quote_for(@plans[@chosen], @order.terms)
pub live letter = letter_for(@order, @quote)

pub live can_undo = @history.can_undo()
pub live can_redo = @history.can_redo()

// Changes the order and saves it. A run of changes from the same `field` is one step of Undo.
pub fn change(make_change: pure fn(edit Order), field: Str? = none) {
  before = @saved.change(it => {
    was = copy it
    make_change(edit it)
    was
  })

  note_given(@order.number)
  if before == @order { return }
  if field is none or field != @last_field { @history.record(before) }
  @last_field = field.map(name => Text(name))
}

fn note_given(number: OrderNumber) {
  if number > @given.value { @given.change(it => it = max(it, number)) }
}

// Whatever is typed next, even in the same field, is a new step of Undo.
pub fn end_typing() { @last_field = none }

pub fn set_date(date: EnteredDate) { change(it => it.date = date) }

pub fn start_order(example: Example?) {
  @given.read_again()
  (date, highest) = (@today, @given.value)
  change(it => {
    number = max(highest, it.number) + 1
    it = if example is some(chosen) {
      example_order(chosen, number, date)
    } else {
      it.next(number, date)
    }
  })
}

pub fn undo_change() {
  var restored = copy @order
  if @history.undo(edit restored) { restore(restored) }
}

pub fn redo_change() {
  var restored = copy @order
  if @history.redo(edit restored) { restore(restored) }
}

fn restore(restored: Order) {
  @saved.set(restored)
  end_typing()
}

// After another tab has changed the order, Undo here would erase that work.
fn forget_history() {
  @history.clear()
  end_typing()
}

task follow_calendar {
  loop {
    await sleep(1m)
    @today = local_today()
  }
}

// A device whose clock is far out gets the nearest date that an order can have.
fn local_today() -> EnteredDate {
  days.nearest_date(locale.local_date(Clock.now())?.day_number() else 0)
}
