// What an agent can do to the orders. Each step is saved, and all but opening one can be undone.
import ./calendar
import ./desk
import ./history
import ./references
import ./saving
import ./rules/book { Book, Step }
import ./rules/days { EnteredDate }
import ./rules/examples { Example }
import ./rules/moves { Move }
import ./rules/order { Order, OrderNumber }
import ./rules/refusal { Refusal }
import ./views/refusals

// Changes the order that's showing, even if another tab has just opened another. A run of changes
// from the same `field` is one step of Undo. Returns whether anything changed.
pub fn change(make_change: pure fn(edit Order), field: Str? = none) -> ignorable Bool {
  number = desk.order.number
  take_step(book => book.change(number, make_change), field: field)
}

pub fn advance(move: Move) {
  shown = copy desk.order
  today = calendar.read_today()
  take_step(book => book.advance(shown, move, today))
}

pub fn set_date(date: EnteredDate) { change(order => order.date = date) }

pub fn plan_from_today() {
  if desk.order.status() == :draft {
    set_date(calendar.read_today())
  } else {
    advance(:plan_from_today)
  }
}

pub fn start_order(example: Example?) {
  today = calendar.read_today()

  // A tab that still has the page that kept a single order gives numbers of its own.
  given = references.read_highest()
  highest = max(given, saving.single_number else given)
  take_step(book => book.start(example, highest, today))
}

// Returns false if that order is open, or has already gone.
pub fn delete_order(number: OrderNumber) -> Bool { take_step(book => book.delete(number)) }

pub fn open_order(number: OrderNumber) {
  if number == desk.order.number { return }
  saving.change(book => book.open(number))
  history.end_typing()
}

pub fn undo() {
  begin_step()
  step = history.go_back() else return
  saving.change(book => book.undo(step))
  finish_step()
}

pub fn redo() {
  begin_step()
  step = history.go_forward() else return
  saving.change(book => book.redo(step))
  finish_step()
}

// Returns false if the step is turned down, or changes nothing.
fn take_step(
  make_step: pure fn(edit Book) -> Step? fails Refusal,
  field: Str? = none,
) -> ignorable Bool {
  begin_step()
  step = saving.change(make_step) catch refusal {
    refusals.turn_down(refusal.explained())
    return false
  }

  history.record(step else return false, field)
  finish_step()
  true
}

// A tab that was asleep may not have heard of another's work. Catching up first clears its history,
// so that Undo can't erase that work.
fn begin_step() { saving.catch_up() }

fn finish_step() {
  history.follow_own_change(saving.book.change_count)
  references.remember(desk.order.number)
}
