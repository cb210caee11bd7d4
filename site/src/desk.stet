// The orders that are on the agent's desk, and all that follows from the open one.
import storage
import extra/undo
import ./calendar { read_today }
import ./references
import ./rules/bill { refund_due }
import ./rules/book { Book, Step, read_book }
import ./rules/days { EnteredDate }
import ./rules/examples { Example, example_order }
import ./rules/letter { letter_for }
import ./rules/moves { Move }
import ./rules/order { Order, OrderNumber }
import ./rules/revision { chosen_among, unshipped_part, whole_quote }
import ./rules/shipment { parcels_of }
import ./views/refusals

const orders_key = "orders"

// Changes that couldn't be saved. They wait to take the place of the text that was stored then,
// unless another tab changes an order first.
type Backlog = waiting(stored: Text?) | overtaken

var backlog: Backlog? = none

var opened_on = calendar.today

// The step that Undo would take back. The history has those before and after it.
var last_step: Step? = none
var history = undo.History<Step?>.new(max_steps: 200)

// The book's revision after this tab last changed it.
var own_revision = 0

// The field that made the latest change, if more typing there should join that step of Undo.
var last_field: Text? = none

// The page once kept a single order here. It's only read now, to begin the book. The book has
// another key, so that a tab that still has that page can't write over it.
live single =
  storage.slot("order", example_order(:listening, references.highest_given + 1, @opened_on))

live saved = storage.slot(
  orders_key,
  Book(@single.value),
  from_text: read_book,
  area: :unsent,
  shows_notice: false,
  on.outside_change: follow_other_tab(),
)

// Whatever another tab stores or removes may make room, or overtake what's unsaved here.
live other_tabs = storage.watch("", on.outside_change: save_again())

pub live orders = @saved.value.orders
pub live order = @saved.value.open_order()
pub live is_locked = @order.is_locked()
pub live is_opening_example = @saved.found is none and @single.found is none

pub live is_unreadable =
  @saved.is_unreadable or @saved.value.is_partial or (@is_opening_example and @single.is_unreadable)

pub live is_unsaved = @saved.has_failed or references.is_unsaved
pub live is_overtaken = @backlog is some(:overtaken)

pub live basket = @order.basket
pub live stock = @order.stock
pub live order_day = @order.day()
pub live shipped = parcels_of(@order.shipped())

// This is apart from the rest, so that typing a name doesn't start the search again.
pub live unshipped = unshipped_part(@order)

pub live stale_day: Int? = if not @is_locked and @unshipped.day < calendar.today.day_number() {
  @unshipped.day
} else {
  none
}

// A locked order has its parcels, so nothing reads these two for it.
pub live plans = @unshipped.plans()
pub live chosen = chosen_among(@order, @plans)
pub live quote = @order.locked_quote() else whole_quote(@order, @plans[@chosen])
pub live refund = refund_due(@quote.order, @order.terms)
pub live letter = letter_for(@order, @quote)

pub live can_undo = @history.can_undo()
pub live can_redo = @history.can_redo()

// Changes the order that's showing, even if another tab has just opened another, and saves it. A
// run of changes from the same `field` is one step of Undo. Returns whether anything changed.
pub fn change(make_change: pure fn(edit Order), field: Str? = none) -> ignorable Bool {
  number = @order.number
  @saved.read_again()
  outcome = save(it => it.change(number, make_change)) catch refusal {
    refusals.turn_down(refusal.explained())
    return false
  }

  step = outcome else return false
  is_same_run = field is not none and field == @last_field
  match (@last_step, step) {
    (some(:changed(before, _)), :changed(_, after)) if is_same_run =>
      @last_step = :changed(before, after)
    else => record(step)
  }

  note_change()
  @last_field = field.map(name => Text(name))
  true
}

pub fn advance(move: Move) {
  shown = copy @order
  date = read_today()
  @saved.read_again()
  outcome = save(it => it.advance(shown, move, date)) catch refusal {
    refusals.turn_down(refusal.explained())
    return
  }

  record(outcome else return)
  note_change()
}

// Whatever is typed next, even in the same field, is a new step of Undo.
pub fn end_typing() { @last_field = none }

pub fn set_date(date: EnteredDate) { change(it => it.date = date) }

pub fn plan_from_today() {
  if @order.status() == :draft { set_date(read_today()) } else { advance(:plan_from_today) }
}

pub fn start_order(example: Example?) {
  @saved.read_again()
  date = read_today()
  last = references.read_highest()
  highest = max(last, @single.found?.number else last)
  record(save(it => it.start(example, highest, date)))
  note_change()
}

pub fn open_order(number: OrderNumber) {
  if number == @order.number { return }
  save(it => it.open(number))
  end_typing()
}

// Returns false if that order is open, or has already gone.
pub fn delete_order(number: OrderNumber) -> Bool {
  @saved.read_again()
  record(save(it => it.delete(number)) else return false)
  note_change()
  true
}

pub fn undo_change() {
  @saved.read_again()
  step = copy @last_step else return
  @history.undo(edit @last_step)
  save(it => it.undo(step))
  note_change()
}

pub fn redo_change() {
  @saved.read_again()
  if not @history.redo(edit @last_step) { return }
  step = @last_step else panic("only a step can be redone")
  save(it => it.redo(step))
  note_change()
}

fn record(step: Step) {
  @history.record(@last_step)
  @last_step = step
}

fn note_change() {
  @own_revision = @saved.value.revision
  end_typing()
  references.remember(@order.number)
}

// Every change to the book goes through here.
fn save<R: Owned, E>(make_change: pure fn(edit Book) -> R fails E) -> R fails E {
  outcome = @saved.change(make_change)
  follow_backlog()
  outcome
}

// Once a slot has failed to save, it no longer follows other tabs, and `change` won't write over
// anything that they store. So this decides whether it may.
fn follow_backlog() {
  if not @saved.has_failed {
    @backlog = none
    return
  }

  if @is_overtaken { return }
  stored = Storage.get(:unsent, orders_key)
  if @backlog is some(:waiting(earlier)) and earlier != stored {
    if has_other_work(stored, since: earlier) {
      @backlog = :overtaken
      return
    }

    @saved.set(copy @saved.value)
  }

  @backlog = if @saved.has_failed { :waiting(stored) } else { none }
}

// Text that can't be read may be a later page's work. A tab that has changed nothing may still
// have saved the order that a first visit opens with.
fn has_other_work(stored: Text?, since: Text?) -> Bool {
  now = read_book(stored else return false) else return true
  was = read_book(since else "") else return now.revision > 0 or now.orders.size > 1
  now.revision != was.revision or now.orders != was.orders
}

fn save_again() {
  if @saved.has_failed and not @is_overtaken {
    save(_ => {})
  }

  if references.is_unsaved { references.remember(@order.number) }
}

// Nothing tells the page when a browser stops blocking storage.
task keep_trying {
  run while @is_unsaved

  loop {
    await sleep(5s)
    save_again()
  }
}

// After another tab has changed an order, Undo here could erase that work. A tab that was asleep
// may not have heard of it, so each step begins by reading the book again.
fn follow_other_tab() {
  end_typing()
  if @saved.value.revision == @own_revision { return }
  @history.clear()
  @last_step = none
}
