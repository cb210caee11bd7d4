// Keeps the book of orders in the browser, and the same in every tab.
//
// Each change is saved as it's made. If the browser refuses one, the book in this tab runs ahead of
// what's stored, and that backlog is tried again until it's saved. But if another tab changes an
// order first, its work stands, and this tab saves no more.
import storage
import ./calendar
import ./history
import ./references
import ./rules/book { Book, read_book }
import ./rules/examples { example_order }

const orders_key = "orders"

// A backlog waits to take the place of the text that was stored when saving last failed.
type Backlog = waiting(stored: Text?) | overtaken

var backlog: Backlog? = none
var opened_on = calendar.today

// The page once kept a single order here. It's only read now, to begin the book. The book has
// another key, so that a tab that still has that page can't write over it.
live single =
  storage.slot("order", example_order(:listening, references.highest_given + 1, @opened_on))

live saved = storage.slot(
  orders_key,
  Book(@single.value),
  from_text: read_book,
  area: :unsent,
  shows_notice: false,
  on.outside_change: history.follow_other_tab(@book.change_count),
)

pub live single_number = @single.found?.number
pub live is_opening_example = @saved.found is none and @single.found is none

pub live is_unreadable =
  @saved.is_unreadable or @saved.value.is_partial or (@is_opening_example and @single.is_unreadable)

pub live is_unsaved = @saved.has_failed or references.is_unsaved
pub live is_overtaken = @backlog is some(:overtaken)

pub live book: Book = @saved.value

// Takes in whatever another tab has saved, if this one hasn't heard of it.
pub fn catch_up() { @saved.read_again() }

// Every change to the book goes through here.
pub fn change<R: Owned, E>(make_change: pure fn(edit Book) -> R fails E) -> R fails E {
  outcome = @saved.change(make_change)
  follow_backlog()
  outcome
}

// Once a slot has failed to save, it no longer follows other tabs, and its `change` won't write
// over anything that they store, even if they only opened an order. So this decides whether it may.
fn follow_backlog() {
  if not @saved.has_failed {
    @backlog = none
    return
  }

  if @is_overtaken { return }
  stored = Storage.get(:unsent, orders_key)
  if @backlog is some(:waiting(earlier)) and earlier != stored {
    if has_other_work(stored, since: earlier) {
      @backlog = :overtaken
      return
    }

    overwrite_stored_book()
  }

  @backlog = if @saved.has_failed { :waiting(stored) } else { none }
}

// Text that can't be read may be a later page's work. A tab that has changed nothing may still
// have saved the order that a first visit opens with.
fn has_other_work(stored: Text?, since: Text?) -> Bool {
  now = read_book(stored else return false) else return true
  was = read_book(since else "") else return now.change_count > 0 or now.orders.size > 1
  now.change_count != was.change_count or now.orders != was.orders
}

// Unlike its `change`, a slot's `set` writes whatever has been stored meanwhile.
fn overwrite_stored_book() { @saved.set(copy @saved.value) }

// A slot writes its whole value at any change, so an empty one saves the backlog.
fn retry_book() {
  change(_ => {})
}

fn retry() {
  if @saved.has_failed and not @is_overtaken { retry_book() }
  if references.is_unsaved { references.remember(@book.open_number) }
}

// Whatever another tab stores or removes may make room, or overtake the backlog.
live other_tabs = storage.watch("", on.outside_change: retry())

// Nothing tells the page when a browser stops blocking storage.
task keep_retrying {
  run while @is_unsaved

  loop {
    await sleep(5s)
    retry()
  }
}
