// Every order that the agent has, and which of them is open.
import json { Json }
import ./coherence { is_coherent, marked }
import ./days { EnteredDate }
import ./examples { Example, example_order }
import ./moves { Move, make_move }
import ./order { Order, OrderNumber }
import ./refusal { Refusal, objection }

pub type Book {
  pub readonly orders: Map<OrderNumber, Order>,
  pub readonly open_number: OrderNumber,

  // Counts the changes to the orders. Opening one isn't a change.
  pub readonly change_count: Int = 0,

  // Whether some of the orders that were saved couldn't be read.
  pub readonly is_partial: Bool = false,
}
  // No two orders have the same number.
  claim every number, order in @orders { order.number == number }
  claim @orders.has(@open_number)

pub Book is Json {
  skip is_partial

  // It has always been saved under this name, though it has nothing to do with revising an order.
  change_count as "revision"
}

// Something that was done to one order, with all that it takes to undo it or do it again.
pub type Step =
  | changed(before: Order, after: Order)
  | started(order: Order, was_open: OrderNumber)
  | deleted(order: Order, was_open: OrderNumber)

pub fn Book.new(take first: Order) -> Book {
  claim result.orders.size == 1 and identical(result.current_order(), first)

  var orders = Map<OrderNumber, Order>()
  orders[first.number] = first
  Book { orders, open_number: first.number }
}

data DamagedBook is Json { orders: List<(Int, json.RawJson)>, open_number: OrderNumber }

// An order that can't be read doesn't take the others with it.
pub fn read_book(text: Str) -> Book? {
  if json.try_decode<Book>(text) is some(whole) { return whole }
  damaged = try json.try_decode<DamagedBook>(text)
  readable = damaged.orders.filter_map(((_, saved)) => json.try_decode<Order>(saved.text()))
  var book = Book(try readable.first())
  for order in readable { book.put(order) }
  book.open(damaged.open_number)
  book.is_partial = book.orders.size < damaged.orders.size
  book
}

pub fn Book.current_order(self) -> read Order {
  @orders.get(@open_number) else panic("the open order is in the book")
}

pub fn Book.highest(self) -> OrderNumber {
  claim @orders.has(result) and every number, _ in @orders { number <= result }

  @orders.keys().max() else panic("the open order is in the book")
}

pub fn Book.open(edit self, number: OrderNumber) {
  claim identical(@orders, old @orders)
  claim @open_number == if @orders.has(number) { number } else { old @open_number }

  if @orders.has(number) { @open_number = number }
}

// `given` is the highest number that has been given, whose order may no longer be here.
pub fn Book.start(edit self, example: Example?, given: OrderNumber, today: EnteredDate) -> Step {
  claim @open_number == max(given, old @highest()) + 1 and not (old @orders).has(@open_number)
  claim agree_but_for(self, old self, @open_number)
  claim result is :started(added, last)
    and added.number == @open_number
    and last == old @open_number

  number = OrderNumber(max(given, @highest()) + 1)
  was_open = @open_number
  order = if example is some(chosen) {
    example_order(chosen, number, today)
  } else {
    @current_order().next(number, today)
  }

  @put(order)
  :started(order, was_open)
}

// Returns none if that order isn't here, or if it comes out as it was. It fails with a Refusal
// if the change is turned down.
pub fn Book.change(edit self, number: OrderNumber, make_change: pure fn(edit Order)) -> Step? {
  claim agree_but_for(self, old self, number) and @orders.has(number) == old @orders.has(number)
  claim if fails { identical(self, old self) }

  // A confirmed order is locked, and a revision keeps its date placed and all that has shipped.
  claim if (old @orders).get(number) is some(was) and @orders.get(number) is some(now) {
    identical(now.confirmed, was.confirmed)
      and identical(marked(now), marked(was))
      and (not was.is_locked() or identical(now, was))
      and (was.confirmed is none or now.date == was.date)
      and (not is_coherent(was) or is_coherent(now))
  }

  before = copy try @orders.get(number)
  var after = copy before
  make_change(edit after)
  if after.number != number { panic("an order keeps its number") }

  // Only a move changes what has been confirmed.
  after.confirmed = copy before.confirmed
  if after == before { return none }
  if objection(before, after) is some(refusal) { fail refusal }
  @put(after)
  :changed(before, after)
}

// Makes a move on the order that the agent is looking at, and not on one that has taken its place.
pub fn Book.advance(edit self, shown: Order, move: Move, today: EnteredDate) -> Step? {
  claim agree_but_for(self, old self, shown.number)
  claim @orders.has(shown.number) == old @orders.has(shown.number)
  claim if (old @orders).get(shown.number) is some(was) and @orders.get(shown.number) is some(now) {
    not is_coherent(was) or is_coherent(now)
  }

  before = copy try @orders.get(shown.number)
  if before != shown { fail Refusal.changed_elsewhere }
  var after = copy before
  make_move(edit after, move, today.day_number())
  if after == before { return none }
  @put(after)
  :changed(before, after)
}

// Any order but the open one can be deleted.
pub fn Book.delete(edit self, number: OrderNumber) -> Step? {
  claim (result is not none) == (old @orders.has(number) and number != old @open_number)
  claim is_removed(self, old self, number, old @open_number)
  claim if result is some(step) {
    step is :deleted(kept, _) and identical(some(kept), (old @orders).get(number))
  }

  if number == @open_number { return none }
  order = copy try @orders.get(number)
  was_open = @open_number
  @remove(number, was_open)
  :deleted(order, was_open)
}

pub fn Book.undo(edit self, step: Step) {
  claim match step {
    :changed(order, _) | :deleted(order, _) => is_put(self, old self, order)
    :started(order, was_open) => is_removed(self, old self, order.number, was_open)
  }

  match step {
    :changed(order, _) | :deleted(order, _) => @put(order)
    :started(order, was_open) => @remove(order.number, was_open)
  }
}

pub fn Book.redo(edit self, step: Step) {
  claim match step {
    :changed(_, order) | :started(order, _) => is_put(self, old self, order)
    :deleted(order, was_open) => is_removed(self, old self, order.number, was_open)
  }

  match step {
    :changed(_, order) | :started(order, _) => @put(order)
    :deleted(order, was_open) => @remove(order.number, was_open)
  }
}

fn Book.put(edit self, order: Order) {
  claim is_put(self, old self, order)

  @orders[order.number] = order
  @open_number = order.number
  @change_count += 1
}

fn Book.remove(edit self, number: OrderNumber, to_open: OrderNumber) {
  claim is_removed(self, old self, number, to_open)

  if number == to_open or not @orders.has(to_open) { return }
  _ = @orders.swap_remove(number)
  @open_number = to_open
  @change_count += 1
}

// What's done to one order leaves the others alone.
spec fn agree_but_for(a: Book, b: Book, number: OrderNumber) -> Bool {
  every other: OrderNumber {
    other == number or identical(a.orders.get(other), b.orders.get(other))
  }
}

spec fn is_put(now: Book, was: Book, order: Order) -> Bool {
  now.open_number == order.number
    and identical(now.orders.get(order.number), some(order))
    and agree_but_for(now, was, order.number)
}

// An order only goes if there's another to have open.
spec fn is_removed(now: Book, was: Book, number: OrderNumber, to_open: OrderNumber) -> Bool {
  if number == to_open or not was.orders.has(to_open) { return identical(now, was) }
  now.open_number == to_open and not now.orders.has(number) and agree_but_for(now, was, number)
}
