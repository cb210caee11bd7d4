import ./helpers { monday }

const today = days.nearest_date(monday)

test "a step is undone and redone in its own order, whichever is open" {
  var book = Book(example_order(:listening, 7, today))
  started = book.start(none, 9, today)
  changed = book.change(10, order => order.customer = "Ada") else panic("that's a change")
  book.open(7)
  book.undo(changed)
  expect book.open_number == 10 and book.current_order().customer == ""
  book.undo(started)
  expect book.orders.keys() == [7] and book.open_number == 7
  for step in [started, changed] { book.redo(step) }
  expect book.orders.values().map(order => order.customer) == ["Maya Okafor", "Ada"]
  expect json.try_decode<Book>(json.encode(book)) == book
}

test "changing nothing, or an order that has gone, isn't a step" {
  var book = Book(example_order(:listening, 7, today))
  before = copy book
  expect book.change(7, order => order.customer = "Maya Okafor") is none
  expect book.change(8, order => order.customer = "Ada") is none
  expect book == before
}

test "no change unlocks a confirmed order" {
  draft = example_order(:listening, 7, today)
  var book = Book(draft)
  expect book.advance(draft, :confirm, today) is not none
  expect book.change(7, order => order.confirmed = none) is none
  expect book.change(7, order => order.customer = "Ada") fails Refusal.locked
  expect book.current_order().is_locked()
}
