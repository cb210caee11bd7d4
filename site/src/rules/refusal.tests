import ./helpers { changed, january, january_date, moved, revised_on }

// What's said of a change on January 15, when all but the lamp has shipped.
fn said(make_change: fn(edit Order)) -> Refusal? {
  before = revised_on(january(15), [1, 2, 3])
  objection(before, changed(before, make_change))
}

test "a line can grow, but can't go below its shipped units" {
  expect said(it => it.basket.set_quantity(:mug, 7)) is none
  expect said(it => it.basket.remove(:lamp)) is none
  expect said(it => it.basket.set_quantity(:mug, 5)) == Refusal.below_shipped(:mug, 6)
  expect said(it => it.basket.remove(:record)) == Refusal.below_shipped(:record, 3)
}

test "a shipped set can't be changed, renamed, split or added to" {
  refusal = Refusal.shipped_set(:a)
  expect said(it => it.basket.set_quantity(:speaker, each(1, 3))) == refusal
  expect said(it => it.basket.mark(:lamp, :a)) == refusal
  expect said(it => it.basket.mark(:turntable, :b)) == refusal
  expect said(it => it.basket.split(:a)) == refusal
}

test "only a line that has no shipped units can go into a set" {
  expect said(it => it.basket.mark(:lamp, :b)) is none
  expect said(it => it.basket.mark(:mug, :b)) == Refusal.shipped_into_set(:mug)
}

test "a shipped parcel keeps its stock on its day, wherever that comes from" {
  expect said(it => it.stock.shelves[(:mug, :reno)] = 2) is none
  expect said(it => it.stock.shelves[(:mug, :columbus)] = 3)
    == Refusal.stock_was_needed(:mug, :columbus, january(8), 4)
  refusal = Refusal.stock_was_needed(:speaker, :dallas, january(14), 2)
  expect said(it => it.stock.deliveries[0].due = january_date(15)) == refusal
  expect said(it => _ = it.stock.deliveries.remove(0)) == refusal
  expect said(it => {
    _ = it.stock.deliveries.remove(0)
    it.stock.shelves[(:speaker, :dallas)] = 2
  }) is none
}

test "two shipped parcels from one warehouse can't count on the same units" {
  more = changed(revised_on(january(11), [1, 2]), it => it.basket.set_quantity(:mug, 8))
  before = moved(more, [:confirm, :mark(2, true), :revise], january(11))
  expect objection(before, changed(before, it => it.stock.shelves[(:mug, :reno)] = 4)) is none
  expect objection(before, changed(before, it => it.stock.shelves[(:mug, :reno)] = 3))
    == Refusal.stock_was_needed(:mug, :reno, january(11), 4)
}

test "a change can't move the date placed" {
  expect said(it => it.date = january_date(15)) == Refusal.date_placed
}
