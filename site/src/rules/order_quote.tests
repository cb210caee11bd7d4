import ./helpers { changed, january, moved, parcel_totals, revised_on }

fn arrivals(order: Order) -> List<Int> {
  current_quote(order).shipments.map(it => it.parcel.departure.arrives() - january(0))
}

test "more of a line comes from the stock that the shipped parcels left, from the revision's date" {
  order = changed(revised_on(january(11), [1, 2]), it => it.basket.set_quantity(:mug, 8))
  expect arrivals(order) == [12, 15, 18, 19, 25]
  expect parcel_totals(order) == [131.68, 24.58, 24.55, 420.26, 62.84]
  expect current_quote(order).charge.total() == 663.91
}

test "a shipped parcel comes first in a tie, and keeps its place once that's confirmed" {
  // A mug that leaves Columbus on the 13th arrives with the two that left Reno on the 8th.
  order = changed(revised_on(january(13), [1, 2]), it => {
    it.basket.set_quantity(:mug, 7)
    it.stock.shelves[(:mug, :columbus)] = 5
  })

  expect arrivals(order)[1..3] == [15, 15]
  expect current_quote(order).shipments[1..3].map(it => it.is_shipped) == [true, false]
  swapped = moved(order, [:confirm, :mark(1, false), :mark(2, true)], january(13))
  expect parcel_totals(swapped) == parcel_totals(order)
  expect current_quote(moved(swapped, [:revise], january(13))).shipments[1].charge.total()
    == parcel_totals(order)[2]
}

test "a shipped parcel keeps its dates when its warehouse's time changes, and may be overtaken" {
  order = changed(revised_on(january(11), [1, 2]), it => {
    it.basket.set_quantity(:mug, 8)
    (it.travel.columbus, it.travel.reno) = (15, 2)
  })

  // Two more mugs leave Reno on the 11th, and come before the two that left on the 8th.
  expect arrivals(order) == [12, 13, 15, 19, 28]
  expect current_quote(order).shipments.map(it => it.is_shipped)
    == [true, false, true, false, false]
  unmarked = moved(order, [:confirm, :mark(0, false), :mark(2, false)], january(11))
  expect arrivals(unmarked) == arrivals(order)
  expect arrivals(moved(unmarked, [:revise], january(11))) == [13, 19, 28]
}

test "a limit on parcels counts those that have shipped" {
  for (limit, count) in [(4, 4), (3, 3), (2, 3)] {
    order = changed(revised_on(january(12), [1, 2]), it => it.preference = :at_most(limit))
    expect parcel_totals(order).size == count
  }
}
