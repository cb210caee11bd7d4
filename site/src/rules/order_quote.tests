import ./catalog { Usd }
import ./days
import ./examples { example_order }
import ./helpers { changed, january, moved, opening_example, revised_on }

fn charges(order: Order) -> List<Usd> {
  current_quote(order).shipments.map(it => it.charge.total())
}

fn arrivals(order: Order) -> List<Int> {
  current_quote(order).shipments.map(it => it.parcel.departure.arrives() - january(0))
}

test "more of a line comes from the stock that the shipped parcels left, from the revision's date" {
  order = changed(revised_on(january(11), [1, 2]), it => it.basket.set_quantity(:mug, 8))
  expect arrivals(order) == [12, 15, 18, 19, 25]
  expect charges(order) == [131.68, 24.58, 24.55, 420.26, 62.84]
  expect current_quote(order).charge.total() == 663.91
}

test "a shipped parcel comes first in a tie, and keeps its place once that's confirmed" {
  // A mug that leaves Columbus on the 13th arrives with the two that left Reno on the 8th.
  order = changed(revised_on(january(13), [1, 2]), it => {
    it.basket.set_quantity(:mug, 7)
    it.stock.shelves[(:mug, :columbus)] = 5
  })

  expect arrivals(order)[1..3] == [15, 15]
  expect current_quote(order).shipments[1..3].map(it => it.is_shipped) == [true, false]
  swapped = moved(order, [:confirm, :mark(1, false), :mark(2, true)], january(13))
  expect charges(swapped) == charges(order)
  expect current_quote(moved(swapped, [:revise], january(13))).shipments[1].charge.total()
    == charges(order)[2]
}

test "a shipped parcel keeps its dates when its warehouse's time changes, and may be overtaken" {
  order = changed(revised_on(january(11), [1, 2]), it => {
    it.basket.set_quantity(:mug, 8)
    (it.travel.columbus, it.travel.reno) = (15, 2)
  })

  // Two more mugs leave Reno on the 11th, and come before the two that left on the 8th.
  expect arrivals(order) == [12, 13, 15, 19, 28]
  expect current_quote(order).shipments.map(it => it.is_shipped)
    == [true, false, true, false, false]
  unmarked = moved(order, [:confirm, :mark(0, false), :mark(2, false)], january(11))
  expect arrivals(unmarked) == arrivals(order)
  expect arrivals(moved(unmarked, [:revise], january(11))) == [13, 19, 28]
}

test "discarding a revision brings back the times that were confirmed, and not the usual ones" {
  retimed = changed(revised_on(january(8), []), it => it.travel.dallas = 9)
  confirmed = moved(retimed, [:confirm], january(8))
  altered = changed(moved(confirmed, [:revise], january(8)), it => it.travel.dallas = 1)
  expect moved(altered, [:discard], january(8)) == confirmed
}

test "the slowest parcels, sent on the calendar's last day, can be confirmed and revised" {
  var order = example_order(:listening, 1, days.nearest_date(99_999))
  order.travel = TravelTimes { columbus: 15, dallas: 15, reno: 15 }
  revision = moved(order, [:confirm, :revise], order.day()).revision() else panic("it's begun")
  expect revision.before.promise_of(:mug).arrivals.keys().map(day => days.full_date(day))
    == ["Thu, Jan 21, 2100"]
}

test "a limit on parcels counts those that have shipped" {
  for (limit, count) in [(4, 4), (3, 3), (2, 3)] {
    order = changed(revised_on(january(12), [1, 2]), it => it.preference = :at_most(limit))
    expect charges(order).size == count
  }
}

test "a revision is never dated before the order, or before a shipped parcel's day" {
  confirmed = moved(opening_example(), [:confirm], january(2))
  expect moved(confirmed, [:revise, :plan_from_today], january(2)).plan_day() == january(8)

  // The device's clock has gone back.
  marked = moved(confirmed, [:mark(2, true)], january(20))
  expect moved(marked, [:revise, :plan_from_today], january(9)).plan_day() == january(14)
}

test "a revision that has no parcels can be confirmed, and isn't called shipped" {
  emptied = changed(revised_on(january(8), []), it => it.basket = Basket {})
  order = moved(emptied, [:confirm], january(8))
  expect order.status() == :confirmed and current_quote(order).charge.total() == 0
}

test "discarding a revision brings back all that was entered" {
  revised = revised_on(january(15), [1])
  confirmed = moved(revised, [:discard], january(15))
  altered = changed(revised, it => {
    it.basket.remove(:lamp)
    it.stock.deliveries.clear()
    it.travel.reno = 1
    (it.customer, it.address, it.terms.tax_rate, it.preference) = ("Ada", "1 Elm St", 0, :fewest)
  })

  expect moved(altered, [:plan_from_today, :discard], january(20)) == confirmed
  expect confirmed.status() == :confirmed and charges(confirmed) == [131.68, 24.58, 420.67, 62.90]
}

test "a move that doesn't suit an order's status changes nothing" {
  draft = opening_example()
  revising = revised_on(january(8), [1])
  confirmed = moved(revising, [:discard], january(8))
  expect moved(draft, [:mark(0, true), :revise, :discard, :plan_from_today], january(9)) == draft
  expect moved(revising, [:mark(0, false), :mark(1, true), :revise], january(9)) == revising
  expect moved(
    confirmed,
    [:confirm, :discard, :plan_from_today, :mark(2, true), :mark(4, true)],
    january(13),
  ) == confirmed
}
