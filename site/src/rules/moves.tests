import ./basket { Basket }
import ./days
import ./examples { example_order }
import ./helpers { changed, january, moved, opening_example, parcel_totals, revised_on }
import ./travel { TravelTimes }

test "a revision is never dated before the order, or before a shipped parcel's day" {
  confirmed = moved(opening_example(), [:confirm], january(2))
  expect moved(confirmed, [:revise, :plan_from_today], january(2)).plan_day() == january(8)

  // The device's clock has gone back.
  marked = moved(confirmed, [:mark(2, true)], january(20))
  expect moved(marked, [:revise, :plan_from_today], january(9)).plan_day() == january(14)
}

test "a revision that has no parcels can be confirmed, and isn't called shipped" {
  emptied = changed(revised_on(january(8), []), it => it.basket = Basket {})
  order = moved(emptied, [:confirm], january(8))
  expect order.status() == :confirmed and current_quote(order).charge.total() == 0
}

test "the slowest parcels, sent on the calendar's last day, can be confirmed and revised" {
  var order = example_order(:listening, 1, days.nearest_date(99_999))
  order.travel = TravelTimes { columbus: 15, dallas: 15, reno: 15 }
  revision = moved(order, [:confirm, :revise], order.day()).revision() else panic("it's begun")
  expect revision.before.promise_of(:mug).arrivals.keys().map(day => days.full_date(day))
    == ["Thu, Jan 21, 2100"]
}

test "discarding a revision brings back all that was entered" {
  revised = revised_on(january(15), [1])
  confirmed = moved(revised, [:discard], january(15))
  altered = changed(revised, it => {
    it.basket.remove(:lamp)
    it.stock.deliveries.clear()
    it.travel.reno = 1
    (it.customer, it.address, it.terms.tax_rate, it.preference) = ("Ada", "1 Elm St", 0, :fewest)
  })

  expect moved(altered, [:plan_from_today, :discard], january(20)) == confirmed
  expect confirmed.status() == :confirmed
    and parcel_totals(confirmed) == [131.68, 24.58, 420.67, 62.90]
}

test "discarding a revision brings back the times that were confirmed, and not the usual ones" {
  retimed = changed(revised_on(january(8), []), it => it.travel.dallas = 9)
  confirmed = moved(retimed, [:confirm], january(8))
  altered = changed(moved(confirmed, [:revise], january(8)), it => it.travel.dallas = 1)
  expect moved(altered, [:discard], january(8)) == confirmed
}

test "a move that doesn't suit an order's status changes nothing" {
  draft = opening_example()
  revising = revised_on(january(8), [1])
  confirmed = moved(revising, [:discard], january(8))
  expect moved(draft, [:mark(0, true), :revise, :discard, :plan_from_today], january(9)) == draft
  expect moved(revising, [:mark(0, false), :mark(1, true), :revise], january(9)) == revising
  expect moved(
    confirmed,
    [:confirm, :discard, :plan_from_today, :mark(2, true), :mark(4, true)],
    january(13),
  ) == confirmed
}
