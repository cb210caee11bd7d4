import ./choices { plans_for }
import ./helpers { random_order }

// The first day, from `start` on, that's written like this.
fn read_day(text: Str, start: Int) -> Int {
  for day in start..start + 1_000 {
    full = days.full_date(day)["Mon, ".size..]
    if full == text or full.cut(',').0 == text { return day }
  }

  panic("it's a date within the next three years")
}

test "a plan's range of dates reads as its first and its last arrival" (seed: u32) {
  set_time_limit(120s)
  order = random_order(seed, max_deliveries: 6)
  for plan in plans_for(order.basket, order.stock, order.travel, order.day()) {
    if plan.parcels.is_empty() { continue }
    range = arrival_range(plan.parcels, order.day())
    (from, rest) = range.cut_text(" – ")
    to = rest else from

    // A reader takes a year that's written once to be that of both ends.
    expect from.has(',') == to.has(',')
    expect (read_day(from, order.day()), read_day(to, order.day())) == arrival_span(plan.parcels)
  }
}
