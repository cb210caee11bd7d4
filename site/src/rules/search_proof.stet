// Why every route that the search returns is in order of arrival, and delivers all that it can.
//
// Each route passes through the latest parcels that it's filed under. One combination of those, the
// fullest, always covers as much as all the candidates so far. So in the end it covers all that can
// be sent, and any other that delivers as many units must do so too.
part of search

spec fn stops(trail: Trail) -> [Departure] {
  match trail {
    :start => []
    :step(before, departure) => stops(before) + [departure]
  }
}

// No delivery of anything in the basket comes to that warehouse after this departure.
spec fn follows_all(departure: Departure, deliveries: [stock.Delivery], basket: Basket) -> Bool {
  every delivery in deliveries {
    delivery.warehouse != departure.warehouse
      or not basket.lines.has(delivery.product)
      or delivery.due.day_number() <= departure.day
  }
}

// A candidate's counts are the stock's, on its day.
spec fn knows_stock(candidate: Candidate, stock: Stock) -> Bool {
  from = candidate.departure
  every product: Product {
    candidate.received[Int(product)] == arrived(stock, product, from.warehouse, from.day)
  }
}

// The units that a candidate could carry if it were its warehouse's only parcel.
spec fn offered(candidate: Candidate, basket: Basket, product: Product) -> Int {
  claim result >= 0

  set = basket.set_of(product) else return candidate.received[Int(product)]
  if has_whole_set(candidate, basket, set) { basket.ordered(product) } else { 0 }
}

// The candidates make a timetable, in which a warehouse never offers less than it did before, and
// always takes as long.
spec fn are_in_order(candidates: [Candidate], basket: Basket, order_day: Int) -> Bool {
  every at, candidate in candidates {
    candidate.departure.day >= order_day
      and not days.is_weekend(candidate.departure.day)
      and every earlier in 0..at { comes_before(candidates[earlier], candidate, basket) }
  }
}

spec fn comes_before(first: Candidate, second: Candidate, basket: Basket) -> Bool {
  arrival(first.departure) <= arrival(second.departure)
    and (first.departure.warehouse != second.departure.warehouse
      or (first.departure.travel_days() == second.departure.travel_days()
        and every product: Product {
          offered(first, basket, product) <= offered(second, basket, product)
        }))
}

// Each warehouse's latest parcel is its own, and is among the first `done` candidates.
spec fn is_latest(latest: [Int?], candidates: [Candidate], done: Int) -> Bool {
  latest.size == Warehouse.all.size and every slot, position in latest {
    if position is some(at) {
      0 <= at < done and at < candidates.size and Int(candidates[at].departure.warehouse) == slot
    }
  }
}

spec fn offered_at(
  position: Int?,
  basket: Basket,
  candidates: [Candidate],
  product: Product,
) -> Int {
  claim result >= 0

  if position is some(at) and 0 <= at < candidates.size {
    offered(candidates[at], basket, product)
  } else {
    0
  }
}

// The units of a line that have been sent, once these are the latest parcels.
spec fn covered(latest: [Int?], basket: Basket, candidates: [Candidate], product: Product) -> Int {
  min(
    basket.ordered(product),
    latest.sum(position => offered_at(position, basket, candidates, product)),
  )
}

spec fn covered_in_all(latest: [Int?], basket: Basket, candidates: [Candidate]) -> Int {
  basket.lines.keys().sum(product => covered(latest, basket, candidates, product))
}

// These departures have each of the latest parcels, and none that arrives after its warehouse's or
// has another travel time.
spec fn leads_to(
  departures: [Departure],
  latest: [Int?],
  candidates: [Candidate],
  order_day: Int,
) -> Bool {
  is_timetable(departures, order_day)
    and (every position in latest {
      if position is some(at) {
        0 <= at < candidates.size and departures.has(candidates[at].departure)
      }
    })
    and every departure in departures {
      latest.size == Warehouse.all.size
        and latest[Int(departure.warehouse)] is some(at)
        and 0 <= at < candidates.size
        and arrival(departure) <= arrival(candidates[at].departure)
        and departure.travel_days() == candidates[at].departure.travel_days()
    }
}

// Each combination counts its units rightly, and has a route. All of its routes lead to it.
spec fn are_sound(
  reached: Map<Latest, Progress>,
  basket: Basket,
  candidates: [Candidate],
  done: Int,
  order_day: Int,
) -> Bool {
  every latest, progress in reached {
    is_latest(latest, candidates, done)
      and progress.delivered == covered_in_all(latest, basket, candidates)
      and not progress.routes.is_empty()
      and every _, route in progress.routes {
        leads_to(stops(route.trail), latest, candidates, order_day)
      }
  }
}

// None of the first `done` candidates could add a unit to these latest parcels.
spec fn is_fullest(latest: [Int?], basket: Basket, candidates: [Candidate], done: Int) -> Bool {
  latest.size == Warehouse.all.size and every product: Product {
    covered(latest, basket, candidates, product) == basket.ordered(product)
      or every at, candidate in candidates {
        at >= done
          or offered(candidate, basket, product)
            <= offered_at(latest[Int(candidate.departure.warehouse)], basket, candidates, product)
      }
  }
}

spec fn has_fullest(
  reached: Map<Latest, Progress>,
  basket: Basket,
  candidates: [Candidate],
  done: Int,
) -> Bool {
  any latest, _ in reached { is_fullest(latest, basket, candidates, done) }
}

// If `before` was the fullest, it still is after one more candidate, or else `extended` has that.
spec fn keeps_fullest(
  before: [Int?],
  extended: Map<Latest, Progress>,
  basket: Basket,
  candidates: [Candidate],
  position: Int,
) -> Bool {
  not is_fullest(before, basket, candidates, position)
    or is_fullest(before, basket, candidates, position + 1)
    or has_fullest(extended, basket, candidates, position + 1)
}

// This is one of the routes to a combination that no other beats for units.
spec fn delivers_most(route: Route, reached: Map<Latest, Progress>) -> Bool {
  any _, progress in reached {
    (any _, other in progress.routes { identical(route, other) })
      and every _, other in reached { other.delivered <= progress.delivered }
  }
}

// `latest` is `before` with the candidate at `position` as its warehouse's latest parcel.
spec fn is_step(before: [Int?], latest: [Int?], candidates: [Candidate], position: Int) -> Bool {
  0 <= position < candidates.size
    and is_latest(before, candidates, position)
    and latest.size == before.size
    and every slot in 0..latest.size {
      latest[slot]
        == if slot == Int(candidates[position].departure.warehouse) {
          some(position)
        } else {
          before[slot]
        }
    }
}

proof fn offers_what_is_shippable(candidate: Candidate, basket: Basket, stock: Stock) {
  require knows_stock(candidate, stock)
  claim every product: Product {
    offered(candidate, basket, product)
      == shippable(basket, stock, product, candidate.departure.warehouse, candidate.departure.day)
  }
}

proof fn sorted_candidates_are_in_order(
  candidates: [Candidate],
  basket: Basket,
  stock: Stock,
  travel: TravelTimes,
  order_day: Int,
) {
  require every at, candidate in candidates {
    knows_stock(candidate, stock)
      and candidate.departure.is_timed_by(travel)
      and candidate.departure.day >= order_day
      and not days.is_weekend(candidate.departure.day)
      and every earlier in 0..at {
        arrival(candidates[earlier].departure) <= arrival(candidate.departure)
      }
  }

  claim are_in_order(candidates, basket, order_day)

  prove every at, candidate in candidates {
    every earlier in 0..at { comes_before(candidates[earlier], candidate, basket) }
  } by {
    spec (from, to) = (candidates[earlier].departure, candidate.departure)
    if from.warehouse == to.warehouse {
      // Of two parcels from one warehouse, the one that arrives first also left first.
      prove from.day <= to.day
      offers_what_is_shippable(candidates[earlier], basket, stock)
      offers_what_is_shippable(candidate, basket, stock)
      supply.shippable_grows(basket, stock, to.warehouse, from.day, to.day)
    }
  }
}

// A route to `before` becomes a route to `latest` when the candidate is added to its end.
proof fn leads_on(
  departures: [Departure],
  before: [Int?],
  latest: [Int?],
  basket: Basket,
  candidates: [Candidate],
  position: Int,
  order_day: Int,
) {
  require are_in_order(candidates, basket, order_day)
    and is_step(before, latest, candidates, position)
  require leads_to(departures, before, candidates, order_day)
  claim leads_to(departures + [candidates[position].departure], latest, candidates, order_day)
}

// The fullest combination stays so with the next candidate, or without it if that adds nothing.
proof fn fullest_moves_on(
  before: [Int?],
  latest: [Int?],
  basket: Basket,
  candidates: [Candidate],
  position: Int,
  order_day: Int,
) {
  require are_in_order(candidates, basket, order_day)
    and is_step(before, latest, candidates, position)
  claim is_latest(latest, candidates, position + 1)
  claim if is_fullest(before, basket, candidates, position) {
    is_fullest(latest, basket, candidates, position + 1)
  }

  claim if is_fullest(before, basket, candidates, position)
      and covered_in_all(latest, basket, candidates) == covered_in_all(before, basket, candidates) {
    is_fullest(before, basket, candidates, position + 1)
  }

  spec slot = Int(candidates[position].departure.warehouse)
  prove every product: Product {
    offered_at(before[slot], basket, candidates, product)
      <= offered(candidates[position], basket, product)
  }

  prove every product: Product {
    latest.sum(it => offered_at(it, basket, candidates, product))
        + offered_at(before[slot], basket, candidates, product)
      == before.sum(it => offered_at(it, basket, candidates, product))
        + offered(candidates[position], basket, product)
  }

  if covered_in_all(latest, basket, candidates) == covered_in_all(before, basket, candidates) {
    no_line_falls_short(before, latest, basket, candidates)
  }
}

// Latest parcels that cover no more of any line than some others, and as much in all, cover the
// same.
proof fn no_line_falls_short(
  lesser: [Int?],
  greater: [Int?],
  basket: Basket,
  candidates: [Candidate],
) {
  require every product: Product {
    covered(lesser, basket, candidates, product) <= covered(greater, basket, candidates, product)
  }

  require covered_in_all(lesser, basket, candidates) >= covered_in_all(greater, basket, candidates)
  claim every product: Product {
    covered(lesser, basket, candidates, product) == covered(greater, basket, candidates, product)
  }

  equal_sums(
    basket.lines.keys(),
    product => covered(lesser, basket, candidates, product),
    product => covered(greater, basket, candidates, product),
  )
}

proof fn equal_sums(products: [Product], lesser: fn(Product) -> Int, greater: fn(Product) -> Int) {
  require every product in products { lesser(product) <= greater(product) }
  claim products.sum(lesser) <= products.sum(greater)
  claim if products.sum(lesser) == products.sum(greater) {
    every product in products { lesser(product) == greater(product) }
  }
}

// The candidates are true to the stock, and each warehouse has one after its last delivery.
spec fn match_stock(candidates: [Candidate], basket: Basket, stock: Stock) -> Bool {
  (every candidate in candidates { knows_stock(candidate, stock) }) and every warehouse: Warehouse {
    any candidate in candidates {
      candidate.departure.warehouse == warehouse
        and follows_all(candidate.departure, stock.deliveries, basket)
    }
  }
}

proof fn last_offers_all(candidate: Candidate, basket: Basket, stock: Stock) {
  spec from = candidate.departure

  require knows_stock(candidate, stock) and follows_all(from, stock.deliveries, basket)

  claim every product, _ in basket.lines {
    offered(candidate, basket, product)
      == shippable(basket, stock, product, from.warehouse, Int.max_value())
  }

  prove every product, _ in basket.lines {
    arrived(stock, product, from.warehouse, from.day)
      == arrived(stock, product, from.warehouse, Int.max_value())
  }
}

// No combination covers more than can be sent, and in the end the fullest covers just that.
proof fn covers_what_is_sendable(
  latest: [Int?],
  basket: Basket,
  stock: Stock,
  candidates: [Candidate],
  product: Product,
) {
  require match_stock(candidates, basket, stock) and is_latest(latest, candidates, candidates.size)
  claim covered(latest, basket, candidates, product) <= sendable(basket, stock, product)
  claim if is_fullest(latest, basket, candidates, candidates.size) {
    covered(latest, basket, candidates, product) == sendable(basket, stock, product)
  }

  prove every warehouse: Warehouse {
    offered_at(latest[Int(warehouse)], basket, candidates, product)
      <= shippable(basket, stock, product, warehouse, Int.max_value())
  } by {
    if latest[Int(warehouse)] is some(at) {
      // It offers what could ship on its day, and that only grows.
      offers_what_is_shippable(candidates[at], basket, stock)
      supply.shippable_grows(
        basket,
        stock,
        warehouse,
        candidates[at].departure.day,
        Int.max_value(),
      )
    }
  }

  prove latest.sum(it => offered_at(it, basket, candidates, product)) == Warehouse.all.sum(
    warehouse => offered_at(latest[Int(warehouse)], basket, candidates, product)
  )

  if is_fullest(latest, basket, candidates, candidates.size)
      and covered(latest, basket, candidates, product) < basket.ordered(product) {
    prove every warehouse: Warehouse {
      offered_at(latest[Int(warehouse)], basket, candidates, product)
        >= shippable(basket, stock, product, warehouse, Int.max_value())
    } by {
      if candidates.first_where(
        it => it.departure.warehouse == warehouse
          and follows_all(it.departure, stock.deliveries, basket)
      ) is some(last) {
        last_offers_all(last, basket, stock)
      }
    }
  }
}

// A route can take all that its latest parcels cover.
proof fn reaches_what_it_covers(
  departures: [Departure],
  latest: [Int?],
  basket: Basket,
  stock: Stock,
  candidates: [Candidate],
  order_day: Int,
  product: Product,
) {
  require match_stock(candidates, basket, stock) and is_latest(latest, candidates, candidates.size)
  require leads_to(departures, latest, candidates, order_day)
  claim covered(latest, basket, candidates, product)
    <= Warehouse.all.sum(warehouse => within_reach(departures, basket, stock, product, warehouse))

  prove every warehouse: Warehouse {
    offered_at(latest[Int(warehouse)], basket, candidates, product)
      <= within_reach(departures, basket, stock, product, warehouse)
  }

  prove latest.sum(it => offered_at(it, basket, candidates, product)) == Warehouse.all.sum(
    warehouse => offered_at(latest[Int(warehouse)], basket, candidates, product)
  )
}

// Each of a route's parcels takes as long as its warehouse's latest, which is a candidate.
proof fn takes_its_times(
  route: Route,
  reached: Map<Latest, Progress>,
  basket: Basket,
  candidates: [Candidate],
  travel: TravelTimes,
  order_day: Int,
) {
  require every candidate in candidates { candidate.departure.is_timed_by(travel) }
  require are_sound(reached, basket, candidates, candidates.size, order_day)
  require delivers_most(route, reached)
  claim are_timed_by(stops(route.trail), travel)
}

// A route that delivers the most delivers as many units as the fullest, and so all of every line.
proof fn most_is_enough(
  route: Route,
  reached: Map<Latest, Progress>,
  basket: Basket,
  stock: Stock,
  candidates: [Candidate],
  order_day: Int,
) {
  require match_stock(candidates, basket, stock) and delivers_most(route, reached)
  require are_sound(reached, basket, candidates, candidates.size, order_day)
  require has_fullest(reached, basket, candidates, candidates.size)
  claim is_timetable(stops(route.trail), order_day)
    and are_enough(stops(route.trail), basket, stock)

  spec departures = stops(route.trail)
  if reached.keys().first_where(it => is_fullest(it, basket, candidates, candidates.size))
      is some(fullest) {
    prove every latest, progress in reached {
      if progress.delivered >= reached[fullest].delivered
          and leads_to(departures, latest, candidates, order_day) {
        are_enough(departures, basket, stock)
      }
    } by {
      as_many_is_enough(departures, latest, fullest, basket, stock, candidates, order_day)
    }
  }
}

proof fn as_many_is_enough(
  departures: [Departure],
  latest: [Int?],
  fullest: [Int?],
  basket: Basket,
  stock: Stock,
  candidates: [Candidate],
  order_day: Int,
) {
  require match_stock(candidates, basket, stock)
  require is_latest(latest, candidates, candidates.size)
    and is_latest(fullest, candidates, candidates.size)
  require is_fullest(fullest, basket, candidates, candidates.size)
  require covered_in_all(latest, basket, candidates) >= covered_in_all(fullest, basket, candidates)
  require leads_to(departures, latest, candidates, order_day)
  claim are_enough(departures, basket, stock)

  prove every product: Product {
    covered(latest, basket, candidates, product) <= covered(fullest, basket, candidates, product)
      and covered(fullest, basket, candidates, product) == sendable(basket, stock, product)
  } by {
    covers_what_is_sendable(latest, basket, stock, candidates, product)
    covers_what_is_sendable(fullest, basket, stock, candidates, product)
  }

  no_line_falls_short(latest, fullest, basket, candidates)
  prove every product: Product {
    Warehouse.all.sum(warehouse => within_reach(departures, basket, stock, product, warehouse))
      >= sendable(basket, stock, product)
  } by {
    reaches_what_it_covers(departures, latest, basket, stock, candidates, order_day, product)
  }
}
