// Chooses when to send parcels, and from where.
//
// How many units have reached the customer depends only on the latest parcel from each warehouse,
// since that parcel could carry whatever the earlier ones left. So the search goes through the
// possible departures in the order that they'd arrive, and keeps only the best routes to each
// combination of latest parcels. That finds the true best without trying every subset.
import ./basket { Basket, SetMark }
import ./catalog { Product, Warehouse }
import ./days
import ./parcel { Departure, are_timed_by, arrival, is_timetable }
import ./stock { Stock, arrived }
import ./supply { are_enough, sendable, shippable, within_reach }
import ./travel { TravelTimes }

part search_proof

// A list of departures. Many routes begin alike, so they share their beginnings.
type Trail = start | step(Frozen<Trail>, Departure)

// `wait` adds up the days from the order to the doorstep, over every unit.
data Route { trail: Frozen<Trail>, wait: Int }

// The best route that's known for each number of parcels.
type Routes = Map<Int, Route>

// A possible departure, and the units of each product that its warehouse has received by then.
type Candidate { departure: Departure, received: List<Int> }
  claim @received.size == Product.all.size and every units in @received { units >= 0 }

// For each warehouse, the position among the candidates of its latest parcel.
type Latest = List<Int?>

data Progress { delivered: Int, routes: Routes = Map() }

// Lists the ways to deliver all that can be delivered, from the soonest to the one with the fewest
// parcels. Each has the least waiting for its number of parcels.
pub fn best_departures(
  basket: Basket,
  stock: Stock,
  travel: TravelTimes,
  order_day: Int,
) -> List<List<Departure>> {
  claim not result.is_empty()
  claim every departures in result {
    is_timetable(departures, order_day) and are_enough(departures, basket, stock)
  }

  claim every departures in result { are_timed_by(departures, travel) }

  candidates = candidates_for(basket, stock, travel, order_day)
  reached = explore(basket, candidates, order_day)
  best = best_routes(reached)
  prove every _, route in best {
    is_timetable(stops(route.trail), order_day) and are_enough(stops(route.trail), basket, stock)
  } by {
    most_is_enough(route, reached, basket, stock, candidates, order_day)
  }

  prove every _, route in best { are_timed_by(stops(route.trail), travel) } by {
    takes_its_times(route, reached, basket, candidates, travel, order_day)
  }

  worth_offering(best).map(route => route.trail.departures())
}

// A parcel is only worth sending on the first working day, or as soon as a delivery has come.
fn departures_to_try(
  basket: Basket,
  stock: Stock,
  travel: TravelTimes,
  order_day: Int,
) -> Set<Departure> {
  claim every departure in result {
    departure.day >= order_day
      and not days.is_weekend(departure.day)
      and departure.is_timed_by(travel)
  }

  claim every warehouse: Warehouse {
    any departure in result {
      departure.warehouse == warehouse and follows_all(departure, stock.deliveries, basket)
    }
  }

  var departures = Set<Departure>()
  for warehouse in Warehouse.all {
    departures.add(Departure(warehouse, days.first_working_day(order_day), travel))
  }

  for at, delivery in stock.deliveries {
    invariant every warehouse: Warehouse {
      any departure in departures {
        departure.warehouse == warehouse and follows_all(departure, stock.deliveries[..at], basket)
      }
    }

    if not basket.lines.has(delivery.product) { continue }
    day = days.first_working_day(max(order_day, delivery.day()))
    departures.add(Departure(delivery.warehouse, day, travel))
  }

  departures
}

fn candidates_for(
  basket: Basket,
  stock: Stock,
  travel: TravelTimes,
  order_day: Int,
) -> List<Candidate> {
  claim are_in_order(result, basket, order_day)
  claim every candidate in result {
    knows_stock(candidate, stock) and candidate.departure.is_timed_by(travel)
  }

  claim every warehouse: Warehouse {
    any candidate in result {
      candidate.departure.warehouse == warehouse
        and follows_all(candidate.departure, stock.deliveries, basket)
    }
  }

  var candidates = List<Candidate>()
  departures = departures_to_try(basket, stock, travel, order_day)
  for departure in departures {
    invariant every candidate in candidates {
      knows_stock(candidate, stock) and departures.has(candidate.departure)
    }

    invariant every other in departures {
      _rest.has(other) or any candidate in candidates { candidate.departure == other }
    }

    received =
      Product.all.map(product => stock.received_by(product, departure.warehouse, departure.day))
    candidates.push(Candidate { departure, received })
  }

  candidates.sort_by(candidate => (candidate.departure.arrives(), candidate.departure.day))
  proof sorted_candidates_are_in_order(candidates, basket, stock, travel, order_day)
  candidates
}

// Finds the best routes to each combination of latest parcels.
fn explore(basket: Basket, candidates: [Candidate], order_day: Int) -> Map<Latest, Progress> {
  proved require are_in_order(candidates, basket, order_day)
  claim are_sound(result, basket, candidates, candidates.size, order_day)
  claim has_fullest(result, basket, candidates, candidates.size)

  var reached = Map<Latest, Progress>()
  var start = Progress { delivered: 0 }
  start.routes[0] = Route { trail: Frozen.of(Trail.start), wait: 0 }
  reached[Warehouse.all.map(_ => none)] = start
  for position in 0..candidates.size {
    invariant are_sound(reached, basket, candidates, position, order_day)
    invariant has_fullest(reached, basket, candidates, position)

    spec before = reached
    extended = extend(reached, basket, candidates, position, order_day)
    for latest, progress in extended {
      invariant are_sound(reached, basket, candidates, position + 1, order_day)
      invariant every other, _ in before { reached.has(other) }
      invariant every other, _ in extended { _rest.has(other) or reached.has(other) }

      reached[latest] = progress
    }
  }

  reached
}

// Of the routes that deliver the most, the best for each number of parcels.
fn best_routes(reached: Map<Latest, Progress>) -> Routes {
  proved require not reached.is_empty()
    and every _, progress in reached { not progress.routes.is_empty() }
  claim not result.is_empty()
  claim every _, route in result { delivers_most(route, reached) }

  most = reached.map((_, progress) => progress.delivered).max() else panic("there's the start")
  var best = Routes()
  for _, progress in reached {
    invariant every _, route in best { delivers_most(route, reached) }
    invariant every other, it in reached {
      _rest.has(other) or it.delivered < most or not best.is_empty()
    }

    if progress.delivered < most { continue }
    for count, route in progress.routes {
      if is_better(route.wait, best.get(count)) { best[count] = route }
    }
  }

  best
}

// Adds one candidate to the end of each route where it would carry something.
fn extend(
  reached: Map<Latest, Progress>,
  basket: Basket,
  candidates: [Candidate],
  position: Int,
  order_day: Int,
) -> Map<Latest, Progress> {
  proved require 0 <= position < candidates.size and are_in_order(candidates, basket, order_day)
  proved require are_sound(reached, basket, candidates, position, order_day)
  claim are_sound(result, basket, candidates, position + 1, order_day)
  claim every before, _ in reached { keeps_fullest(before, result, basket, candidates, position) }

  departure = candidates[position].departure
  days_waited = departure.arrives() - order_day
  var extended = Map<Latest, Progress>()
  for before, progress in reached {
    invariant are_sound(extended, basket, candidates, position + 1, order_day)
    invariant every other, _ in reached {
      _rest.has(other) or keeps_fullest(other, extended, basket, candidates, position)
    }

    var latest = copy before
    latest[Int(departure.warehouse)] = position
    proof fullest_moves_on(before, latest, basket, candidates, position, order_day)
    delivered = extended.get(latest)?.delivered else deliverable(basket, candidates, latest)
    if delivered == progress.delivered { continue }

    edit next = extended.get_or_insert(latest, Progress { delivered })
    prove every _, route in progress.routes {
      leads_to(stops(route.trail) + [departure], latest, candidates, order_day)
    } by {
      leads_on(stops(route.trail), before, latest, basket, candidates, position, order_day)
    }

    add_routes(
      edit next.routes,
      progress.routes,
      departure,
      (delivered - progress.delivered) * days_waited,
    )
  }

  extended
}

// Adds a departure to the end of each of the shorter routes, and keeps those that are the best yet.
fn add_routes(edit routes: Routes, shorter: Routes, departure: Departure, extra_wait: Int) {
  claim shorter.is_empty() or not routes.is_empty()
  claim every count, route in routes {
    ((old routes).has(count) and stops(route.trail) == stops((old routes)[count].trail))
      or any _, other in shorter { stops(route.trail) == stops(other.trail) + [departure] }
  }

  for count, route in shorter {
    wait = route.wait + extra_wait
    if is_better(wait, routes.get(count + 1)) {
      routes[count + 1] = Route { trail: Frozen.of(Trail.step(route.trail, departure)), wait }
    }
  }
}

fn deliverable(basket: Basket, candidates: [Candidate], latest: Latest) -> Int {
  proved require is_latest(latest, candidates, candidates.size)
  claim result == covered_in_all(latest, basket, candidates)

  sources = latest.filter_map(position => position)
  var units = 0
  for product, line in basket.lines {
    invariant units + _rest.keys().sum(it => covered(latest, basket, candidates, it))
      == covered_in_all(latest, basket, candidates)

    prove latest.sum(position => offered_at(position, basket, candidates, product))
      == sources.sum(at => offered_at(at, basket, candidates, product))

    if line.set is some(set) {
      if sources.any(at => has_whole_set(candidates[at], basket, set)) { units += line.quantity }
    } else {
      units += min(line.quantity, sources.sum(at => candidates[at].received[Int(product)]))
    }
  }

  units
}

fn has_whole_set(candidate: Candidate, basket: Basket, set: SetMark) -> Bool {
  basket.lines.all((product, line) => {
    line.set != set or candidate.received[Int(product)] >= line.quantity
  })
}

// In a tie the route that was found first stays, and that's the one that finishes first.
fn is_better(wait: Int, known: read Route?) -> Bool {
  if known is some(route) { wait < route.wait } else { true }
}

// Leaves out any route that has more parcels than another, and no less waiting.
fn worth_offering(routes: Routes) -> List<Route> {
  claim routes.is_empty() or not result.is_empty()
  claim every route in result {
    any _, other in routes { identical(route, other) }
  }

  var offered = List<Route>()
  for count in routes.keys().sorted() {
    if is_better(routes[count].wait, offered.last()) { offered.push(routes[count]) }
  }

  offered.reversed()
}

fn Trail.departures(self) -> List<Departure> {
  claim result == stops(self)

  match self {
    :start => []
    :step(before, departure) => before.departures() + [departure]
  }
}
