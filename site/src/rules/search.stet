// Chooses when to send parcels, and from where.
//
// How many units have reached the customer depends only on the latest parcel from each warehouse,
// since that parcel could carry whatever the earlier ones left. So the search goes through the
// possible departures in the order that they'd arrive, and keeps only the best routes to each
// combination of latest parcels. That finds the true best without trying every subset.
import ./basket { Basket, SetMark }
import ./catalog { Product, Warehouse }
import ./days
import ./parcel { Departure }
import ./stock { Stock }

// A list of departures. Many routes begin alike, so they share their beginnings.
type Trail = start | step(Frozen<Trail>, Departure)

// `wait` adds up the days from the order to the doorstep, over every unit.
data Route { trail: Frozen<Trail>, wait: Int }

// The best route that's known for each number of parcels.
type Routes = Map<Int, Route>

// A possible departure, and the units of each product that its warehouse has received by then.
data Candidate { departure: Departure, received: List<Int> }

// For each warehouse, the position among the candidates of its latest parcel.
type Latest = List<Int?>

data Progress { delivered: Int, routes: Routes = Map() }

// Lists the ways to deliver all that can be delivered, from the soonest to the one with the fewest
// parcels. Each has the least waiting for its number of parcels.
pub fn best_departures(basket: Basket, stock: Stock, order_day: Int) -> List<List<Departure>> {
  candidates = candidates_for(basket, stock, order_day)
  var reached = Map<Latest, Progress>()
  var start = Progress { delivered: 0 }
  start.routes[0] = Route { trail: Frozen.of(Trail.start), wait: 0 }
  reached[Warehouse.all.map(_ => none)] = start
  for position in 0..candidates.size {
    for latest, progress in extend(reached, basket, candidates, position, order_day) {
      reached[latest] = progress
    }
  }

  most = reached.map((_, progress) => progress.delivered).max() else panic("there's the start")
  var best = Routes()
  for _, progress in reached {
    if progress.delivered < most { continue }
    for count, route in progress.routes {
      if is_better(route.wait, best.get(count)) { best[count] = route }
    }
  }

  worth_offering(best).map(route => route.trail.departures())
}

// A parcel is only worth sending on the first working day, or as soon as a delivery has come.
fn candidates_for(basket: Basket, stock: Stock, order_day: Int) -> List<Candidate> {
  var departures = Set<Departure>()
  for warehouse in Warehouse.all {
    departures.add(Departure { warehouse, day: days.first_working_day(order_day) })
  }

  for delivery in stock.deliveries {
    if not basket.lines.has(delivery.product) { continue }
    day = days.first_working_day(max(order_day, delivery.day()))
    departures.add(Departure { warehouse: delivery.warehouse, day })
  }

  var candidates = List<Candidate>()
  for departure in departures {
    received =
      Product.all.map(product => stock.received_by(product, departure.warehouse, departure.day))
    candidates.push(Candidate { departure, received })
  }

  candidates.sorted_by(candidate => (candidate.departure.arrives(), candidate.departure.day))
}

// Adds one candidate to the end of each route where it would carry something.
fn extend(
  reached: Map<Latest, Progress>,
  basket: Basket,
  candidates: [Candidate],
  position: Int,
  order_day: Int,
) -> Map<Latest, Progress> {
  departure = candidates[position].departure
  days_waited = departure.arrives() - order_day
  var extended = Map<Latest, Progress>()
  for before, progress in reached {
    var latest = copy before
    latest[Int(departure.warehouse)] = position
    delivered = extended.get(latest)?.delivered else deliverable(basket, candidates, latest)
    if delivered == progress.delivered { continue }

    edit next = extended.get_or_insert(latest, Progress { delivered })
    for count, route in progress.routes {
      wait = route.wait + (delivered - progress.delivered) * days_waited
      if is_better(wait, next.routes.get(count + 1)) {
        next.routes[count + 1] = Route {
          trail: Frozen.of(Trail.step(route.trail, departure)),
          wait,
        }
      }
    }
  }

  extended
}

fn deliverable(basket: Basket, candidates: [Candidate], latest: Latest) -> Int {
  sources = latest.filter_map(position => position)
  var units = 0
  for product, line in basket.lines {
    if line.set is some(set) {
      if sources.any(at => has_whole_set(candidates[at], basket, set)) { units += line.quantity }
    } else {
      units += min(line.quantity, sources.sum(at => candidates[at].received[Int(product)]))
    }
  }

  units
}

fn has_whole_set(candidate: Candidate, basket: Basket, set: SetMark) -> Bool {
  basket.lines.all((product, line) => {
    line.set != set or candidate.received[Int(product)] >= line.quantity
  })
}

// In a tie the route that was found first stays, and that's the one that finishes first.
fn is_better(wait: Int, known: read Route?) -> Bool {
  if known is some(route) { wait < route.wait } else { true }
}

// Leaves out any route that has more parcels than another, and no less waiting.
fn worth_offering(routes: Routes) -> List<Route> {
  var offered = List<Route>()
  for count in routes.keys().sorted() {
    if is_better(routes[count].wait, offered.last()) { offered.push(routes[count]) }
  }

  offered.reversed()
}

fn Trail.departures(self) -> List<Departure> {
  match self {
    :start => []
    :step(before, departure) => before.departures() + [departure]
  }
}
