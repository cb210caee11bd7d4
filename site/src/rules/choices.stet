// The plans that an agent chooses among.
import ./basket { Basket }
import ./catalog { Product, Warehouse }
import ./parcel { Departure, Parcel, are_timed_by, arrival, is_timetable, packed, shipped, taken }
import ./plan { Plan, none_sends_more }
import ./search
import ./stock { Stock }
import ./supply { are_enough, sendable, within_reach }
import ./travel { TravelTimes }

// What the customer asked for. It outlasts a change to the basket, which changes the plans.
pub type Preference = soonest | at_most(parcels: Int) | fewest

// The plans worth offering, from the soonest to the one with the fewest parcels.
pub fn plans_for(basket: Basket, stock: Stock, travel: TravelTimes, order_day: Int) -> List<Plan> {
  claim not result.is_empty()
  claim every plan in result {
    is_for(plan, basket, stock, travel, order_day) and withholds_nothing(plan)
  }

  var plans = List<Plan>()
  for departures in search.best_departures(basket, stock, travel, order_day) {
    plans.push(follow(departures, basket, stock, travel, order_day))
  }

  plans
}

pub spec fn is_for(
  plan: Plan,
  basket: Basket,
  stock: Stock,
  travel: TravelTimes,
  order_day: Int,
) -> Bool {
  identical(plan.basket, basket)
    and identical(plan.stock, stock)
    and plan.travel == travel
    and plan.order_day == order_day
}

// A unit is only unavailable if there'll never be the stock to send it.
pub spec fn withholds_nothing(plan: Plan) -> Bool {
  every product: Product {
    packed(plan.parcels, product) == sendable(plan.basket, plan.stock, product)
  }
}

fn follow(
  departures: [Departure],
  basket: Basket,
  stock: Stock,
  travel: TravelTimes,
  order_day: Int,
) -> Plan {
  proved require is_timetable(departures, order_day) and are_enough(departures, basket, stock)
  proved require are_timed_by(departures, travel)
  claim is_for(result, basket, stock, travel, order_day) and withholds_nothing(result)

  var plan = Plan(basket, stock, travel, order_day)
  for at, departure in departures {
    invariant every parcel in plan.parcels {
      at > 0 and arrival(parcel.departure) <= arrival(departures[at - 1])
    }

    invariant every product: Product {
      every warehouse: Warehouse {
        packed(plan.parcels, product) == basket.ordered(product)
          or taken(plan.parcels, product, warehouse)
            >= within_reach(departures[..at], basket, stock, product, warehouse)
      }
    }

    plan.send(departure)
    prove every product: Product {
      shipped(plan.parcels, product, departure.warehouse, departure.day)
        <= taken(plan.parcels, product, departure.warehouse)
    }
  }

  prove every product: Product {
    packed(plan.parcels, product) == sendable(basket, stock, product)
  } by {
    none_sends_more(plan, product)
    prove packed(plan.parcels, product)
      == Warehouse.all.sum(warehouse => taken(plan.parcels, product, warehouse))
  }

  plan
}

// The position of the plan that suits a preference. If none has few enough parcels, it's the last.
// Parcels that have already shipped count toward a limit.
pub fn Preference.pick(self, plans: [Plan], shipped_count: Int = 0) -> Int {
  require not plans.is_empty()
  claim 0 <= result < plans.size

  // It passes over only plans that have too many parcels, and has too many only if they all do.
  claim match self {
    :soonest => result == 0
    :fewest => result == plans.size - 1
    :at_most(limit) => (every plan in plans[..result] { shipped_count + plan.parcels.size > limit })
      and (shipped_count + plans[result].parcels.size <= limit or result == plans.size - 1)
  }

  match self {
    :soonest => 0
    :at_most(limit) =>
      plans.find_where(plan => shipped_count + plan.parcels.size <= limit) else (plans.size - 1)
    :fewest => plans.size - 1
  }
}

// What it says about the customer that they chose the plan at this position.
pub fn Preference.of(plans: [Plan], position: Int, shipped_count: Int = 0) -> Preference {
  if position == 0 { return :soonest }
  if position == plans.size - 1 { return :fewest }
  :at_most(shipped_count + plans[position].parcels.size)
}

// The days from the order to the doorstep, added up over every unit that's sent.
pub fn total_wait(parcels: [Parcel], order_day: Int) -> Int {
  parcels.sum(parcel => parcel.unit_count() * (parcel.departure.arrives() - order_day))
}

// Some units of a product, which come this many days later than they could.
pub data Delay { product: Product, quantity: Int, days: Int }

// What a plan holds back, compared with the soonest plan for the same basket.
pub fn delays(plan: Plan, soonest: Plan) -> List<Delay> {
  var found = List<Delay>()
  for product, _ in plan.basket.lines {
    earliest = arrivals_by_unit(soonest, product)
    var units_by_delay = Map<Int, Int>()
    for unit, day in arrivals_by_unit(plan, product) {
      if day > earliest[unit] { units_by_delay.increment(day - earliest[unit]) }
    }

    for days, quantity in units_by_delay { found.push(Delay { product, quantity, days }) }
  }

  found
}

// The day on which each unit comes, soonest first, so that two plans can be compared unit by unit.
fn arrivals_by_unit(plan: Plan, product: Product) -> List<Int> {
  claim result.size == packed(plan.parcels, product)
  claim every later in 0..result.size {
    every earlier in 0..later { result[earlier] <= result[later] }
  }

  var arrivals = List<Int>()
  for at, parcel in plan.parcels {
    invariant every day in arrivals { at > 0 and day <= arrival(plan.parcels[at - 1].departure) }

    arrivals.grow_by(parcel.units(product), parcel.departure.arrives())
  }

  arrivals
}
