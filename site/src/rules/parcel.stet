// One parcel, and the sums that the rules take over several.
import ./basket { Quantity }
import ./catalog { Product, Warehouse }
import ./days
import ./travel { TravelDays, TravelTimes, usual_times }

pub type Contents = Map<Product, Quantity>

// Where a parcel leaves from, and on which day.
pub data Departure {
  warehouse: Warehouse,
  day: Int,

  // The travel time that it was planned with, so that a parcel that has shipped keeps its dates
  // when the order's times change. One that was saved before they could change has none.
  planned_days: TravelDays? = none,
}

pub fn Departure.new(warehouse: Warehouse, day: Int, travel: TravelTimes) -> Departure {
  Departure { warehouse, day, planned_days: travel.days_from(warehouse) }
}

pub fn Departure.travel_days(self) -> TravelDays {
  @planned_days else usual_times.days_from(@warehouse)
}

pub fn Departure.is_timed_by(self, travel: TravelTimes) -> Bool {
  @travel_days() == travel.days_from(@warehouse)
}

pub fn Departure.arrives(self) -> Int {
  claim days.working_days_in(@day, result) == @travel_days()
  claim result == arrival(self)

  // Nobody is told to expect a parcel at the weekend, or before it has left.
  claim not days.is_weekend(result) and @day < result

  days.working_days_after(@day, @travel_days())
}

pub spec fn arrival(departure: Departure) -> Int {
  days.ends_on(departure.day, departure.travel_days())
}

// These leave on working days since the order, and none overtakes one that's listed before it.
pub spec fn is_timetable(departures: [Departure], order_day: Int) -> Bool {
  every at, departure in departures {
    departure.day >= order_day
      and not days.is_weekend(departure.day)
      and every earlier in 0..at { arrival(departures[earlier]) <= arrival(departure) }
  }
}

pub spec fn are_timed_by(departures: [Departure], travel: TravelTimes) -> Bool {
  every departure in departures { departure.is_timed_by(travel) }
}

pub data Parcel { departure: Departure, contents: Contents }

pub fn units_in(contents: Contents, product: Product) -> Int { contents.get(product) else 0 }

pub fn Parcel.units(self, product: Product) -> Int { units_in(@contents, product) }

pub fn Parcel.unit_count(self) -> Int { @contents.values().sum(quantity => quantity) }

// The days on which the first and the last parcel come.
pub fn arrival_span(parcels: [Parcel]) -> (Int, Int) {
  require not parcels.is_empty()
  claim every parcel in parcels { result.0 <= arrival(parcel.departure) <= result.1 }
  claim any parcel in parcels { arrival(parcel.departure) == result.0 }
  claim any parcel in parcels { arrival(parcel.departure) == result.1 }

  arrivals = parcels.map(parcel => parcel.departure.arrives())
  (arrivals.min() else panic("there's a parcel"), arrivals.max() else panic("there's a parcel"))
}

pub spec fn packed(parcels: [Parcel], product: Product) -> Int {
  parcels.sum(parcel => parcel.units(product))
}

// How many units of a product these parcels carry.
pub fn units_carried(parcels: [Parcel], product: Product) -> Int {
  claim result == packed(parcels, product)

  parcels.sum(parcel => parcel.units(product))
}

// How many units have left a warehouse by the end of `day`.
pub spec fn shipped(parcels: [Parcel], product: Product, warehouse: Warehouse, day: Int) -> Int {
  parcels.sum(parcel => {
    has_left = parcel.departure.warehouse == warehouse and parcel.departure.day <= day
    if has_left { parcel.units(product) } else { 0 }
  })
}

// How many units have left a departure's warehouse by the end of its day.
pub fn units_gone(parcels: [Parcel], product: Product, from: Departure) -> Int {
  claim result == shipped(parcels, product, from.warehouse, from.day)

  parcels.sum(parcel => {
    has_left = parcel.departure.warehouse == from.warehouse and parcel.departure.day <= from.day
    if has_left { parcel.units(product) } else { 0 }
  })
}

// How many units leave a warehouse in all.
pub spec fn taken(parcels: [Parcel], product: Product, warehouse: Warehouse) -> Int {
  parcels.sum(parcel => if parcel.departure.warehouse == warehouse {
    parcel.units(product)
  } else {
    0
  })
}
