// Where days fall along a timeline. All of an order's plans share one scale, so they can be
// compared.
import ./days
import ./parcel { Parcel }

const max_ticks = 6

// Past this many days, a weekend would be too thin to see.
const max_shaded_days = 100

pub data Scale { first: Int, last: Int }

pub fn Scale.covering(parcels: [Parcel], order_day: Int) -> Scale {
  arrivals = parcels.map(parcel => parcel.departure.arrives())
  Scale { first: order_day, last: arrivals.max() else order_day }
}

pub fn Scale.day_count(self) -> Int { @last - @first + 1 }

// The width of some days, as a percentage of the whole.
pub fn Scale.width(self, count: Int) -> F64 { 100.0 * F64(count) / F64(@day_count()) }

pub fn Scale.start_of(self, day: Int) -> F64 { @width(day - @first) }

pub fn Scale.middle_of(self, day: Int) -> F64 { @start_of(day) + @width(1) / 2.0 }

// The days to label, which are whole weeks apart unless the timeline is short.
pub fn Scale.ticks(self) -> List<Int> {
  least = @day_count().ceil_div(max_ticks)
  step = if least <= 3 { least } else { least.ceil_div(7) * 7 }
  List.filled_by(@day_count().ceil_div(step), i => @first + i * step)
}

pub fn Scale.weekend_days(self) -> List<Int> {
  if @day_count() > max_shaded_days { return [] }
  List.filled_by(@day_count(), i => @first + i).filter(days.is_weekend)
}

test "labels thin out as the timeline grows" (length: u16) {
  ticks = Scale { first: 0, last: length }.ticks()
  expect 1 <= ticks.size <= max_ticks and ticks.all(day => 0 <= day <= length)
}

expect Scale { first: 10, last: 33 }.ticks() == [10, 17, 24, 31]
expect Scale { first: 10, last: 19 }.middle_of(12) == 25.0
