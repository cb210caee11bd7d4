// The calendar. The rules count days from January 1, 1970, and parcels move only from Monday to
// Friday.
import time
import zone

// A date that someone may enter. The limits turn down a year that's only half typed.
pub type EnteredDate = time.Date where 2000 <= it.year <= 2099, "Enter a date from 2000 to 2099."

// A day that an order can speak of. A parcel that leaves late in 2099 arrives in January 2100.
pub type Day = Int where 10_957 <= it <= 47_512

pub fn date_of(day: Int) -> time.Date { time.Date.from_day_number(time.DayNumber(day)) }

pub fn nearest_date(day: Int) -> EnteredDate { EnteredDate(date_of(day.clamp(10_957, 47_481))) }

expect "{nearest_date(0)} {nearest_date(99_999)}" == "2000-01-01 2099-12-31"

pub fn is_weekend(day: Int) -> Bool {
  // Day 0 was a Thursday.
  day.floor_mod(7) is 2 | 3
}

// The first working day that's on or after `day`.
pub fn first_working_day(day: Int) -> Int {
  claim day <= result and not is_weekend(result)
  claim every skipped in day..result { is_weekend(skipped) }

  match day.floor_mod(7) {
    2 => day + 2
    3 => day + 1
    else => day
  }
}

// The day on which something ends, if it takes the `count` working days that follow `start`.
pub fn working_days_after(start: Int, count: u8) -> Int {
  claim result >= start + count
  claim working_days_in(start, result) == count
  claim if count == 0 { result == start } else { not is_weekend(result) }
  claim count == 0 or result == ends_on(start, count)

  var day = start
  for done in 0..count {
    invariant working_days_in(start, day) == done
    invariant day == if done == 0 { start } else { ends_on(start, done) }

    day = first_working_day(day + 1)
  }

  day
}

// The same day as a formula, which is easier for a proof to compare. Each weekend on the way adds
// two days, and what starts at the weekend ends when it would have from Friday.
pub spec fn ends_on(start: Int, count: Int) -> Int {
  since_monday = (start - 4).floor_mod(7)
  steps = min(since_monday, 4) + count
  start - since_monday + steps + 2 * (steps / 5)
}

// How many working days there are after `start`, up to and including `end`. Day 4 was a Monday.
pub spec fn working_days_in(start: Int, end: Int) -> Int {
  range_list(start + 1, end + 1).count(day => (day - 4).floor_mod(7) < 5)
}

// The weekend that the other claims speak of is the calendar's.
pub proof fn weekend_is_saturday_and_sunday(date: time.Date) {
  claim is_weekend(date.day_number()) == (date.weekday() >= 6)
}

// As in "Mar 1". The year is added if the day is so far after `since` that it could be mistaken.
pub fn month_and_day(day: Int, since: Int) -> Text { date_range(day, day, since) }

// As in "Mar 3 – Mar 16". If one end needs its year, both get theirs.
pub fn date_range(first: Int, last: Int, since: Int) -> Text {
  pattern = if last - since > 180 { "%b %-d, %Y" } else { "%b %-d" }
  from = written(pattern, first)
  if first == last { from } else { "{from} – {written(pattern, last)}" }
}

// As in "Mon, Mar 1".
pub fn short_date(day: Int, since: Int) -> Text {
  "{written("%a", day)}, {month_and_day(day, since)}"
}

// As in "Mon, Mar 1, 2027".
pub fn full_date(day: Int) -> Text { written("%a, %b %-d, %Y", day) }

fn written(pattern: Str, day: Int) -> Text { zone.format(pattern, date_of(day).start_of_day()) }
