const friday = 20_882

test "a day is written with its weekday" {
  expect short_date(friday, friday) == "Fri, Mar 5"
  expect short_date(friday + 364, friday) == "Fri, Mar 3, 2028"
  expect full_date(friday + 3) == "Mon, Mar 8, 2027"
}

test "the weekend is the calendar's Saturday and Sunday" (date: time.Date) {
  expect is_weekend(date.day_number()) == (date.weekday() >= 6)
}

test "working days skip the weekend" {
  expect first_working_day(friday) == friday
  expect first_working_day(friday + each(1, 2, 3)) == friday + 3
  expect working_days_after(friday - 2, 2) == friday
  expect working_days_after(friday - 1, 2) == friday + 3
  expect working_days_after(friday, 5) == friday + 7
}
