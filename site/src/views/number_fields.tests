import ../rules/catalog { dollars }
import ../rules/stock { Count }

test "a percentage reads back as it's shown" (percent: Percent) {
  expect read_percent(write_percent(percent)) == percent
}

expect "{write_percent(0)} {write_percent(100)} {write_percent(8.25)}" == "0 100 8.25"
expect read_percent(each("7.5%", " 7,5 %", "%7.5")) == Percent(7.5)

test "an amount reads back as the field or the confirmation writes it" (amount: Amount) {
  expect read_amount("{amount}") == amount
  expect read_amount(dollars(amount)) == amount
  expect read_amount(dollars(amount).replace("$", "")) == amount
}

fn read_count(typed: Str) -> Count? { read_within(typed, Count.of) }

test "a count reads back with or without its comma" (count: Count) {
  expect read_count("{count}") == count and read_count(count.with_commas()) == count
}

expect read_amount(each("12.5", "12,50", " 12,5 ", "$12.50", "12,50 $")) == Amount(12.5)
expect read_amount(each("1000", "1,000", "1,000.00")) == Amount(1_000)

expect read_amount(
  each("", ".", "$", "$$5", "1.000", "1.234,50", "1,0,0", "1,00.5", "-0.50", "100000.01")
) is none

expect read_count(each("", "1,0", "0,100", "1.5", "-1", "10,000")) is none

test "no field takes a number that has anything but a comma or a point among its digits" (
  whole: u8,
) {
  stray = Char(u8(each(32..127)))
  if stray.is_digit() or stray is ',' | '.' { return }
  typed = "{whole % 12}{stray}{each("0", "1", "5", "25", "0.5")}"
  expect read_percent(typed) is none and read_amount(typed) is none and read_whole(typed) is none
}
