// Fields for numbers, which say what to enter when they turn something down. Outside a form, a
// plain field would say only "This isn't valid."
import ../rules/basket { Quantity }
import ../rules/bill { Amount, Percent, Rate }
import ../rules/catalog { Usd, dollars }
import ../rules/stock { Count, DeliverySize }
import ../rules/travel { TravelDays }
import ./refusals

pub view QuantityField(quantity: Quantity, on.set: Quantity, ...input) {
  <Field
    shown="{quantity}"
    parse={read_quantity}
    hint="Enter a whole number from 1 to 999."
    inputmode="numeric"
    on.set={on.set(value)}
    ...
  />
}

pub view CountField(count: Count, on.set: Count, ...input) {
  <Field
    shown="{count}"
    parse={read_count}
    hint="Enter a whole number from 0 to 9,999."
    inputmode="numeric"
    on.set={on.set(value)}
    ...
  />
}

pub view DeliverySizeField(size: DeliverySize, on.set: DeliverySize, ...input) {
  <Field
    shown="{size}"
    parse={read_delivery_size}
    hint="Enter a whole number from 1 to 9,999."
    inputmode="numeric"
    on.set={on.set(value)}
    ...
  />
}

pub view TravelDaysField(days: TravelDays, on.set: TravelDays, ...input) {
  <Field
    shown="{days}"
    parse={read_travel_days}
    hint="Enter a whole number of working days from 1 to 15."
    inputmode="numeric"
    on.set={on.set(value)}
    ...
  />
}

pub view AmountField(amount: Amount, if_emptied: Amount? = none, on.set: Amount) {
  <Field
    shown="{amount}"
    parse={read_amount}
    if_emptied={if_emptied}
    hint="Enter an amount from 0 to 100,000, in dollars and cents. For example, 12.95."
    inputmode="decimal"
    on.set={on.set(value)}
  />
}

pub view PercentField(percent: Percent, if_emptied: Percent? = none, on.set: Percent) {
  <Field
    shown={write_percent(percent)}
    parse={read_percent}
    if_emptied={if_emptied}
    hint="Enter a percentage from 0 to 100, such as 8.25."
    inputmode="decimal"
    on.set={on.set(value)}
  />
}

// What's turned down is put back as it was.
view Field<T: Copy + Owned>(
  shown: Str,
  parse: fn(Str) -> T?,
  hint: Str,
  if_emptied: T? = none,
  on.set: T,
  ...input,
) {
  fn accept(typed: Str) {
    number = if typed.is_blank() { if_emptied } else { parse(typed) }
    if number is some(entered) { on.set(entered) } else { refusals.turn_down(hint) }
  }

  <input value={shown} on.change={accept(value)} .../>
}

fn read_quantity(typed: Str) -> Quantity? { Quantity.of(try read_whole(typed)) }

fn read_count(typed: Str) -> Count? { Count.of(try read_whole(typed)) }

fn read_delivery_size(typed: Str) -> DeliverySize? { DeliverySize.of(try read_whole(typed)) }

fn read_travel_days(typed: Str) -> TravelDays? { TravelDays.of(try read_whole(typed)) }

// A comma is only taken where it marks the thousands, as in "9,999".
fn read_whole(typed: Str) -> Int? {
  digits = typed.trim()
  number = try digits.replace(",", "").to_int()
  if digits.has(',') and digits != number.with_commas() { none } else { number }
}

// A comma before the last one or two digits is a decimal mark. "1.000" could be one or a thousand.
fn read_amount(typed: Str) -> Amount? {
  text = without_sign(typed, "$")
  (whole, cents) = match text.cut_last(',') {
    (before, some(after)) if after.size <= 2 and not text.has('.') => (before, after)
    else => (text.cut('.').0, text.cut('.').1 else "")
  }

  if cents.size > 2 or not cents.bytes.all(byte => byte.is_digit()) { return none }
  if whole.has(',') and read_whole(whole) is none { return none }
  Amount.of(try Usd.read("{whole.replace(",", "")}.{cents}"))
}

// Plainly written, 10% would be "10.000", which reads like ten thousand.
fn write_percent(percent: Percent) -> Text {
  var digits = "{percent}"
  while digits.ends_with("0") { digits.truncate(digits.size - 1) }
  digits.strip_suffix(".") else digits
}

// Some phones' number pads have only a comma for the decimal mark.
fn read_percent(typed: Str) -> Percent? {
  number = without_sign(typed, "%").replace(",", ".")
  if not number.bytes.all(byte => byte.is_digit() or byte == '.') { return none }
  Percent.of(try Rate.read(number))
}

// A unit's sign may come before the number or after it.
fn without_sign(typed: Str, sign: Str) -> Str {
  text = typed.trim()
  (text.strip_prefix(sign) else text.strip_suffix(sign) else text).trim()
}

test "a percentage reads back as it's shown" (percent: Percent) {
  expect read_percent(write_percent(percent)) == percent
}

expect "{write_percent(0)} {write_percent(100)} {write_percent(8.25)}" == "0 100 8.25"
expect read_percent(each("7.5%", " 7,5 %", "%7.5")) == Percent(7.5)

test "an amount reads back as the field or the confirmation writes it" (amount: Amount) {
  expect read_amount("{amount}") == amount
  expect read_amount(dollars(amount)) == amount
  expect read_amount(dollars(amount).replace("$", "")) == amount
}

test "a count reads back with or without its comma" (count: Count) {
  expect read_count("{count}") == count and read_count(count.with_commas()) == count
}

expect read_amount(each("12.5", "12,50", " 12,5 ", "$12.50", "12,50 $")) == Amount(12.5)
expect read_amount(each("1000", "1,000", "1,000.00")) == Amount(1_000)

expect read_amount(
  each("", ".", "$", "$$5", "1.000", "1.234,50", "1,0,0", "1,00.5", "-0.50", "100000.01")
) is none

expect read_count(each("", "1,0", "0,100", "1.5", "-1", "10,000")) is none

test "no field takes a number that has anything but a comma or a point among its digits" (
  whole: u8,
) {
  stray = Char(u8(each(32..127)))
  if stray.is_digit() or stray is ',' | '.' { return }
  typed = "{whole % 12}{stray}{each("0", "1", "5", "25", "0.5")}"
  expect read_percent(typed) is none and read_amount(typed) is none and read_whole(typed) is none
}
