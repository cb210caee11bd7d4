// Fields for numbers, which say what to enter when they turn something down. Outside a form, a
// plain field would say only "This isn't valid."
import fields
import ../rules/bill { Amount, Percent, Rate }
import ../rules/catalog { Usd }
import ./refusals

// T is a type such as Quantity, whose `where` says what to enter, and `of` is its `T.of`.
pub view WholeField<T: fields.Fields + Shown + Copy + Owned>(
  number: T,
  of: fn(Int) -> T?,
  on.set: T,
  ...input,
) {
  <Field
    shown="{number}"
    parse={typed => read_within(typed, of)}
    hint={own_hint<T>}
    inputmode="numeric"
    on.set={on.set(value)}
    ...
  />
}

const own_hint<T: fields.Fields>: Text = match fields.shape<T>() {
  :checked(_, some(rule)) if rule.is_own => rule.message
  else => panic("the type's `where` has a sentence")
}

pub view AmountField(amount: Amount, if_emptied: Amount? = none, on.set: Amount) {
  <Field
    shown="{amount}"
    parse={read_amount}
    if_emptied={if_emptied}
    hint="Enter an amount from 0 to 100,000, in dollars and cents. For example, 12.95."
    inputmode="decimal"
    on.set={on.set(value)}
  />
}

pub view PercentField(percent: Percent, if_emptied: Percent? = none, on.set: Percent) {
  <Field
    shown={write_percent(percent)}
    parse={read_percent}
    if_emptied={if_emptied}
    hint="Enter a percentage from 0 to 100, such as 8.25."
    inputmode="decimal"
    on.set={on.set(value)}
  />
}

// What's turned down is put back as it was.
view Field<T: Copy + Owned>(
  shown: Str,
  parse: fn(Str) -> T?,
  hint: Str,
  if_emptied: T? = none,
  on.set: T,
  ...input,
) {
  fn accept(typed: Str) {
    number = if typed.is_blank() { if_emptied } else { parse(typed) }
    if number is some(entered) { on.set(entered) } else { refusals.turn_down(hint) }
  }

  <input value={shown} on.change={accept(value)} .../>
}

fn read_within<T: Owned>(typed: Str, of: fn(Int) -> T?) -> T? { of(try read_whole(typed)) }

// A comma is only taken where it marks the thousands, as in "9,999".
fn read_whole(typed: Str) -> Int? {
  digits = typed.trim()
  number = try digits.replace(",", "").to_int()
  if digits.has(',') and digits != number.with_commas() { none } else { number }
}

// A comma before the last one or two digits is a decimal mark. "1.000" could be one or a thousand.
fn read_amount(typed: Str) -> Amount? {
  text = without_sign(typed, "$")
  (whole, cents) = match text.cut_last(',') {
    (before, some(after)) if after.size <= 2 and not text.has('.') => (before, after)
    else => (text.cut('.').0, text.cut('.').1 else "")
  }

  if cents.size > 2 or not cents.bytes.all(byte => byte.is_digit()) { return none }
  if whole.has(',') and read_whole(whole) is none { return none }
  Amount.of(try Usd.read("{whole.replace(",", "")}.{cents}"))
}

// Plainly written, 10% would be "10.000", which reads like ten thousand.
fn write_percent(percent: Percent) -> Text {
  var digits = "{percent}"
  while digits.ends_with("0") { digits.truncate(digits.size - 1) }
  digits.strip_suffix(".") else digits
}

// Some phones' number pads have only a comma for the decimal mark.
fn read_percent(typed: Str) -> Percent? {
  number = without_sign(typed, "%").replace(",", ".")
  if not number.bytes.all(byte => byte.is_digit() or byte == '.') { return none }
  Percent.of(try Rate.read(number))
}

// A unit's sign may come before the number or after it.
fn without_sign(typed: Str, sign: Str) -> Str {
  text = typed.trim()
  (text.strip_prefix(sign) else text.strip_suffix(sign) else text).trim()
}
