// A field for a percentage. A plain one would show 10% as "10.000", which reads like ten thousand.
import widgets/toasts
import ../rules/bill { Percent, Rate }

pub view PercentField(percent: Percent, on.set: Percent) {
  fn accept(typed: Str) {
    if read_percent(typed) is some(entered) {
      on.set(entered)
    } else {
      toasts.show("Enter a percentage from 0 to 100, such as 8.25.", kind: :error)
    }
  }

  <input inputmode="decimal" value={write_percent(percent)} on.change={accept(value)}/>
}

fn write_percent(percent: Percent) -> Text {
  var digits = "{percent}"
  while digits.ends_with("0") { digits.truncate(digits.size - 1) }
  digits.strip_suffix(".") else digits
}

// Some phones' number pads have only a comma for the decimal mark.
fn read_percent(typed: Str) -> Percent? {
  Percent.of(try Rate.read(typed.replace("%", "").replace(",", ".").trim()))
}

test "a percentage reads back as it's shown" (percent: Percent) {
  expect read_percent(write_percent(percent)) == percent
}

expect "{write_percent(0)} {write_percent(100)} {write_percent(8.25)}" == "0 100 8.25"
expect read_percent(each("7.5%", " 7,5 %")) == Percent(7.5)
