// A field for a percentage. A plain one would show 10% as "10.000", which reads like ten thousand.
import ../rules/bill { Percent, Rate }

data Typed { percent: Percent }

Typed is Shown {
  fn text(self) -> Text {
    var digits = "{@percent}"
    while digits.ends_with("0") { digits.truncate(digits.size - 1) }
    digits.strip_suffix(".") else digits
  }
}

Typed is FromText {
  is_number = true
  misfit = "must be a percentage from 0 to 100, with up to three decimals"

  fn read(text: Str) -> Typed? {
    Typed { percent: try Percent.of(try Rate.read(text.strip_suffix("%") else text)) }
  }
}

pub view PercentField(percent: Percent, on.set: Percent) {
  <input inputmode="decimal" value={Typed { percent }} on.change={on.set(value.percent)}/>
}

test "a percentage reads back as it's shown" (percent: Percent) {
  expect Typed.read("{Typed { percent }}")?.percent == percent
}

expect "{Typed { percent: 0 }} {Typed { percent: 100 }} {Typed { percent: 8.25 }}" == "0 100 8.25"
expect Typed.read("15%")?.percent == Percent(15)
