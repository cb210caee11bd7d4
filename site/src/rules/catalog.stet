// The made-up shop: what it sells, and where it keeps it.

pub const shop_name = "Alder & Finch"

pub type Usd = Decimal(2)
pub type Price = Usd where 0.01 <= it <= 1_000

pub table Product | label: Str     | price: Price {
  turntable       | "Turntable"    | 249.00
  speaker         | "Speaker"      | 89.50
  record          | "Jazz record"  | 27.99
  armchair        | "Armchair"     | 389.00
  lamp            | "Desk lamp"    | 64.00
  bulb            | "Amber bulb"   | 6.49
  pot             | "Dutch oven"   | 119.95
  bowl            | "Soup bowl"    | 14.25
  mug             | "Coffee mug"   | 12.50
  glass           | "Wine glass"   | 9.75
  clock           | "Wall clock"   | 42.00
  planter         | "Clay planter" | 23.40
}

pub table Warehouse | label: Str {
  columbus          | "Columbus"
  dallas            | "Dallas"
  reno              | "Reno"
}

// Writes an amount that isn't negative, as in "$1,204.50".
pub fn dollars(amount: Usd) -> Text {
  "${(amount.units / 100).with_commas()}.{(amount.units % 100).zero_pad(2)}"
}

expect dollars(1204.5) == "$1,204.50"
expect dollars(0.07) == "$0.07"
