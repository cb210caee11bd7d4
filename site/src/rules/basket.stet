// What the customer has asked for.
import ./catalog { Product }

pub const max_quantity = 999

pub type Quantity = Int where 1 <= it <= max_quantity, "Enter a whole number from 1 to 999."

// The lines that share one of these marks travel in one parcel, with all of their units.
pub table SetMark | label: Str {
  a               | "Set A"
  b               | "Set B"
  c               | "Set C"
  d               | "Set D"
}

pub data Line { quantity: Quantity, set: SetMark? = none }

// Each product has one line at most, and the lines are in the order that they were added.
pub data Basket { lines: Map<Product, Line> = Map() }

pub fn Basket.ordered(self, product: Product) -> Int { @lines.get(product)?.quantity else 0 }

pub fn Basket.set_of(self, product: Product) -> SetMark? { (try @lines.get(product)).set }

pub fn Basket.members(self, set: SetMark) -> List<Product> {
  claim every product: Product { result.has(product) == (@set_of(product) == set) }

  @lines.keys().filter(product => @set_of(product) == set)
}

pub fn Basket.unit_count(self) -> Int { @lines.values().sum(line => line.quantity) }

// Adds one more, unless the line is full.
pub fn Basket.add(edit self, product: Product) {
  quantity = Quantity.of(@ordered(product) + 1) else return
  @lines[product] = Line { quantity, set: @set_of(product) }
}

pub fn Basket.set_quantity(edit self, product: Product, quantity: Quantity) {
  if edit @lines.get(product) is some(line) { line.quantity = quantity }
}

pub fn Basket.mark(edit self, product: Product, set: SetMark?) {
  if edit @lines.get(product) is some(line) { line.set = set }
}

pub fn Basket.remove(edit self, product: Product) { @lines.retain((other, _) => other != product) }

// Lets the members of a set travel separately.
pub fn Basket.split(edit self, set: SetMark) {
  for product in @members(set) { @mark(product, none) }
}

test "adding a product again adds to its line, and removing one keeps the others in order" {
  var basket = Basket {}
  for product in [Product.mug, :lamp, :bowl, :lamp] { basket.add(product) }
  expect basket.ordered(:lamp) == 2 and basket.unit_count() == 4
  basket.remove(:mug)
  expect basket.lines.keys() == [:lamp, :bowl]
}

test "a full line takes no more, and splitting a set leaves the other sets alone" {
  var basket = Basket {}
  basket.lines[:mug] = Line { quantity: 999, set: :a }
  basket.lines[:bowl] = Line { quantity: 1, set: :b }
  basket.add(:mug)
  basket.add(:bowl)
  basket.split(:a)
  expect basket.lines.values() == [Line { quantity: 999 }, Line { quantity: 2, set: :b }]
}
