// What the customer has asked for.
import ./catalog { Product }

pub const max_quantity = 999

pub type Quantity = Int where 1 <= it <= max_quantity, "Enter a whole number from 1 to 999."

// The lines that share one of these marks travel in one parcel, with all of their units.
pub table SetMark | label: Str {
  a               | "Set A"
  b               | "Set B"
  c               | "Set C"
  d               | "Set D"
}

pub data Line { quantity: Quantity, set: SetMark? = none }

// Each product has one line at most, and the lines are in the order that they were added.
pub data Basket { lines: Map<Product, Line> = Map() }

pub fn Basket.ordered(self, product: Product) -> Int { @lines.get(product)?.quantity else 0 }

pub fn Basket.set_of(self, product: Product) -> SetMark? { (try @lines.get(product)).set }

pub fn Basket.members(self, set: SetMark) -> List<Product> {
  claim every product: Product { result.has(product) == (@set_of(product) == set) }

  @lines.keys().filter(product => @set_of(product) == set)
}

pub fn Basket.unit_count(self) -> Int { @lines.values().sum(line => line.quantity) }

// Adds one more, unless the line is full.
pub fn Basket.add(edit self, product: Product) {
  claim @ordered(product) == min(old @ordered(product) + 1, max_quantity)
  claim @set_of(product) == old @set_of(product) and agree_but_for(self, old self, product)

  quantity = Quantity.of(@ordered(product) + 1) else return
  @lines[product] = Line { quantity, set: @set_of(product) }
}

pub fn Basket.set_quantity(edit self, product: Product, quantity: Quantity) {
  claim @ordered(product) == if old @lines.has(product) { quantity } else { 0 }
  claim @set_of(product) == old @set_of(product) and agree_but_for(self, old self, product)

  if edit @lines.get(product) is some(line) { line.quantity = quantity }
}

pub fn Basket.mark(edit self, product: Product, set: SetMark?) {
  claim if @lines.has(product) { @set_of(product) == set }
  claim @ordered(product) == old @ordered(product) and agree_but_for(self, old self, product)

  if edit @lines.get(product) is some(line) { line.set = set }
}

pub fn Basket.remove(edit self, product: Product) {
  claim @ordered(product) == 0 and agree_but_for(self, old self, product)

  @lines.retain((other, _) => other != product)
}

// Lets the members of a set travel separately.
pub fn Basket.split(edit self, set: SetMark) {
  claim every product: Product {
    @ordered(product) == old @ordered(product)
      and @set_of(product) == if old @set_of(product) == set { none } else { old @set_of(product) }
  }

  members = @members(set)
  for at, member in members {
    invariant every product: Product {
      @ordered(product) == old @ordered(product)
        and @set_of(product) == if members[..at].has(product) { none } else { old @set_of(product) }
    }

    @mark(member, none)
  }
}

// A change to one line leaves the others alone.
pub spec fn agree_but_for(a: Basket, b: Basket, product: Product) -> Bool {
  every other: Product { other == product or a.lines.get(other) == b.lines.get(other) }
}

test "adding a product again adds to its line, and removing one keeps the others in order" {
  var basket = Basket {}
  for product in [Product.mug, :lamp, :bowl, :lamp] { basket.add(product) }
  expect basket.ordered(:lamp) == 2 and basket.unit_count() == 4
  basket.remove(:mug)
  expect basket.lines.keys() == [:lamp, :bowl]
}

test "a full line takes no more, and splitting a set leaves the other sets alone" {
  var basket = Basket {}
  basket.lines[:mug] = Line { quantity: 999, set: :a }
  basket.lines[:bowl] = Line { quantity: 1, set: :b }
  basket.add(:mug)
  basket.add(:bowl)
  basket.split(:a)
  expect basket.lines.values() == [Line { quantity: 999 }, Line { quantity: 2, set: :b }]
}
