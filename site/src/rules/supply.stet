// How much of a basket the stock allows to be sent. The claims about plans are measured against
// this, which looks at no plan and shares no code with the search.
import ./basket { Basket, SetMark }
import ./catalog { Product, Warehouse }
import ./parcel { Departure }
import ./stock { Stock, arrived }

// The units of a line that can be sent once every delivery has come. The rest are unavailable.
pub spec fn sendable(basket: Basket, stock: Stock, product: Product) -> Int {
  in_the_end =
    Warehouse.all.sum(warehouse => shippable(basket, stock, product, warehouse, Int.max_value()))
  min(basket.ordered(product), in_the_end)
}

// The most units of a product that a warehouse could have shipped by the end of `day`. Of a set,
// that's nothing until it has all of the set.
pub spec fn shippable(
  basket: Basket,
  stock: Stock,
  product: Product,
  warehouse: Warehouse,
  day: Int,
) -> Int {
  set = basket.set_of(product) else return arrived(stock, product, warehouse, day)
  if has_whole_set(basket, stock, set, warehouse, day) { basket.ordered(product) } else { 0 }
}

pub spec fn has_whole_set(
  basket: Basket,
  stock: Stock,
  set: SetMark,
  warehouse: Warehouse,
  day: Int,
) -> Bool {
  every product, line in basket.lines {
    line.set != set or arrived(stock, product, warehouse, day) >= line.quantity
  }
}

// Between them, these departures are late enough to carry all that can be sent.
pub spec fn are_enough(departures: [Departure], basket: Basket, stock: Stock) -> Bool {
  every product: Product {
    Warehouse.all.sum(warehouse => within_reach(departures, basket, stock, product, warehouse))
      >= sendable(basket, stock, product)
  }
}

// The most units of a product that these departures could take from a warehouse.
pub spec fn within_reach(
  departures: [Departure],
  basket: Basket,
  stock: Stock,
  product: Product,
  warehouse: Warehouse,
) -> Int {
  claim result >= 0
  claim every from in departures {
    from.warehouse != warehouse or shippable(basket, stock, product, warehouse, from.day) <= result
  }

  last = departures.last() else return 0
  before = within_reach(departures[..departures.size - 1], basket, stock, product, warehouse)
  if last.warehouse != warehouse { return before }
  max(before, shippable(basket, stock, product, warehouse, last.day))
}

// What a warehouse could have shipped only grows.
pub proof fn shippable_grows(
  basket: Basket,
  stock: Stock,
  warehouse: Warehouse,
  day: Int,
  later: Int,
) {
  require day <= later
  claim every product: Product {
    0
      <= shippable(basket, stock, product, warehouse, day)
      <= shippable(basket, stock, product, warehouse, later)
  }
}
