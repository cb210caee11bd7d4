// How much of a basket the stock allows to be sent. The claims about plans are measured against
// this, which looks at no plan and shares no code with the search.
import ./basket { Basket, SetMark }
import ./catalog { Product, Warehouse }
import ./stock { Stock, arrived }

// The most units of a product that a warehouse could have shipped by the end of `day`. Of a set,
// that's nothing until it has all of the set.
pub spec fn shippable(
  basket: Basket,
  stock: Stock,
  product: Product,
  warehouse: Warehouse,
  day: Int,
) -> Int {
  set = basket.set_of(product) else return arrived(stock, product, warehouse, day)
  if has_whole_set(basket, stock, set, warehouse, day) { basket.ordered(product) } else { 0 }
}

pub spec fn has_whole_set(
  basket: Basket,
  stock: Stock,
  set: SetMark,
  warehouse: Warehouse,
  day: Int,
) -> Bool {
  every product, line in basket.lines {
    line.set != set or arrived(stock, product, warehouse, day) >= line.quantity
  }
}
