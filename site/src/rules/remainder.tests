import ./helpers { basket_of, monday, random_order, stock_of }
import ./parcel { Departure }

fn mugs_from_reno(quantity: Quantity) -> Parcel {
  Parcel {
    departure: Departure { warehouse: :reno, day: monday + 3 },
    contents: Map.of([Product.mug], product => (product, quantity)),
  }
}

test "a line loses its shipped units, and goes once they all have" {
  basket = basket_of([(:lamp, 1, :a), (:mug, 6, none), (:bowl, 2, none)])
  expect basket_left(basket, [mugs_from_reno(4)]).lines.values()
    == [Line { quantity: 1, set: :a }, Line { quantity: 2 }, Line { quantity: 2 }]
  expect basket_left(basket, [mugs_from_reno(4), mugs_from_reno(2)]).lines.keys() == [:lamp, :bowl]
}

test "shipped units come from their own warehouse, and not from a delivery that's still to come" {
  stock = stock_of([
    (:mug, :reno, 9, 20), (:mug, :reno, 2, 0), (:mug, :reno, 1, 2), (:mug, :reno, 5, 3),
    (:mug, :dallas, 7, 1), (:bowl, :reno, 8, 1),
  ])
  left = stock_left(stock, [mugs_from_reno(4)], monday + 3)
  expect [3, 19, 20].map(wait => left.received_by(:mug, :reno, monday + wait)) == [4, 4, 13]
  expect left.received_by(:mug, :dallas, monday + 3) == 7 and left.in_all(:bowl) == 8
}

test "with nothing shipped, the basket and the stock are just as they were" (seed: u32) {
  order = random_order(seed)
  expect basket_left(order.basket, []).lines.keys() == order.basket.lines.keys()
  expect basket_left(order.basket, []) == order.basket
  expect stock_left(order.stock, [], order.day()) == order.stock
}
