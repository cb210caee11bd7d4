import ./basket { Basket }
import ./choices { plans_for }
import ./helpers { basket_of, monday, random_order, stock_of }
import ./stock { Stock }
import ./travel { usual_times }

fn soonest(basket: Basket, stock: Stock) -> Quote {
  terms = Terms { discount: :amount(0), tax_rate: 0, delivery_fee: 0 }
  quote_for(plans_for(basket, stock, usual_times, monday)[0], terms)
}

test "each shortage has its cause" {
  basket = basket_of([
    (:mug, 5, none), (:turntable, 1, :a), (:speaker, 2, :a), (:lamp, 1, :b), (:bulb, 1, :b),
  ])
  stock = stock_of([
    (:mug, :reno, 3, 0), (:turntable, :reno, 1, 0), (:speaker, :reno, 1, 4),
    (:lamp, :reno, 1, 0), (:bulb, :dallas, 1, 4),
  ])
  expect soonest(basket, stock).shortages == [
    Shortage { product: :mug, quantity: 2, cause: :out_of_stock },
    Shortage { product: :turntable, quantity: 1, cause: :set_is_short(:a, :speaker) },
    Shortage { product: :speaker, quantity: 2, cause: :set_is_short(:a, :speaker) },
    Shortage { product: :lamp, quantity: 1, cause: :set_is_scattered(:b) },
    Shortage { product: :bulb, quantity: 1, cause: :set_is_scattered(:b) },
  ]
}

test "a later parcel waits for a delivery, since an earlier one emptied the shelf" {
  stock = stock_of([(:mug, :reno, 9, 20), (:mug, :reno, 2, 0), (:mug, :reno, 2, 5)])
  quote = soonest(basket_of([(:mug, 3, none)]), stock)
  expect quote.shipments.map(shipment => shipment.stock_due.get(:mug)) == [none, some(monday + 5)]
  expect quote.shipments.map(shipment => shipment.awaited()) == [none, some(Product.mug)]
}

test "a delivery that came before the order isn't waited for" {
  quote = soonest(basket_of([(:mug, 1, none)]), stock_of([(:mug, :reno, 1, -9)]))
  expect quote.shipments[0].stock_due.is_empty()
  expect quote.shipments[0].awaited() is none
}

test "splitting a set is offered just where it would send more" (seed: u32) {
  set_time_limit(120s)
  order = random_order(seed, max_deliveries: 6)
  quote = soonest(order.basket, order.stock)
  helpful = SetMark.all.filter(set => {
    var basket = copy order.basket
    basket.split(set)
    soonest(basket, order.stock).charge.goods > quote.charge.goods
  })

  expect quote.sets_to_split(order.stock) == helpful
}
