// Made-up stock, and some orders that show what can happen to a basket.
import ./basket { Basket, Line, Quantity, SetMark }
import ./bill { Terms }
import ./catalog { Product, Warehouse }
import ./days { EnteredDate }
import ./order { Order, OrderNumber }
import ./stock { Count, DeliverySize, Stock }

pub table Example | title: Str                              | customer: Str     | address: Str {
  listening       | "Three warehouses and a sold-out clock" | "Maya Okafor"     | "418 Juniper Street\nPittsburgh, PA 15222"
  dinner          | "A set that no warehouse has all of"    | "Tomás Rivera"    | "27 Canal Row, Apt 5\nRichmond, VA 23219"
  cafe            | "A bulk order that comes in waves"      | "Little Owl Café" | "903 Market Square\nKnoxville, TN 37902"
}

table lines(example: Example) -> List<(Product, Quantity, SetMark?)> {
  :listening => [
    (:turntable, 1, :a), (:speaker, 2, :a), (:record, 3, none), (:mug, 6, none), (:lamp, 1, none),
    (:clock, 1, none),
  ]
  :dinner    => [(:bowl, 6, :a), (:glass, 6, :a), (:pot, 1, none), (:planter, 2, none)]
  :cafe      => [(:mug, 80, none), (:bowl, 24, none), (:armchair, 2, :a), (:lamp, 2, :b), (:bulb, 4, :b)]
}

// The units on the shelves of Columbus, Dallas and Reno.
table shelves(product: Product) -> [Count; 3] {
  :turntable => [0, 3, 2]
  :speaker   => [0, 1, 0]
  :record    => [14, 0, 20]
  :armchair  => [1, 0, 1]
  :lamp      => [0, 0, 0]
  :bulb      => [60, 25, 48]
  :pot       => [0, 7, 3]
  :bowl      => [18, 4, 0]
  :mug       => [4, 0, 40]
  :glass     => [2, 36, 12]
  :clock     => [0, 0, 0]
  :planter   => [9, 5, 0]
}

// Each ends with how many working days after the order it's due.
const deliveries: List<(Product, Warehouse, DeliverySize, u8)> = [
  (:speaker, :dallas, 12, 4),
  (:armchair, :columbus, 4, 6),
  (:lamp, :columbus, 6, 9),
  (:mug, :columbus, 24, 9),
  (:speaker, :reno, 8, 10),
  (:lamp, :reno, 10, 12),
  (:bowl, :columbus, 30, 13),
  (:mug, :dallas, 48, 15),
]

pub fn example_stock(date: EnteredDate) -> Stock {
  var stock = Stock {}
  for product in Product.all {
    for i, count in shelves(product) { stock.shelves[(product, Warehouse.all[i])] = count }
  }

  for (product, warehouse, quantity, wait) in deliveries {
    // An order at the very end of the calendar goes without the deliveries that don't fit in it.
    due = EnteredDate.of(days.date_of(days.working_days_after(date.day_number(), wait)))
      else continue
    if not stock.add_delivery(product, warehouse, due, quantity) { panic("there are only a few") }
  }

  stock
}

pub fn example_order(example: Example, number: OrderNumber, date: EnteredDate) -> Order {
  var basket = Basket {}
  for (product, quantity, set) in lines(example) { basket.lines[product] = Line { quantity, set } }

  Order {
    number,
    date,
    customer: example.customer,
    address: example.address,
    basket,
    stock: example_stock(date),
    terms: Terms { discount: :percent(10), tax_rate: 7, delivery_fee: 12.95 },
  }
}
