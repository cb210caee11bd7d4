// Short ways to write a basket and a stock in a test.
import ./basket { Basket, Line, Quantity, SetMark }
import ./catalog { Product, Warehouse }
import ./days { EnteredDate }
import ./stock { Count, DeliverySize, Stock }

// March 1, 2027, which is also the day that a test's clock starts on.
pub const monday = 20_878

pub fn basket_of(lines: [(Product, Quantity, SetMark?)]) -> Basket {
  Basket { lines: Map.of(lines, ((product, quantity, set)) => (product, Line { quantity, set })) }
}

// Each lot ends with how many days after `monday` it's due. One that says 0 is on the shelf.
pub fn stock_of(lots: [(Product, Warehouse, Int, Int)]) -> Stock {
  var stock = Stock {}
  for (product, warehouse, quantity, wait) in lots {
    if wait == 0 {
      stock.shelves[(product, warehouse)] = Count(stock.on_shelf(product, warehouse) + quantity)
    } else {
      due = EnteredDate(days.date_of(monday + wait))
      stock.add_delivery(product, warehouse, due, DeliverySize(quantity))
    }
  }

  stock
}
