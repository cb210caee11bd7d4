// What the warehouses hold, and what's on its way to them.
import ./catalog { Product, Warehouse }
import ./days { EnteredDate }

// The search for plans is exact, and with many more than this it would freeze the page. It isn't
// part of Stock's type, since an order that was saved with more keeps them.
pub const max_deliveries = 60

pub type Count = Int where 0 <= it <= 9_999, "Enter a whole number from 0 to 9,999."
pub type DeliverySize = Int where 1 <= it <= 9_999, "Enter a whole number from 1 to 9,999."

// Stock that a supplier will bring to a warehouse. It can ship on the day that it's due.
pub data Delivery {
  key id: Int,
  product: Product,
  warehouse: Warehouse,
  due: EnteredDate,
  quantity: DeliverySize,
}

pub fn Delivery.day(self) -> Int { @due.day_number() }

pub data Stock {
  shelves: Map<(Product, Warehouse), Count> = Map(),
  deliveries: List<Delivery> = [],
}

pub fn Stock.on_shelf(self, product: Product, warehouse: Warehouse) -> Count {
  @shelves.get((product, warehouse)) else 0
}

// The units at all of the warehouses by the end of `day`.
pub fn Stock.in_all_by(self, product: Product, day: Int) -> Int {
  Warehouse.all.sum(warehouse => @received_by(product, warehouse, day))
}

// The units that there will be once every delivery has come.
pub fn Stock.in_all(self, product: Product) -> Int {
  claim result == ever_arrives(self, product)

  @in_all_by(product, Int.max_value())
}

// How many units a warehouse has had by the end of `day`, counting those on its shelf.
pub fn Stock.received_by(self, product: Product, warehouse: Warehouse, day: Int) -> Int {
  claim result == arrived(self, product, warehouse, day)

  var units: Int = @on_shelf(product, warehouse)
  for delivery in @deliveries {
    if delivery.product == product and delivery.warehouse == warehouse and delivery.day() <= day {
      units += delivery.quantity
    }
  }

  units
}

// The stock that the claims about parcels are measured against.
pub spec fn arrived(stock: Stock, product: Product, warehouse: Warehouse, day: Int) -> Int {
  (stock.shelves.get((product, warehouse)) else 0) + stock.deliveries.sum(delivery => {
    is_here = delivery.warehouse == warehouse and delivery.due.day_number() <= day
    if is_here and delivery.product == product { Int(delivery.quantity) } else { 0 }
  })
}

pub spec fn ever_arrives(stock: Stock, product: Product) -> Int {
  Warehouse.all.sum(warehouse => arrived(stock, product, warehouse, Int.max_value()))
}

// The stock is the same on two days, if no delivery is due between them.
pub proof fn is_steady(stock: Stock, product: Product, warehouse: Warehouse, day: Int, later: Int) {
  require every delivery in stock.deliveries {
    (delivery.due.day_number() <= day) == (delivery.due.day_number() <= later)
  }

  claim arrived(stock, product, warehouse, day) == arrived(stock, product, warehouse, later)
}

pub fn Stock.delivery(self, id: Int) -> edit Delivery? {
  @deliveries.first_where(delivery => delivery.id == id)
}

// Returns false if there's no room for it.
pub fn Stock.add_delivery(
  edit self,
  product: Product,
  warehouse: Warehouse,
  due: EnteredDate,
  quantity: DeliverySize,
) -> Bool {
  claim identical(@shelves, old @shelves)
  claim @deliveries.size <= max(old @deliveries.size, 60)
  claim result == (old @deliveries.size < 60)
  claim result or identical(self, old self)

  // Its id is its own, so changing or canceling it can't touch another delivery.
  claim if result {
    @deliveries.last() is some(added)
      and identical(@deliveries, old @deliveries + [added])
      and added == Delivery { id: added.id, product, warehouse, due, quantity }
      and every other in old @deliveries { other.id != added.id }
  }

  if @deliveries.size >= max_deliveries { return false }
  id = (@deliveries.map(delivery => delivery.id).max() else 0) + 1
  @deliveries.push(Delivery { id, product, warehouse, due, quantity })
  true
}

test "a delivery counts from its own day, at its own warehouse" {
  due = EnteredDate(days.date_of(20_880))
  var stock = Stock {}
  stock.shelves[(:mug, :reno)] = 2
  expect stock.add_delivery(:mug, :reno, due, 5)
  expect stock.add_delivery(:bowl, :reno, due, 70)
  expect stock.received_by(:mug, :reno, 20_879) == 2
  expect stock.received_by(:mug, :reno, 20_880) == 7
  expect stock.received_by(:mug, :dallas, 20_880) == 0
  expect stock.deliveries.map(delivery => delivery.id) == [1, 2]
}
