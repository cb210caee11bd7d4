// A customer's revision, and what it has changed since the confirmation before it.
import ./basket { Basket }
import ./catalog { Product, Usd }
import ./days { Day }
import ./shipment { Shipment, charge_for }
import ./wording { filled_lines }

pub data Revision { number: Int, day: Day, before: Outline }

// What a customer is told of one product. `arrivals` has the units that come on each day.
pub data Promise { ordered: Int = 0, arrivals: Map<Day, Int> = Map() }

pub fn Promise.unavailable(self) -> Int { @ordered - @arrivals.values().sum() }

// As much of a confirmation as the next one is compared with. Which parcel a unit is in, and where
// it comes from, make no difference.
pub data Outline { products: Map<Product, Promise>, total: Usd, address: List<Text> }

pub fn outline_of(basket: Basket, shipments: [Shipment], address: Str) -> Outline {
  Outline {
    products: Map.of(
      basket.lines.keys(),
      product => (product, promise(basket, shipments, product)),
    ),
    total: charge_for(shipments).total(),
    address: filled_lines(address),
  }
}

fn promise(basket: Basket, shipments: [Shipment], product: Product) -> Promise {
  var arrivals = Map<Day, Int>()
  for shipment in shipments {
    units = shipment.parcel.contents.get(product) else continue
    arrivals.get_or_insert(Day(shipment.parcel.departure.arrives()), 0) += units
  }

  Promise { ordered: basket.ordered(product), arrivals }
}

pub fn Outline.promise_of(self, product: Product) -> Promise {
  @products.get(product) else Promise {}
}

// They're in the order of the earlier basket, and then any that have been added.
pub fn changed_products(before: Outline, now: Outline) -> List<Product> {
  claim every product: Product {
    result.has(product) == (before.promise_of(product) != now.promise_of(product))
  }

  added = now.products.keys().filter(product => not before.products.has(product))
  (before.products.keys() + added).filter(
    product => before.promise_of(product) != now.promise_of(product)
  )
}
