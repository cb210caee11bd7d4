// What's still to be planned once some parcels have shipped.
import ./basket { Basket, Line, Quantity }
import ./catalog { Product, Warehouse }
import ./parcel { Parcel, packed, taken, units_carried }
import ./stock { Count, Delivery, DeliverySize, Stock, arrived }

pub fn basket_left(basket: Basket, shipped: [Parcel]) -> Basket {
  claim every product: Product {
    result.ordered(product) == max(basket.ordered(product) - packed(shipped, product), 0)
  }

  claim every product, line in result.lines { line.set == basket.set_of(product) }

  var left = Basket {}
  for product, line in basket.lines {
    invariant every other: Product {
      is_done = basket.lines.has(other) and not _rest.has(other)
      left.ordered(other)
        == if is_done { max(basket.ordered(other) - packed(shipped, other), 0) } else { 0 }
    }

    units = line.quantity - units_carried(shipped, product)
    if Quantity.of(units) is some(quantity) {
      left.lines[product] = Line { quantity, set: line.set }
    }
  }

  left
}

// The stock as it stands from `day` on, by when those parcels had all left.
pub fn stock_left(stock: Stock, shipped: [Parcel], day: Int) -> Stock {
  claim every product: Product {
    every warehouse: Warehouse {
      is_less_by(result, stock, product, warehouse, taken(shipped, product, warehouse), day)
    }
  }

  var left = copy stock
  for at, product in Product.all {
    invariant every other: Product {
      every warehouse: Warehouse {
        units = if Int(other) < at { taken(shipped, other, warehouse) } else { 0 }
        is_less_by(left, stock, other, warehouse, units, day)
      }
    }

    for done, warehouse in Warehouse.all {
      invariant every other: Product {
        every place: Warehouse {
          is_done = Int(other) < at or (other == product and Int(place) < done)
          is_less_by(
            left,
            stock,
            other,
            place,
            if is_done { taken(shipped, other, place) } else { 0 },
            day,
          )
        }
      }

      units = shipped.sum(parcel => {
        if parcel.departure.warehouse == warehouse { parcel.units(product) } else { 0 }
      })

      if units > 0 { use_up(edit left, product, warehouse, units, day) }
    }
  }

  left
}

// From `day` on, a warehouse has that many fewer units of a product, if it had them by then.
pub spec fn is_less_by(
  now: Stock,
  was: Stock,
  product: Product,
  warehouse: Warehouse,
  units: Int,
  day: Int,
) -> Bool {
  every later: Int {
    if later >= day {
      arrived(now, product, warehouse, later)
        == arrived(was, product, warehouse, later)
          - min(units, arrived(was, product, warehouse, day))
    }
  }
}

// Takes units from the shelf, and then from the deliveries that have come by `day`.
fn use_up(edit stock: Stock, product: Product, warehouse: Warehouse, units: Int, day: Int) {
  require units >= 0
  claim every other: Product {
    every place: Warehouse {
      is_less_by(
        stock,
        old stock,
        other,
        place,
        if other == product and place == warehouse { units } else { 0 },
        day,
      )
    }
  }

  on_shelf = stock.on_shelf(product, warehouse)
  stock.shelves[(product, warehouse)] = Count(max(on_shelf - units, 0))
  var owed = max(units - on_shelf, 0), kept = List<Delivery>()
  for at, delivery in stock.deliveries {
    invariant owed
      == max(units - on_shelf - brought(stock.deliveries[..at], product, warehouse, day), 0)
    invariant every other: Product {
      every place: Warehouse {
        every later: Int {
          gone = if other == product and place == warehouse {
            max(units - on_shelf, 0) - owed
          } else {
            0
          }

          later < day
            or brought(kept, other, place, later)
              == brought(stock.deliveries[..at], other, place, later) - gone
        }
      }
    }

    has_come =
      delivery.product == product and delivery.warehouse == warehouse and delivery.day() <= day
    used = if has_come { min(owed, delivery.quantity) } else { 0 }
    owed -= used
    if DeliverySize.of(delivery.quantity - used) is some(quantity) {
      kept.push(Delivery { ..delivery, quantity })
    }
  }

  stock.deliveries = kept
}

spec fn brought(deliveries: [Delivery], product: Product, warehouse: Warehouse, day: Int) -> Int {
  deliveries.sum(delivery => {
    is_here = delivery.warehouse == warehouse and delivery.due.day_number() <= day
    if is_here and delivery.product == product { Int(delivery.quantity) } else { 0 }
  })
}
