// Which changes to an order are turned down.
import ./basket { Basket, SetMark }
import ./catalog { Product, Warehouse }
import ./days { full_date }
import ./order { Order }
import ./parcel { Parcel, units_gone }
import ./shipment { parcels_of }
import ./stock { Stock }

pub type Refusal =
  | locked
  | changed_elsewhere
  | date_placed
  | below_shipped(product: Product, units: Int)
  | shipped_set(set: SetMark)
  | shipped_into_set(product: Product)
  | stock_was_needed(product: Product, warehouse: Warehouse, day: Int, units: Int)

// Why an order can't be changed from `before` to `after`, if it can't.
pub fn objection(before: Order, after: Order) -> Refusal? {
  if before.is_locked() or after.confirmed != before.confirmed { return :locked }
  if before.confirmed is none { return none }
  if after.date != before.date { return :date_placed }
  gone = parcels_of(before.shipped())
  if basket_objection(gone, before.basket, after.basket) is some(refusal) { return refusal }
  stock_objection(gone, after.stock)
}

fn basket_objection(gone: [Parcel], was: Basket, now: Basket) -> Refusal? {
  for product in Product.all {
    units = gone.sum(parcel => parcel.units(product))
    if units == 0 { continue }
    if was.set_of(product) is some(set) {
      if not is_same_set(was, now, set) { return :shipped_set(set) }
    } else if now.set_of(product) is not none {
      return :shipped_into_set(product)
    }

    if now.ordered(product) < units { return :below_shipped(product, units) }
  }

  none
}

fn is_same_set(was: Basket, now: Basket, set: SetMark) -> Bool {
  Product.all.all(product => {
    is_member = was.set_of(product) == set or now.set_of(product) == set
    not is_member or was.lines.get(product) == now.lines.get(product)
  })
}

fn stock_objection(gone: [Parcel], stock: Stock) -> Refusal? {
  for parcel in gone {
    from = parcel.departure
    for product in Product.all {
      units = units_gone(gone, product, from)
      if stock.received_by(product, from.warehouse, from.day) < units {
        return :stock_was_needed(product, from.warehouse, from.day, units)
      }
    }
  }

  none
}

pub fn Refusal.explained(self) -> Text {
  match self {
    :locked => "This order has been confirmed, so it can't be changed until it's revised."
    :changed_elsewhere => "Another tab has just changed this order. Look it over, and try again."
    :date_placed => "A revision keeps the date on which the order was placed."
    :below_shipped(product, units) =>
      "The order has to keep the {units} × {product.label} that it has already shipped."
    :shipped_set(set) => "{set.label} has already shipped, so it can't be changed or added to."
    :shipped_into_set(product) =>
      "{product.label} can't go in a set, since that line has units that have already shipped."
    :stock_was_needed(product, warehouse, day, units) => "{warehouse.label} had shipped {units} × {product.label} by {full_date(day)}, so it needs that stock by then."
  }
}
