// Which changes to an order are turned down.
import ./basket { Basket, SetMark }
import ./catalog { Product, Warehouse }
import ./coherence { is_coherent, parcels_gone }
import ./days { full_date }
import ./order { Order }
import ./parcel { Parcel, packed, shipped, units_carried, units_gone }
import ./plan { is_within_stock, keeps_sets_whole }
import ./stock { Stock, arrived }

pub type Refusal =
  | locked
  | changed_elsewhere
  | date_placed
  | below_shipped(product: Product, units: Int)
  | shipped_set(set: SetMark)
  | shipped_into_set(product: Product)
  | stock_was_needed(product: Product, warehouse: Warehouse, day: Int, units: Int)

// Why an order can't be changed from `before` to `after`, if it can't.
pub fn objection(before: Order, after: Order) -> Refusal? {
  claim if result is none { not before.is_locked() }

  claim if result is none and is_coherent(before) and identical(after.confirmed, before.confirmed) {
    is_coherent(after)
  }

  claim if result is none and before.confirmed is not none { after.date == before.date }

  // Nothing else is turned down.
  claim if before.confirmed is none { result is none }
  claim if before.reopened() is not none and after.date == before.date {
    (result is none)
      == (is_within_stock(parcels_gone(before), after.stock) and every product: Product {
        is_line_kept(parcels_gone(before), before.basket, after.basket, product)
      })
  }

  if before.is_locked() { return :locked }
  if before.confirmed is none { return none }
  if after.date != before.date { return :date_placed }
  gone = before.shipped_parcels()
  if basket_objection(gone, before.basket, after.basket) is some(refusal) { return refusal }
  proof if is_coherent(before) { sets_stay_whole(gone, before.basket, after.basket) }
  stock_objection(gone, after.stock)
}

fn basket_objection(gone: [Parcel], was: Basket, now: Basket) -> Refusal? {
  claim (result is none) == every product: Product { is_line_kept(gone, was, now, product) }

  for at, product in Product.all {
    invariant every other: Product { Int(other) >= at or is_line_kept(gone, was, now, other) }

    units = units_carried(gone, product)
    if units == 0 { continue }
    if was.set_of(product) is some(set) {
      if not is_same_set(was, now, set) { return :shipped_set(set) }
    } else if now.set_of(product) is not none {
      return :shipped_into_set(product)
    }

    if now.ordered(product) < units { return :below_shipped(product, units) }
  }

  none
}

// A line that has shipped units keeps them and its set, or its lack of one, and that set keeps just
// the lines that it had.
spec fn is_line_kept(gone: [Parcel], was: Basket, now: Basket, product: Product) -> Bool {
  set = was.set_of(product)
  packed(gone, product) == 0
    or (now.ordered(product) >= packed(gone, product)
      and now.set_of(product) == set
      and (set is none or every other: Product {
        (was.set_of(other) != set and now.set_of(other) != set)
          or was.lines.get(other) == now.lines.get(other)
      }))
}

proof fn sets_stay_whole(gone: [Parcel], was: Basket, now: Basket) {
  require every product: Product { is_line_kept(gone, was, now, product) }
  require every parcel in gone { keeps_sets_whole(parcel.contents, was) }
  claim every parcel in gone { keeps_sets_whole(parcel.contents, now) }

  prove every parcel in gone {
    every product, line in now.lines {
      every other, other_line in now.lines {
        if parcel.contents.has(product) and line.set is not none and line.set == other_line.set {
          parcel.units(other) == other_line.quantity
        }
      }
    }
  } by {
    if parcel.contents.has(product) and line.set is not none and line.set == other_line.set {
      prove packed(gone, product) >= parcel.units(product) > 0
      prove is_line_kept(gone, was, now, product)
      prove was.lines.get(product) == some(line) and was.lines.get(other) == some(other_line)
    }
  }
}

fn is_same_set(was: Basket, now: Basket, set: SetMark) -> Bool {
  Product.all.all(product => {
    is_member = was.set_of(product) == set or now.set_of(product) == set
    not is_member or was.lines.get(product) == now.lines.get(product)
  })
}

fn stock_objection(gone: [Parcel], stock: Stock) -> Refusal? {
  claim (result is none) == is_within_stock(gone, stock)

  for parcel in gone {
    from = parcel.departure
    for product in Product.all {
      units = units_gone(gone, product, from)
      if stock.received_by(product, from.warehouse, from.day) < units {
        return :stock_was_needed(product, from.warehouse, from.day, units)
      }
    }
  }

  proof days_between_are_safe(gone, stock)
  none
}

// What has shipped only grows on a day when a parcel leaves, and what has arrived never shrinks.
proof fn days_between_are_safe(gone: [Parcel], stock: Stock) {
  require every parcel in gone {
    every product: Product {
      shipped(gone, product, parcel.departure.warehouse, parcel.departure.day)
        <= arrived(stock, product, parcel.departure.warehouse, parcel.departure.day)
    }
  }

  claim is_within_stock(gone, stock)

  prove every product: Product {
    every warehouse: Warehouse {
      every day: Int {
        shipped(gone, product, warehouse, day) <= arrived(stock, product, warehouse, day)
      }
    }
  } by {
    spec earlier =
      gone.filter(it => it.departure.warehouse == warehouse and it.departure.day <= day)
    if earlier.map(it => it.departure.day).max() is some(last) {
      prove shipped(gone, product, warehouse, day) == shipped(gone, product, warehouse, last)
      prove arrived(stock, product, warehouse, last) <= arrived(stock, product, warehouse, day)
    } else {
      // Nothing has left that warehouse yet.
      prove shipped(gone, product, warehouse, day) == 0
    }
  }
}

pub fn Refusal.explained(self) -> Text {
  match self {
    :locked => "This order has been confirmed, so it can't be changed until it's revised."
    :changed_elsewhere => "Another tab has just changed this order. Look it over, and try again."
    :date_placed => "A revision keeps the date on which the order was placed."
    :below_shipped(product, units) =>
      "The order has to keep the {units} × {product.label} that it has already shipped."
    :shipped_set(set) => "{set.label} has already shipped, so it can't be changed or added to."
    :shipped_into_set(product) =>
      "{product.label} can't go in a set, since that line has units that have already shipped."
    :stock_was_needed(product, warehouse, day, units) => "{warehouse.label} had shipped {units} × {product.label} by {full_date(day)}, so it needs that stock by then."
  }
}
