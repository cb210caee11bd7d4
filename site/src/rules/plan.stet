// Packs a basket into parcels. The planner may propose any departures that it likes, since only the
// functions here can change a Plan, and each of them has to keep its claims.
import ./basket { Basket, Quantity, SetMark }
import ./catalog { Product, Warehouse }
import ./days
import ./parcel {
  Contents, Departure, Parcel, arrival, packed, shipped, taken, units_carried, units_in,
}
import ./stock { Stock, arrived }
import ./supply { has_whole_set, sendable, shippable }
import ./travel { TravelTimes }

pub type Plan {
  pub readonly basket: Basket,
  pub readonly stock: Stock,
  pub readonly travel: TravelTimes,
  pub readonly order_day: Int,
  pub readonly parcels: List<Parcel>,
}
  // No unit is packed twice, and nothing is packed that wasn't ordered.
  claim every product: Product { packed(@parcels, product) <= @basket.ordered(product) }
  claim is_within_stock(@parcels, @stock)
  claim every parcel in @parcels { keeps_sets_whole(parcel.contents, @basket) }
  claim every parcel in @parcels { not parcel.contents.is_empty() }
  claim every parcel in @parcels { parcel.departure.day >= @order_day }
  claim every parcel in @parcels { not days.is_weekend(parcel.departure.day) }
  claim every parcel in @parcels { parcel.departure.is_timed_by(@travel) }
  // The parcels are in the order that they arrive.
  claim every later in 0..@parcels.size {
    every earlier in 0..later {
      arrival(@parcels[earlier].departure) <= arrival(@parcels[later].departure)
    }
  }
  // Each parcel takes all that it can of what the earlier ones left.
  claim every at, parcel in @parcels {
    leaves_nothing_behind(@parcels[..at + 1], parcel.departure, @basket, @stock)
  }

// There's no day by which a warehouse has shipped more than it has received.
pub spec fn is_within_stock(parcels: [Parcel], stock: Stock) -> Bool {
  every product: Product {
    every warehouse: Warehouse {
      every day: Int {
        shipped(parcels, product, warehouse, day) <= arrived(stock, product, warehouse, day)
      }
    }
  }
}

// A parcel that has any unit of a set has every unit of it.
pub spec fn keeps_sets_whole(contents: Contents, basket: Basket) -> Bool {
  every product, line in basket.lines {
    every other, other_line in basket.lines {
      if contents.has(product) and line.set is not none and line.set == other_line.set {
        units_in(contents, other) == other_line.quantity
      }
    }
  }
}

// If these parcels lack any of a line, the warehouse has shipped all of it that it could by that
// day.
pub spec fn leaves_nothing_behind(
  parcels: [Parcel],
  from: Departure,
  basket: Basket,
  stock: Stock,
) -> Bool {
  every product: Product {
    packed(parcels, product) == basket.ordered(product)
      or shipped(parcels, product, from.warehouse, from.day)
        >= shippable(basket, stock, product, from.warehouse, from.day)
  }
}

pub fn Plan.new(basket: Basket, stock: Stock, travel: TravelTimes, order_day: Int) -> Plan {
  Plan { basket, stock, travel, order_day, parcels: [] }
}

// A parcel can leave on any working day since the order, unless it would overtake an earlier one.
// It has to take the order's travel time.
pub spec fn can_follow(
  parcels: [Parcel],
  departure: Departure,
  travel: TravelTimes,
  order_day: Int,
) -> Bool {
  departure.day >= order_day
    and departure.is_timed_by(travel)
    and not days.is_weekend(departure.day)
    and every parcel in parcels { arrival(parcel.departure) <= arrival(departure) }
}

fn Plan.can_send(self, departure: Departure) -> Bool {
  claim result == can_follow(@parcels, departure, @travel, @order_day)

  if departure.day < @order_day or days.is_weekend(departure.day) { return false }
  if not departure.is_timed_by(@travel) { return false }
  last = @parcels.last() else return true
  last.departure.arrives() <= departure.arrives()
}

// Sends a parcel with all that's still to go and is ready at that warehouse, if there's any.
pub fn Plan.send(edit self, departure: Departure) {
  claim identical(@basket, old @basket) and identical(@stock, old @stock)
  claim @travel == old @travel and @order_day == old @order_day

  claim identical(@parcels, old @parcels)
    or (@parcels.last() is some(sent)
      and sent.departure == departure
      and identical(@parcels, old @parcels + [sent]))

  // That holds even if there was nothing to send.
  claim if can_follow(old @parcels, departure, @travel, @order_day) {
    leaves_nothing_behind(@parcels, departure, @basket, @stock)
  }

  if not @can_send(departure) { return }
  proof earlier_parcels_have_left(@parcels, departure, @travel)
  contents = @contents_for(departure)
  if contents.is_empty() { return }
  parcel = Parcel { departure, contents }
  proof stays_within_stock(@parcels, parcel, @stock)
  @parcels.push(parcel)
}

// The units that no parcel carries.
pub fn Plan.unavailable(self) -> Contents {
  claim every product: Product {
    packed(@parcels, product) + units_in(result, product) == @basket.ordered(product)
  }

  var missing = Contents()
  for product, _ in @basket.lines {
    // Without this, the prover has to search a long time for it.
    invariant every other: Product {
      is_done = @basket.lines.has(other) and not _rest.has(other)
      units_in(missing, other)
        == if is_done { @basket.ordered(other) - packed(@parcels, other) } else { 0 }
    }

    if Quantity.of(@unpacked(product)) is some(quantity) { missing[product] = quantity }
  }

  missing
}

fn Plan.contents_for(self, departure: Departure) -> Contents {
  claim every product: Product { units_in(result, product) == @load(product, departure) }
  claim keeps_sets_whole(result, @basket)

  var contents = Contents()
  for product, _ in @basket.lines {
    invariant every other: Product {
      is_done = @basket.lines.has(other) and not _rest.has(other)
      units_in(contents, other) == if is_done { @load(other, departure) } else { 0 }
    }

    if Quantity.of(@load(product, departure)) is some(quantity) { contents[product] = quantity }
  }

  prove every product, line in @basket.lines {
    if line.set is some(set) {
      units_in(contents, product) == if @is_set_ready(set, departure) { line.quantity } else { 0 }
    }
  }

  contents
}

// How many units of a product go in the next parcel.
fn Plan.load(self, product: Product, departure: Departure) -> Int {
  claim 0 <= result <= @ready(product, departure)
  claim result + packed(@parcels, product) == @basket.ordered(product)
    or result + taken(@parcels, product, departure.warehouse)
      >= shippable(@basket, @stock, product, departure.warehouse, departure.day)

  proof sets_go_at_once(@parcels, @basket)
  prove every other: Product {
    0 <= taken(@parcels, other, departure.warehouse) <= packed(@parcels, other)
  }

  if @basket.set_of(product) is some(set) and not @is_set_ready(set, departure) { return 0 }
  @ready(product, departure)
}

fn Plan.is_set_ready(self, set: SetMark, departure: Departure) -> Bool {
  @basket.lines.all((product, line) => {
    line.set != set or @ready(product, departure) == line.quantity
  })
}

// The units that are still to go, as far as the warehouse has them to spare on that day.
fn Plan.ready(self, product: Product, departure: Departure) -> Int {
  spec unused = arrived(@stock, product, departure.warehouse, departure.day)
    - taken(@parcels, product, departure.warehouse)
  claim result == min(@basket.ordered(product) - packed(@parcels, product), max(unused, 0))

  var spare = @stock.received_by(product, departure.warehouse, departure.day)
  for parcel in @parcels {
    if parcel.departure.warehouse == departure.warehouse { spare -= parcel.units(product) }
  }

  min(@unpacked(product), max(spare, 0))
}

fn Plan.unpacked(self, product: Product) -> Int {
  claim result == @basket.ordered(product) - packed(@parcels, product)

  @basket.ordered(product) - units_carried(@parcels, product)
}

// A parcel that takes only spare stock can't cause a shortage on a later day, since stock only
// grows.
proof fn stays_within_stock(parcels: [Parcel], parcel: Parcel, stock: Stock) {
  spec from = parcel.departure

  require is_within_stock(parcels, stock)
  require every product: Product {
    parcel.units(product) == 0
      or parcel.units(product) + taken(parcels, product, from.warehouse)
        <= arrived(stock, product, from.warehouse, from.day)
  }

  claim is_within_stock(parcels + [parcel], stock)

  prove every product: Product {
    every day: Int {
      shipped(parcels, product, from.warehouse, day) <= taken(parcels, product, from.warehouse)
    }
  }

  prove every product: Product {
    every day: Int {
      if from.day <= day {
        arrived(stock, product, from.warehouse, from.day)
          <= arrived(stock, product, from.warehouse, day)
      }
    }
  }
}

// No plan at all sends more than `sendable`, so one that sends that much withholds nothing.
pub proof fn none_sends_more(plan: Plan, product: Product) {
  claim packed(plan.parcels, product) <= sendable(plan.basket, plan.stock, product)

  spec end = Int.max_value()
  prove packed(plan.parcels, product)
    == Warehouse.all.sum(warehouse => shipped(plan.parcels, product, warehouse, end))
  if plan.basket.set_of(product) is some(set) {
    prove every parcel in plan.parcels {
      if parcel.units(product) > 0 {
        has_whole_set(plan.basket, plan.stock, set, parcel.departure.warehouse, end)
      }
    } by {
      prove every other: Product {
        parcel.units(other) <= shipped(plan.parcels, other, parcel.departure.warehouse, end)
      }
    }
  }
}

// A plan's parcels from one warehouse all take as long, so they arrive in the order that they
// leave.
proof fn earlier_parcels_have_left(parcels: [Parcel], next: Departure, travel: TravelTimes) {
  require not days.is_weekend(next.day) and next.is_timed_by(travel)
  require every parcel in parcels { parcel.departure.is_timed_by(travel) }
  require every parcel in parcels {
    not days.is_weekend(parcel.departure.day) and arrival(parcel.departure) <= arrival(next)
  }

  claim every product: Product {
    shipped(parcels, product, next.warehouse, next.day) == taken(parcels, product, next.warehouse)
  }
}

// Once any unit of a set is packed, all of it is.
pub proof fn sets_go_at_once(parcels: [Parcel], basket: Basket) {
  require every parcel in parcels { keeps_sets_whole(parcel.contents, basket) }
  claim every product, line in basket.lines {
    every other, other_line in basket.lines {
      if line.set is not none and line.set == other_line.set and packed(parcels, product) > 0 {
        packed(parcels, other) >= other_line.quantity
      }
    }
  }
}
