import random
import ./basket { Quantity, SetMark }
import ./catalog { Product, Warehouse }
import ./days
import ./helpers { basket_of, monday, random_order, random_times, stock_of }
import ./travel { usual_times }

fn outline(plan: Plan) -> Text {
  plan.parcels
    .map(parcel => {
      "{parcel.unit_count()} {parcel.departure.warehouse.name} +{parcel.departure.day - monday}"
    })
    .join(", ")
}

fn wait_of(plan: Plan) -> Int { total_wait(plan.parcels, plan.order_day) }

fn three_waves() -> List<Plan> {
  basket = basket_of([(:mug, 4, none), (:lamp, 1, none), (:pot, 1, none)])
  stock = stock_of([(:mug, :columbus, 4, 0), (:lamp, :columbus, 1, 7), (:pot, :columbus, 1, 9)])
  plans_for(basket, stock, usual_times, monday)
}

test "each plan with one parcel fewer holds back whatever costs the least waiting" {
  expect three_waves().map(outline) == [
    "4 columbus +0, 1 columbus +7, 1 columbus +9",
    "4 columbus +0, 2 columbus +9",
    "6 columbus +9",
  ]
  expect three_waves().map(wait_of) == [28, 30, 66]
}

test "a plan's delays account for all of its extra waiting" (seed: u32) {
  (basket, stock, travel, order_day) = either_shop(seed)
  plans = plans_for(basket, stock, travel, order_day)
  for plan in plans {
    extra = delays(plan, plans[0]).sum(delay => delay.quantity * delay.days)
    expect extra == wait_of(plan) - wait_of(plans[0])
  }
}

test "a preference picks the plan that it was made from, or the nearest" {
  plans = three_waves()
  position = each(0..3)
  expect Preference.of(plans, position).pick(plans) == position
  expect Preference.at_most(7).pick(plans) == 0
  expect Preference.at_most(0).pick(plans) == 2
}

test "a near warehouse's delivery can beat a far one's shelf" {
  stock = stock_of([(:mug, :reno, 1, 0), (:mug, :columbus, 1, 1)])
  expect plans_for(basket_of([(:mug, 1, none)]), stock, usual_times, monday).map(outline)
    == ["1 columbus +1"]
}

test "stock that comes on a Saturday leaves on Monday" {
  stock = stock_of([(:mug, :reno, 1, 5)])
  expect plans_for(basket_of([(:mug, 1, none)]), stock, usual_times, monday).map(outline)
    == ["1 reno +7"]
}

test "with nothing to send there's one plan, which has no parcels" {
  basket = each(Basket {}, basket_of([(:mug, 1, none)]))
  expect plans_for(basket, Stock {}, usual_times, monday).map(outline) == [""]
}

test "forty deliveries on different days give a plan for each number of parcels" {
  lots = List.filled_by(40, i => (Product.all[i % 12], Warehouse.all[i % 3], 1 + i % 5, 7 * i))
  basket = basket_of(Product.all.map(product => (product, Quantity(999), none)))
  counts = plans_for(basket, stock_of(lots), usual_times, monday).map(plan => plan.parcels.size)
  expect counts == List.filled_by(38, i => 40 - i)
}

// A small shop in which products compete for the same few days and warehouses.
fn random_shop(seed: u32) -> (Basket, Stock, TravelTimes, Int) {
  var rng = random.new(seed), lines = List<(Product, Quantity, SetMark?)>()
  var lots = List<(Product, Warehouse, Int, Int)>()
  for product in Product.all[..4] {
    lines.push((product, Quantity(1 + rng.below(4)), SetMark.all[..2].get(rng.below(6))))
  }

  for lot in 0..12 {
    wait = if lot < 5 { 1 + rng.below(14) } else { 0 }
    lots.push((Product.all[rng.below(4)], Warehouse.all[rng.below(3)], 1 + rng.below(3), wait))
  }

  (basket_of(lines), stock_of(lots), random_times(edit rng), monday + rng.below(7))
}

// That shop, or one with up to twelve products and hundreds of each.
fn either_shop(seed: u32) -> (Basket, Stock, TravelTimes, Int) {
  if each(true, false) { return random_shop(seed) }
  order = random_order(seed, max_deliveries: 6)
  (order.basket, order.stock, order.travel, order.day())
}

// Packs every subset of the days on which a warehouse's stock changes.
fn every_plan(basket: Basket, stock: Stock, travel: TravelTimes, order_day: Int) -> List<Plan> {
  stocked = Warehouse.all.map(warehouse => (warehouse, order_day))
    + stock.deliveries.map(delivery => (delivery.warehouse, max(order_day, delivery.day())))
  departures = stocked
    .map(((warehouse, day)) => Departure(warehouse, days.first_working_day(day), travel))
    .sorted_by(departure => departure.arrives())
  var plans: List<Plan> = [Plan(basket, stock, travel, order_day)]
  for departure in departures {
    for at in 0..plans.size {
      var plan = plans[at]
      plan.send(departure)
      if plan.parcels.size > plans[at].parcels.size { plans.push(plan) }
    }
  }

  plans
}

fn units_sent(plan: Plan) -> Int { plan.parcels.sum(parcel => parcel.unit_count()) }

test "the plans on offer are exactly those that no other plan beats" (seed: u32) {
  set_time_limit(120s)
  (basket, stock, travel, order_day) = either_shop(seed)
  all = every_plan(basket, stock, travel, order_day)
  most = all.map(units_sent).max() else 0
  scores =
    all.filter(plan => units_sent(plan) == most).map(plan => (plan.parcels.size, wait_of(plan)))
  var unbeaten = List<(Int, Int)>()
  for score in scores.sorted() {
    if unbeaten.all(other => score.1 < other.1) { unbeaten.push(score) }
  }

  offered = plans_for(basket, stock, travel, order_day)
  expect offered.map(plan => (plan.parcels.size, wait_of(plan))) == unbeaten.reversed()
  expect offered.all(plan => units_sent(plan) == most)
}

// How many units could be with the customer by `day`, worked out from the stock alone.
fn possible_by(
  basket: Basket,
  stock: Stock,
  travel: TravelTimes,
  order_day: Int,
  product: Product,
  day: Int,
) -> Int {
  var units = 0
  for warehouse in Warehouse.all {
    for leaves in reverse order_day..day {
      if days.is_weekend(leaves) or Departure(warehouse, leaves, travel).arrives() > day {
        continue
      }

      together = if basket.set_of(product) is some(set) { basket.members(set) } else { [] }
      if together.all(
        other => stock.received_by(other, warehouse, leaves) >= basket.ordered(other)
      ) {
        units += stock.received_by(product, warehouse, leaves)
      }

      break
    }
  }

  min(units, basket.ordered(product))
}

test "in the first plan no unit could come sooner, and in all of them none is withheld" (
  seed: u32,
) {
  set_time_limit(120s)
  (basket, stock, travel, order_day) = either_shop(seed)
  plans = plans_for(basket, stock, travel, order_day)
  for product, line in basket.lines {
    for day in order_day..order_day + 40 {
      arrived = plans[0].parcels.filter(parcel => parcel.departure.arrives() <= day)
      expect arrived.sum(parcel => parcel.units(product))
        == possible_by(basket, stock, travel, order_day, product, day)
    }

    missing =
      line.quantity - possible_by(basket, stock, travel, order_day, product, order_day + 440)
    expect plans.all(plan => (plan.unavailable().get(product) else 0) == missing)
  }
}
