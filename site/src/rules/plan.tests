import ./helpers { basket_of, monday, stock_of }
import ./travel { usual_times }

fn sent(basket: Basket, stock: Stock, departures: [(Warehouse, Int)]) -> Plan {
  var plan = Plan(basket, stock, usual_times, monday)
  for (warehouse, wait) in departures {
    plan.send(Departure(warehouse, monday + wait, usual_times))
  }

  plan
}

fn listed(contents: Contents) -> Text {
  contents.map((product, quantity) => "{quantity} {product.name}").join(", ")
}

fn packing_list(plan: Plan) -> List<Text> { plan.parcels.map(parcel => listed(parcel.contents)) }

test "a line is spread over parcels as its stock comes, and the rest is unavailable" {
  stock = stock_of([(:mug, :reno, 2, 0), (:mug, :reno, 3, 2), (:mug, :dallas, 1, 0)])
  plan = sent(basket_of([(:mug, 10, none)]), stock, [(:dallas, 0), (:reno, 1), (:reno, 2)])
  expect packing_list(plan) == ["1 mug", "2 mug", "3 mug"]
  expect listed(plan.unavailable()) == "4 mug"
}

test "a set waits for its last unit, and other things go ahead" {
  basket = basket_of([(:turntable, 1, :a), (:speaker, 2, :a), (:record, 1, none)])
  stock = stock_of([
    (:turntable, :reno, 1, 0), (:speaker, :reno, 1, 0), (:speaker, :reno, 4, 3),
    (:record, :reno, 9, 0),
  ])
  plan = sent(basket, stock, [(:reno, 0), (:reno, 3), (:reno, 4)])
  expect packing_list(plan) == ["1 record", "1 turntable, 2 speaker"]
  expect plan.unavailable().is_empty()
}

test "a set that no one warehouse has all of is unavailable" {
  basket = basket_of([(:lamp, 1, :b), (:bulb, 2, :b)])
  stock = stock_of([(:lamp, :reno, 1, 0), (:bulb, :dallas, 2, 0)])
  plan = sent(basket, stock, [(:reno, 0), (:dallas, 0)])
  expect plan.parcels.is_empty()
  expect listed(plan.unavailable()) == "1 lamp, 2 bulb"
}

test "nothing leaves before the order or at the weekend" {
  stock = stock_of([(:mug, :reno, 2, 0)])
  expect sent(basket_of([(:mug, 1, none)]), stock, [(:reno, each(-3, 5, 6))]).parcels.is_empty()
}

test "a parcel is turned down unless it takes the order's travel time" {
  basket = basket_of([(:mug, 1, none)])
  var plan = Plan(basket, stock_of([(:mug, :reno, 1, 0)]), TravelTimes { reno: 1 }, monday)
  plan.send(Departure(:reno, monday, usual_times))
  expect plan.parcels.is_empty()
  plan.send(Departure(:reno, monday, plan.travel))
  expect plan.parcels.map(parcel => parcel.departure.arrives()) == [monday + 1]
}

test "an earlier parcel doesn't take the stock that a later one was given" {
  stock = stock_of([(:mug, :reno, 2, 0), (:mug, :reno, 1, 3)])
  plan = sent(basket_of([(:mug, 5, none)]), stock, [(:reno, 3), (:reno, 0)])
  expect packing_list(plan) == ["3 mug"]
}

test "a parcel is turned down if it would come before the last one, but not if it comes with it" {
  stock = stock_of([(:mug, :dallas, 1, 0), (:mug, :columbus, 1, 0)])
  basket = basket_of([(:mug, 2, none)])
  expect packing_list(sent(basket, stock, [(:dallas, 0), (:columbus, 0)])) == ["1 mug"]
  expect packing_list(sent(basket, stock, [(:dallas, 0), (:columbus, 1)])) == ["1 mug", "1 mug"]
}
