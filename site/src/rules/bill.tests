import ./choices { plans_for }
import ./helpers { basket_of, monday, stock_of }

const terms = Terms { discount: :percent(10), tax_rate: 8.25, delivery_fee: 10 }

// Three mugs at $12.50, which come one at a time, and a lamp that never does.
fn three_mugs() -> List<Plan> {
  stock = stock_of([(:mug, :reno, 1, 0), (:mug, :reno, 1, 1), (:mug, :reno, 1, 2)])
  plans_for(basket_of([(:mug, 3, none), (:lamp, 1, none)]), stock, monday)
}

test "the odd cents go to the first of equal parcels, and what's unavailable isn't charged" {
  bill = bill_for(three_mugs()[0], terms)

  // The tax is 8.25% of 33.75, which is 2.784.
  expect bill.order == Charge { goods: 37.50, discount: 3.75, tax: 2.78, delivery: 10 }
  expect bill.parcels == [
    Charge { goods: 12.50, discount: 1.25, tax: 0.93, delivery: 3.34 },
    Charge { goods: 12.50, discount: 1.25, tax: 0.93, delivery: 3.33 },
    Charge { goods: 12.50, discount: 1.25, tax: 0.92, delivery: 3.33 },
  ]
  expect bill.order.total() == 46.53
}

test "an odd cent goes to the largest remainder, and not to the first or the dearest parcel" {
  // The exact shares are 1.1, 2.8 and 6.1 cents.
  expect share(0.10, [11, 28, 61]) == [0.01, 0.03, 0.06]
}

test "the total is the same in every plan" (any_terms: Terms) {
  plans = three_mugs()
  total = bill_for(plans[0], any_terms).order.total()
  expect plans.size == 3
  for plan in plans {
    expect bill_for(plan, any_terms).parcels.sum(charge => charge.total()) == total
  }
}

test "half a cent rounds up" {
  expect percent_of(0.10, 5) == 0.01
  expect percent_of(0.10, 4.999) == 0
}

test "a discount stops at the price of the goods" {
  charge = order_charge(37.50, Terms { ..terms, discount: :amount(50) })
  expect charge == Charge { goods: 37.50, discount: 37.50, tax: 0, delivery: 10 }
}

test "there's no delivery fee if nothing is sent" {
  bill = bill_for(Plan(basket_of([(:lamp, 1, none)]), stock_of([]), monday), terms)
  expect bill.parcels.is_empty() and bill.order.total() == 0
}
