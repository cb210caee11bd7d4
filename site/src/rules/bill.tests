import ./choices { plans_for }
import ./helpers { basket_of, monday, stock_of }
import ./travel { usual_times }

const terms = Terms { discount: :percent(10), tax_rate: 8.25, delivery_fee: 10 }

// Three mugs at $12.50, which come one at a time, and a lamp that never does.
fn three_mugs() -> List<Plan> {
  stock = stock_of([(:mug, :reno, 1, 0), (:mug, :reno, 1, 1), (:mug, :reno, 1, 2)])
  plans_for(basket_of([(:mug, 3, none), (:lamp, 1, none)]), stock, usual_times, monday)
}

test "the odd cents go to the first of equal parcels, and what's unavailable isn't charged" {
  bill = bill_for(three_mugs()[0], terms)

  // The tax is 8.25% of 33.75, which is 2.784.
  expect bill.whole == Charge { goods: 37.50, discount: 3.75, tax: 2.78, delivery: 10 }
  expect bill.parcels == [
    Charge { goods: 12.50, discount: 1.25, tax: 0.93, delivery: 3.34 },
    Charge { goods: 12.50, discount: 1.25, tax: 0.93, delivery: 3.33 },
    Charge { goods: 12.50, discount: 1.25, tax: 0.92, delivery: 3.33 },
  ]
  expect bill.whole.total() == 46.53
}

test "an odd cent goes to the largest remainder, and not to the first or the dearest parcel" {
  // The exact shares are 1.1, 2.8 and 6.1 cents.
  expect share(0.10, [11, 28, 61]) == [0.01, 0.03, 0.06]
}

test "the total is the same in every plan" (any_terms: Terms) {
  plans = three_mugs()
  total = bill_for(plans[0], any_terms).whole.total()
  expect plans.size == 3
  for plan in plans {
    expect bill_for(plan, any_terms).parcels.sum(charge => charge.total()) == total
  }
}

test "half a cent rounds up" {
  expect percent_of(0.10, 5) == 0.01
  expect percent_of(0.10, 4.999) == 0
}

test "a discount stops at the price of the goods" {
  charge = order_charge(37.50, Terms { ..terms, discount: :amount(50) })
  expect charge == Charge { goods: 37.50, discount: 37.50, tax: 0, delivery: 10 }
}

test "there's no delivery fee if nothing is sent" {
  bill = bill_for(Plan(basket_of([(:lamp, 1, none)]), stock_of([]), usual_times, monday), terms)
  expect bill.parcels.is_empty() and bill.whole.total() == 0
}

// The opening example's first three parcels, which leave a lamp of $64.00 to send.
const three_parcels = Charge { goods: 586.97, discount: 58.70, tax: 36.98, delivery: 11.68 }

fn opening_terms(discount: Discount) -> Terms {
  Terms { discount, tax_rate: 7, delivery_fee: 12.95 }
}

test "the last parcel takes what's left of the discount, as far as its goods go" {
  for (percent, discount, tax) in [
    (Percent(10), Usd(6.40), Usd(4.03)), (15, 38.95, 1.75), (25, 64, 0),
  ] {
    expect charge_left(64, three_parcels, opening_terms(:percent(percent)))
      == Charge { goods: 64, discount, tax, delivery: 1.27 }
  }
}

test "a discount, a tax or a fee that's lowered takes nothing back from a later parcel" {
  none_at_all = Terms { discount: :percent(0), tax_rate: 0, delivery_fee: 0 }
  expect charge_left(64, three_parcels, none_at_all) == Charge { ..no_charge, goods: 64 }
}

test "tax is on the goods less the discount that has really been given" {
  // 7% of $650.97 less $58.70 is $41.46, of which $36.98 has been charged.
  expect charge_left(64, three_parcels, opening_terms(:percent(0))).tax == 4.48
}

test "with nothing left to send, nothing more is charged" (any_terms: Terms) {
  expect charge_left(0, three_parcels, any_terms) == no_charge
}

test "a refund is what the parcels charge beyond the terms, and is never owed by the customer" {
  expect refund_due(three_parcels, opening_terms(:percent(10))) == 0
  charged = Charge { goods: 586.97, discount: 45.08, tax: 37.93, delivery: 11.68 }
  expect refund_due(charged, opening_terms(:amount(50))) == 3.99
}
