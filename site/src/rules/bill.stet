// Prices an order once, as a whole, and then shares its discount, tax and delivery fee among the
// parcels by the value of their goods. So the total is the same however the order is split.
import ./catalog { Product, Usd }
import ./parcel { Contents, Parcel, packed, units_in }
import ./plan { Plan }

pub type Amount = Usd
  where 0 <= it <= 100_000, "Enter an amount from 0 to 100,000, in dollars and cents."

pub type Rate = Decimal(3)
pub type Percent = Rate where 0 <= it <= 100, "Enter a percentage from 0 to 100."

pub type Discount = percent(Percent) | amount(Amount)

pub data Terms { discount: Discount, tax_rate: Percent, delivery_fee: Amount }

pub data Charge { goods: Usd, discount: Usd, tax: Usd, delivery: Usd }

pub const no_charge = Charge { goods: 0, discount: 0, tax: 0, delivery: 0 }

pub fn Charge.total(self) -> Usd {
  claim result.units == cents_due(self)

  @goods - @discount + @tax + @delivery
}

pub fn sum_of(charges: [Charge]) -> Charge {
  claim adds_up(Bill { whole: result, parcels: charges })

  proof totals_add_up(charges)
  Charge {
    goods: Usd.units(charges.sum(charge => charge.goods.units)),
    discount: Usd.units(charges.sum(charge => charge.discount.units)),
    tax: Usd.units(charges.sum(charge => charge.tax.units)),
    delivery: Usd.units(charges.sum(charge => charge.delivery.units)),
  }
}

// `parcels` has a charge for each of the plan's parcels, in the same order.
pub data Bill { whole: Charge, parcels: List<Charge> }

// 100%, in a Rate's units.
const whole_rate = 100_000

// `paid` is what the parcels that have already shipped were charged. It's no part of this bill.
pub fn bill_for(plan: Plan, terms: Terms, paid: Charge = no_charge) -> Bill {
  require is_sound(paid)
  claim result.parcels.size == plan.parcels.size
  claim adds_up(result)
  claim result.whole == charge_left(value_of_sent(plan), paid, terms)
  claim if paid == no_charge { follows_terms(result.whole, terms) }

  claim every i, charge in result.parcels {
    charge.goods.units == cents_for(plan.parcels[i].contents) and is_fair(charge, result.whole)
  }

  proof values_add_up(plan.parcels)
  values = plan.parcels.map(parcel => value_of(parcel.contents).units)
  share_out(charge_left(value_of_sent(plan), paid, terms), values)
}

fn share_out(whole: Charge, values: [Int]) -> Bill {
  proved require is_sound(whole) and whole.goods.units == values.sum()
  proved require values.all(value => value >= 0)
  claim result.whole == whole and result.parcels.size == values.size
  claim adds_up(result)
  claim every i, charge in result.parcels {
    charge.goods.units == values[i] and is_fair(charge, whole)
  }

  discounts = share(whole.discount, values)
  taxes = share(whole.tax, values)
  fees = share(whole.delivery, values)
  var parcels = List<Charge>()
  for i, value in values {
    invariant parcels.size == i
    invariant parcels.sum(charge => charge.goods.units) == values[..i].sum()
    invariant parcels.sum(charge => charge.discount.units) == discounts[..i].sum(part => part.units)
    invariant parcels.sum(charge => charge.tax.units) == taxes[..i].sum(part => part.units)
    invariant parcels.sum(charge => charge.delivery.units) == fees[..i].sum(part => part.units)

    goods = Usd.units(value)
    parcels.push(Charge { goods, discount: discounts[i], tax: taxes[i], delivery: fees[i] })
  }

  proof totals_add_up(parcels)
  Bill { whole, parcels }
}

// A charge is never a refund, and nothing is charged where there are no goods.
pub fn is_sound(charge: Charge) -> Bool {
  0 <= charge.discount <= charge.goods
    and charge.tax >= 0
    and charge.delivery >= 0
    and (charge.goods > 0 or (charge.tax == 0 and charge.delivery == 0))
}

// Each of a parcel's shares is less than a cent from its exact proportion.
pub spec fn is_fair(parcel: Charge, whole: Charge) -> Bool {
  is_sound(parcel)
    and is_near(parcel.discount, whole.discount, parcel.goods.units, whole.goods.units)
    and is_near(parcel.tax, whole.tax, parcel.goods.units, whole.goods.units)
    and is_near(parcel.delivery, whole.delivery, parcel.goods.units, whole.goods.units)
}

pub spec fn is_near(part: Usd, amount: Usd, weight: Int, whole: Int) -> Bool {
  if amount == 0 { part == 0 } else { (part.units * whole - amount.units * weight).abs() < whole }
}

// The parcels' charges come to the order's total, and so does each of their parts.
pub spec fn adds_up(bill: Bill) -> Bool {
  bill.parcels.sum(charge => cents_due(charge)) == cents_due(bill.whole)
    and bill.parcels.sum(charge => charge.goods.units) == bill.whole.goods.units
    and bill.parcels.sum(charge => charge.discount.units) == bill.whole.discount.units
    and bill.parcels.sum(charge => charge.tax.units) == bill.whole.tax.units
    and bill.parcels.sum(charge => charge.delivery.units) == bill.whole.delivery.units
}

pub spec fn cents_due(charge: Charge) -> Int {
  charge.goods.units - charge.discount.units + charge.tax.units + charge.delivery.units
}

// An order's discount, tax and delivery fee are those that were agreed for its goods.
pub spec fn follows_terms(charge: Charge, terms: Terms) -> Bool {
  is_discount_right = match terms.discount {
    :percent(percent) => is_rounded(charge.discount.units, charge.goods.units, percent)
    :amount(amount) => charge.discount == if amount <= charge.goods { amount } else { charge.goods }
  }

  is_discount_right
    and is_rounded(charge.tax.units, charge.goods.units - charge.discount.units, terms.tax_rate)
    and charge.delivery == if charge.goods == 0 { 0 } else { terms.delivery_fee }
}

// `part` is that percentage of `whole` to the nearest cent, and half a cent goes up.
pub spec fn is_rounded(part: Int, whole: Int, percent: Percent) -> Bool {
  // A Percent's units are thousandths, so this is in hundred-thousandths of a cent.
  excess = part * 100_000 - whole * percent.units
  -50_000 < excess <= 50_000
}

// The tax is on the goods after their discount, and not on delivery.
pub fn order_charge(goods: Usd, terms: Terms) -> Charge {
  require goods >= 0
  claim follows_terms(result, terms)
  claim result.goods == goods and is_sound(result)
  claim if goods == 0 { result == no_charge }

  discount: Usd = match terms.discount {
    :percent(percent) => percent_of(goods, percent)
    :amount(amount) => min(amount, goods)
  }

  delivery: Usd = if goods == 0 { 0 } else { terms.delivery_fee }
  Charge { goods, discount, tax: percent_of(goods - discount, terms.tax_rate), delivery }
}

// What's left to charge for the goods that are still to be sent.
pub fn charge_left(goods: Usd, paid: Charge, terms: Terms) -> Charge {
  require goods >= 0 and is_sound(paid)
  claim result.goods == goods and is_sound(result)
  claim if paid == no_charge { result == order_charge(goods, terms) }
  claim if goods == 0 { result == no_charge } else { is_what_is_left(result, paid, terms) }

  // Shipping some of an order first costs the customer nothing, unless those parcels took more of
  // something than the whole order now does, or left more discount than there are goods for.
  claim if goods > 0 and order_charge(paid.goods + goods, terms) returns whole {
    if 0 <= whole.discount - paid.discount <= goods
        and paid.tax <= whole.tax
        and paid.delivery <= whole.delivery {
      cents_due(paid) + cents_due(result) == cents_due(whole)
    }
  }

  if goods == 0 { return no_charge }
  whole = order_charge(paid.goods + goods, terms)
  discount = min(max(whole.discount - paid.discount, 0), goods)
  tax = percent_of(whole.goods - paid.discount - discount, terms.tax_rate)

  Charge {
    goods,
    discount,
    tax: max(tax - paid.tax, 0),
    delivery: max(whole.delivery - paid.delivery, 0),
  }
}

// Each part is the whole order's, less what has been paid, and is never below 0. The discount stops
// at the unshipped goods, and the tax is on all the goods less the discount that's really given.
pub spec fn is_what_is_left(left: Charge, paid: Charge, terms: Terms) -> Bool {
  goods = paid.goods.units + left.goods.units
  given = paid.discount.units + left.discount.units
  is_discount_right = every due: Int {
    is_due = match terms.discount {
      :percent(percent) => is_rounded(due, goods, percent)
      :amount(amount) => due == min(amount.units, goods)
    }

    if is_due {
      left.discount.units == min(max(due - paid.discount.units, 0), left.goods.units)
    }
  }

  is_tax_right = every due: Int {
    if is_rounded(due, goods - given, terms.tax_rate) {
      left.tax.units == max(due - paid.tax.units, 0)
    }
  }

  is_discount_right
    and is_tax_right
    and left.delivery.units == max(terms.delivery_fee.units - paid.delivery.units, 0)
}

// How much more an order's parcels charge than a draft's would, for the same goods and terms.
pub fn refund_due(charged: Charge, terms: Terms) -> Usd {
  require is_sound(charged)
  claim result.units == max(cents_due(charged) - cents_due(order_charge(charged.goods, terms)), 0)

  // Nobody is refunded more than they're charged.
  claim 0 <= result.units <= cents_due(charged)

  max(charged.total() - order_charge(charged.goods, terms).total(), 0)
}

fn percent_of(amount: Usd, percent: Percent) -> Usd {
  require amount >= 0
  claim result.units == (amount.units * percent.units + whole_rate / 2) / whole_rate
  claim 0 <= result <= amount

  amount.mul_div(percent.units, whole_rate, :half_up) else panic("a part fits if the whole does")
}

fn share(amount: Usd, weights: [Int]) -> List<Usd> {
  proved require amount >= 0 and weights.all(weight => weight >= 0)
  proved require amount == 0 or weights.sum() > 0
  claim result.size == weights.size and result.sum(part => part.units) == amount.units
  claim every i, part in result {
    part >= 0 and (amount.units > weights.sum() or part.units <= weights[i])
  }

  claim every i, part in result { weights[i] > 0 or part == 0 }
  claim every i, part in result { is_near(part, amount, weights[i], weights.sum()) }

  if amount == 0 { return List.filled(weights.size, Usd(0)) }
  amount.split_by_weights(weights) else panic("there are goods to share it by")
}

// What the basket is worth without the units that are unavailable.
pub fn value_of_sent(plan: Plan) -> Usd {
  claim result >= 0
  claim result.units
    == Product.all.sum(product => product.price.units * packed(plan.parcels, product))

  missing = plan.unavailable()
  Usd.units(Product.all.sum(product => {
    product.price.units * (plan.basket.ordered(product) - units_in(missing, product))
  }))
}

fn value_of(contents: Contents) -> Usd {
  claim result.units == cents_for(contents) and result >= 0

  Usd.units(Product.all.sum(product => product.price.units * units_in(contents, product)))
}

pub spec fn cents_for(contents: Contents) -> Int {
  Product.all.sum(product => product.price.units * units_in(contents, product))
}

// Adding up the goods by parcel gives the same as adding them up by product.
proof fn values_add_up(parcels: [Parcel]) {
  claim parcels.sum(parcel => cents_for(parcel.contents))
    == Product.all.sum(product => product.price.units * packed(parcels, product))
}

proof fn totals_add_up(charges: [Charge]) {
  claim charges.sum(charge => cents_due(charge))
    == charges.sum(charge => charge.goods.units)
      - charges.sum(charge => charge.discount.units)
      + charges.sum(charge => charge.tax.units)
      + charges.sum(charge => charge.delivery.units)
}
