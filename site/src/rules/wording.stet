// Sentences that the screens and the confirmation share.
import ./bill { Charge }
import ./catalog { Product, Usd, dollars }
import ./choices { Delay, total_wait }
import ./days
import ./parcel { Parcel, arrival_span }
import ./quote { Quote, Shortage }
import ./shipment { Shipment, parcels_of }
import ./stock { Stock }

pub const revised_sharing = "Any parcel that had shipped before this revision keeps its charge. The others share what's left of the discount, tax and delivery fee, by the value of their goods."

// "4 ×", or "4 of 6 ×" if the rest of the line is somewhere else.
pub fn portion(quantity: Int, ordered: Int) -> Text {
  if quantity == ordered { "{quantity} ×" } else { "{quantity} of {ordered} ×" }
}

pub fn reason(shortage: Shortage) -> Text {
  match shortage.cause {
    :out_of_stock => "Out of stock, with no more on the way."
    :set_is_short(set, member) if member == shortage.product =>
      "There aren't enough to complete {set.label}."
    :set_is_short(set, member) => "{set.label} can't be completed: {member.label} is short."
    :set_is_scattered(set) =>
      "{set.label} has to travel together, and no one warehouse has all of it."
  }
}

pub fn parcel_count(count: Int) -> Text { count.with_noun("parcel", "parcels") }

pub fn ships(shipment: Shipment) -> Str {
  if shipment.is_shipped { "Shipped" } else { "Ships" }
}

pub fn item_count(count: Int) -> Text { count.with_noun("item", "items") }

pub fn availability(stock: Stock, product: Product, day: Int) -> Text {
  now = stock.in_all_by(product, day)
  later = stock.in_all(product) - now
  match (now, later) {
    (0, 0) => "sold out"
    (_, 0) => "{now.with_commas()} in stock"
    (0, _) => "{later.with_commas()} on the way"
    else => "{now.with_commas()} in stock, {later.with_commas()} on the way"
  }
}

// As in "Mar 3 – Mar 16", for a plan that has a parcel.
pub fn arrival_range(parcels: [Parcel], order_day: Int) -> Text {
  (first, last) = arrival_span(parcels)
  days.date_range(first, last, order_day)
}

// The mean time from the order to the doorstep, for a plan that has a parcel.
pub fn average_wait(parcels: [Parcel], order_day: Int) -> Text {
  units = parcels.sum(parcel => parcel.unit_count())
  "{(F64(total_wait(parcels, order_day)) / F64(units)).to_fixed(1)} days"
}

pub fn delay(held: Delay) -> Text {
  "{held.quantity} × {held.product.label}, {held.days.with_noun("day", "days")} later"
}

pub fn deduction(amount: Usd) -> Text {
  if amount == 0 { dollars(amount) } else { "-{dollars(amount)}" }
}

// The parts of a charge, each with its label.
pub fn breakdown(charge: Charge) -> List<(Text, Text)> {
  [(Text("Goods"), dollars(charge.goods))] + shares(charge)
}

pub fn shares(charge: Charge) -> List<(Text, Text)> {
  [
    ("Discount", deduction(charge.discount)),
    ("Tax", dollars(charge.tax)),
    ("Delivery", dollars(charge.delivery)),
  ]
}

// The whole order in a line, as in "2 parcels, arriving Mar 3 – Mar 16. 1 item unavailable."
pub fn outcome(quote: Quote) -> Text {
  if quote.basket.lines.is_empty() { return "the basket is empty." }
  if quote.shipments.is_empty() { return "nothing in the basket can be sent." }
  range = arrival_range(parcels_of(quote.shipments), quote.order_day)
  sent = "{parcel_count(quote.shipments.size)}, arriving {range}."
  missing = quote.shortages.sum(shortage => shortage.quantity)
  if missing == 0 { sent } else { "{sent} {item_count(missing)} unavailable." }
}

// Typed text as it's printed, with no blank lines or spaces at the ends of lines.
pub fn filled_lines(text: Str) -> List<Text> {
  text.lines().map(line => Text(line.trim())).filter(line => not line.is_empty())
}
