// Sentences that the screens and the confirmation share.
import ./catalog { Product }
import ./quote { Shortage }
import ./stock { Stock }

// "4 ×", or "4 of 6 ×" if the rest of the line is somewhere else.
pub fn portion(quantity: Int, ordered: Int) -> Text {
  if quantity == ordered { "{quantity} ×" } else { "{quantity} of {ordered} ×" }
}

pub fn reason(shortage: Shortage) -> Text {
  match shortage.cause {
    :out_of_stock => "Out of stock, with no more on the way."
    :set_is_short(set, member) if member == shortage.product =>
      "There aren't enough to complete {set.label}."
    :set_is_short(set, member) => "{set.label} can't be completed: {member.label} is short."
    :set_is_scattered(set) =>
      "{set.label} has to travel together, and no one warehouse has all of it."
  }
}

pub fn parcel_count(count: Int) -> Text { count.with_noun("parcel", "parcels") }

pub fn item_count(count: Int) -> Text { count.with_noun("item", "items") }

pub fn availability(stock: Stock, product: Product, day: Int) -> Text {
  now = stock.in_all_by(product, day)
  later = stock.in_all(product) - now
  match (now, later) {
    (0, 0) => "sold out"
    (_, 0) => "{now.with_commas()} in stock"
    (0, _) => "{later.with_commas()} on the way"
    else => "{now.with_commas()} in stock, {later.with_commas()} on the way"
  }
}
