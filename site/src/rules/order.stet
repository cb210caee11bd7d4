// All that an agent enters, which is what's saved and what Undo brings back.
import json { Json }
import ./basket { Basket }
import ./bill { Terms }
import ./choices { Preference }
import ./days { EnteredDate }
import ./stock { Stock }

pub type OrderNumber = Int where 1 <= it

pub data Order is Json {
  number: OrderNumber,
  date: EnteredDate,
  customer: Text = "",
  address: Text = "",
  basket: Basket = Basket {},
  stock: Stock,
  terms: Terms,
  preference: Preference = :soonest,
}

pub fn Order.day(self) -> Int { @date.day_number() }

pub fn Order.reference(self) -> Text { "AF-{@number.zero_pad(5)}" }

// An empty order for the next customer, with the same stock, tax rate and delivery fee.
pub fn Order.next(take self, number: OrderNumber, today: EnteredDate) -> Order {
  terms = Terms { ..@terms, discount: :percent(0) }
  Order { number, date: today, stock: @stock, terms }
}
