// Which changes to an order are turned down.
import ./order { Order }

pub type Refusal = locked | changed_elsewhere

// Why an order can't be changed from `before` to `after`, if it can't.
pub fn objection(before: Order, after: Order) -> Refusal? {
  if before.is_locked() or after.confirmed != before.confirmed { return :locked }
  none
}

pub fn Refusal.explained(self) -> Text {
  match self {
    :locked => "This order has been confirmed, so it can't be changed until it's revised."
    :changed_elsewhere => "Another tab has just changed this order. Look it over, and try again."
  }
}
