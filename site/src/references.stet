// The highest order number that this browser has given. It's saved apart from the orders, so that
// no reference is given twice, whatever becomes of them.
import json
import storage
import ./rules/order { OrderNumber }

const highest_key = "highest number"

// It starts just before the opening example's number.
live saved = storage.slot(highest_key, OrderNumber(10_481), area: :unsent, shows_notice: false)

pub live highest_given = @saved.value
pub live is_unsaved = @saved.has_failed

// This asks the browser too, since a slot that has failed to save no longer follows other tabs.
pub fn read_highest() -> OrderNumber {
  @saved.read_again()
  stored = json.try_decode<OrderNumber>(Storage.get(:unsent, highest_key) else "")
  max(@highest_given, stored else @highest_given)
}

// Remembers that this number has been given. It also saves any that couldn't be saved before.
pub fn remember(number: OrderNumber) {
  if number > @highest_given or @is_unsaved { @saved.set(max(number, read_highest())) }
}
