// Which parcels go somewhere other than the order's address.
import ./order { Order }
import ./quote { Quote }
import ./revision { filled_lines }
import ./shipment { Shipment }

// A parcel's address, if it isn't the order's.
pub fn other_address(shipment: Shipment, order: Order) -> Text? {
  address = try shipment.address
  if is_same_place(address, order.address) { none } else { address }
}

// The numbers of the parcels that won't go to the new address, while a revision is changing it.
pub fn out_of_reach(order: Order, quote: Quote) -> List<Int> {
  var numbers = List<Int>()
  if is_same_place(order.address, order.confirmed_address()) { return numbers }
  for i, shipment in quote.shipments {
    if other_address(shipment, order) is not none { numbers.push(i + 1) }
  }

  numbers
}

// Spaces still part the words, since "1 23rd St" isn't "12 3rd St".
fn is_same_place(first: Str, second: Str) -> Bool { tidied(first) == tidied(second) }

fn tidied(address: Str) -> List<Text> {
  filled_lines(address).map(line => line.words().list().join(" "))
}
