// Where each parcel goes, and when that becomes fixed.
//
// 1. A parcel that's being planned has no address of its own, and follows the order's.
// 2. Confirming fixes it at the order's address. The parcel needs no copy yet, since that address
//    is locked, and a revision keeps it in `Reopened`.
// 3. A revision plans the unshipped parcels afresh, and takes the shipped ones from
//    `confirmed_shipments`, which writes the address in. So once the revision is confirmed they
//    have their own, whatever the order's has become, and keep it even if a mark is taken off.
import ./coherence { marked }
import ./order { Order }
import ./quote { Quote }
import ./shipment { Shipment }
import ./wording { filled_lines }

// The parcels of the last confirmation, each with the address that it's fixed at.
pub fn confirmed_shipments(order: Order) -> List<Shipment> {
  claim identical(result.filter(shipment => shipment.is_shipped), marked(order))

  confirmed = order.confirmed else return []
  usual = confirmed_address(order)
  confirmed.shipments.map(it => Shipment { ..it, address: it.address else Text(usual) })
}

// The order's address as it was before any revision that's under way.
fn confirmed_address(order: Order) -> Str {
  if order.reopened() is some(reopened) { reopened.address } else { order.address }
}

// A parcel's address, if it isn't the order's.
pub fn other_address(shipment: Shipment, order: Order) -> Text? {
  address = try shipment.address
  if is_same_place(address, order.address) { none } else { address }
}

// The numbers of the parcels that won't go to the new address, while a revision is changing it.
pub fn out_of_reach(order: Order, quote: Quote) -> List<Int> {
  var numbers = List<Int>()
  if is_same_place(order.address, confirmed_address(order)) { return numbers }
  for i, shipment in quote.shipments {
    if other_address(shipment, order) is not none { numbers.push(i + 1) }
  }

  numbers
}

// Whether parcels reach the same door. Unlike `is_same_text`, this ignores a doubled space, which
// misdirects nothing. Spaces still part the words, since "1 23rd St" isn't "12 3rd St".
fn is_same_place(first: Str, second: Str) -> Bool { tidied(first) == tidied(second) }

fn tidied(address: Str) -> List<Text> {
  filled_lines(address).map(line => line.words().list().join(" "))
}

// Whether an address still prints as these lines, which decides if a revision lists it as new.
// Unlike `is_same_place`, this counts a doubled space. A confirmed revision's list of changes is
// worked out each time that it's shown, so ignoring one would alter what customers have been sent.
pub fn is_same_text(address: Str, printed: [Text]) -> Bool { filled_lines(address) == printed }
