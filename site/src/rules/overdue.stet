// The parcels that a revision plans again, though their day has gone by.
import ./order { Order }
import ./shipment { Shipment }

// A parcel of the last confirmation, with the number that it had there.
pub data Overdue { key number: Int, shipment: Shipment }

// The unmarked parcels that were to ship before the revision's date, and may really have gone.
pub fn overdue(order: Order) -> List<Overdue> {
  confirmed = order.confirmed else return []
  reopened = confirmed.reopened else return []
  var found = List<Overdue>()
  for i, shipment in confirmed.shipments {
    if not shipment.is_shipped and shipment.day() < reopened.day {
      found.push(Overdue { number: i + 1, shipment })
    }
  }

  found
}
