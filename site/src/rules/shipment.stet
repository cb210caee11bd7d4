// A parcel as the customer is told of it, with its charge.
import ./bill { Bill, Charge, adds_up, is_sound, sum_of }
import ./catalog { Product }
import ./days { Day }
import ./parcel { Parcel }

pub data Shipment {
  parcel: Parcel,
  charge: Charge,

  // For each product that the parcel has to wait for, the day on which its stock is due.
  stock_due: Map<Product, Day> = Map(),
  is_shipped: Bool = false,

  // Until it has one of its own, it goes by its order's. address.stet says when it gets one.
  address: Text? = none,
} where is_sound(charge) and Day.of(parcel.departure.day) is not none

pub fn Shipment.day(self) -> Int { @parcel.departure.day }

// The product whose stock comes last, if the parcel has to wait for any.
pub fn Shipment.awaited(self) -> Product? {
  if @is_shipped { return none }
  @stock_due.keys().max_by(product => @stock_due[product])
}

pub fn shipped_among(shipments: [Shipment]) -> List<Shipment> {
  shipments.filter(shipment => shipment.is_shipped)
}

pub fn parcels_of(shipments: [Shipment]) -> List<Parcel> {
  shipments.map(shipment => shipment.parcel)
}

pub fn charge_for(shipments: [Shipment]) -> Charge {
  claim adds_up(Bill { whole: result, parcels: shipments.map(shipment => shipment.charge) })
  claim is_sound(result)

  sum_of(shipments.map(shipment => shipment.charge))
}
