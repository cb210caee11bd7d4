// All that an agent enters, which is what's saved and what Undo brings back.
import json { Json }
import ./basket { Basket }
import ./bill { Terms }
import ./choices { Preference }
import ./days { Day, EnteredDate }
import ./parcel { Parcel }
import ./quote { Shortage }
import ./revision { Revision, outline_of }
import ./shipment { Shipment, parcels_of, shipped_among }
import ./stock { Stock }
import ./travel { TravelTimes, usual_times }

pub type OrderNumber = Int where 1 <= it

pub data Order is Json {
  number: OrderNumber,
  date: EnteredDate,
  customer: Text = "",
  address: Text = "",
  basket: Basket = Basket {},
  stock: Stock,
  travel: TravelTimes = usual_times,
  terms: Terms,
  preference: Preference = :soonest,

  // A draft has none.
  confirmed: Confirmed? = none,
}

// What the customer was last told. It's kept, and not worked out again, so it can't drift.
pub data Confirmed {
  shipments: List<Shipment>,
  shortages: List<Shortage>,

  // The first confirmation has none.
  revision: Revision? = none,

  // It's there only while the order is being revised.
  reopened: Reopened? = none,
}

// The date of the revision that's under way, and the entries that discarding it brings back. A
// record shared with Order would either nest what's saved, or need unwrapping at every use.
pub data Reopened {
  day: Day,
  customer: Text,
  address: Text,
  basket: Basket,
  stock: Stock,
  travel: TravelTimes = usual_times,
  terms: Terms,
  preference: Preference,
}

// Sets aside an order's entries, for a revision that begins on that day.
pub fn Reopened.new(order: Order, day: Day) -> Reopened {
  // Every field but these three comes back. So if one is added to Order, this isn't proved until
  // it's been set aside here, and is restored below.
  claim every revised: Order {
    identical(result.restore(revised), Order {
      ..order,
      number: revised.number,
      date: revised.date,
      confirmed: revised.confirmed,
    })
  }

  Reopened {
    day,
    customer: order.customer,
    address: order.address,
    basket: order.basket,
    stock: order.stock,
    travel: order.travel,
    terms: order.terms,
    preference: order.preference,
  }
}

pub fn Reopened.restore(self, take revised: Order) -> Order {
  Order {
    ..revised,
    customer: @customer,
    address: @address,
    basket: @basket,
    stock: @stock,
    travel: @travel,
    terms: @terms,
    preference: @preference,
  }
}

pub table Status | label: Str {
  draft          | "Draft"
  confirmed      | "Confirmed"
  revising       | "Being revised"
  shipped        | "Shipped"
}

pub fn Order.status(self) -> Status {
  confirmed = @confirmed else return :draft
  if confirmed.reopened is not none { return :revising }
  parcels = confirmed.shipments
  if not parcels.is_empty() and parcels.all(it => it.is_shipped) { :shipped } else { :confirmed }
}

pub fn Order.is_locked(self) -> Bool {
  @confirmed is some(confirmed) and confirmed.reopened is none
}

pub fn Order.reopened(self) -> read Reopened? { (try @confirmed).reopened }

// The day from which the unshipped units are planned.
pub fn Order.plan_day(self) -> Int {
  claim if @confirmed is none { result == @date.day_number() }
  claim if @confirmed is some(confirmed) and confirmed.reopened is some(it) { result == it.day }

  if @reopened() is some(reopened) { reopened.day } else { @day() }
}

// The revision that's under way, or else the one that was last confirmed.
pub fn Order.revision(self) -> Revision? {
  confirmed = try @confirmed
  reopened = confirmed.reopened else return confirmed.revision

  Revision {
    number: (confirmed.revision?.number else 0) + 1,
    day: reopened.day,
    before: outline_of(reopened.basket, confirmed.shipments, reopened.address),
  }
}

pub fn Order.shipped_parcels(self) -> List<Parcel> {
  confirmed = @confirmed else return []
  parcels_of(shipped_among(confirmed.shipments))
}

pub fn Order.day(self) -> Int { @date.day_number() }

pub fn Order.reference(self) -> Text { "AF-{@number.zero_pad(5)}" }

// An empty draft for the next customer, with the same stock, tax rate and delivery fee. They live
// somewhere else, so the travel times start afresh.
pub fn Order.next(take self, number: OrderNumber, today: EnteredDate) -> Order {
  terms = Terms { ..@terms, discount: :percent(0) }
  Order { number, date: today, stock: @stock, travel: usual_times, terms, confirmed: none }
}
