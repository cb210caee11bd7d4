// The confirmation's words and figures. The printed sheet and the plain text both lay out one
// Letter, so they can't tell the customer different things.
import ./address { is_same_text, other_address }
import ./catalog { Product, dollars }
import ./days { full_date }
import ./order { Order }
import ./quote { Quote }
import ./revision { Promise, Revision, changed_products, outline_of }
import ./shipment { Shipment, charge_for, shipped_among }
import ./wording { filled_lines }

pub data Entry { key label: Text, detail: Text }

pub data ParcelSection {
  key title: Text,
  arrives: Text,

  // It's empty unless the parcel goes somewhere other than the order's address.
  address: List<Text>,
  notes: List<Text>,
  items: List<Entry>,
  shares: List<Entry>,
  charge: Entry,
}

pub data Change { key label: Text, details: List<Text> }

// `summary` is there only if the list of changes is empty.
pub data RevisionSection { title: Text, summary: Text?, changes: List<Change> }

pub data Letter {
  reference: Text,
  date: Text,
  revision: RevisionSection?,

  // The heading's warning, on a draft or a revision that's under way.
  caveat: Text?,
  recipient: List<Text>,
  headline: Text,
  opening: Text,
  parcels: List<ParcelSection>,
  unavailable: List<Entry>,
  totals: List<Entry>,
  total: Entry,

  // What has been charged and what's still to be, once a parcel has shipped.
  balance: List<Entry>,
  footnotes: List<Text>,
}

pub fn letter_for(order: Order, quote: Quote) -> Letter {
  revision = order.revision()
  is_revised = revision is not none

  Letter {
    reference: order.reference(),
    date: full_date(order.day()),
    revision: revision.map(it => revision_section(it, order, quote)),
    caveat: if order.is_locked() { none } else { "Not yet confirmed" },
    recipient: filled_lines("{order.customer}\n{order.address}"),
    headline: headline(quote, is_revised),
    opening: opening(quote),
    parcels: List.filled_by(
      quote.shipments.size,
      i => section(order, quote, quote.shipments[i], i + 1),
    ),
    unavailable: quote.shortages.map(shortage => {
      Entry {
        label: item(quote, shortage.product, shortage.quantity),
        detail: wording.reason(shortage),
      }
    }),
    totals: entries(wording.breakdown(quote.charge)),
    total: Entry { label: "Order total", detail: dollars(quote.charge.total()) },
    balance: balance(quote),
    footnotes: footnotes(quote, is_revised),
  }
}

fn revision_section(revision: Revision, order: Order, quote: Quote) -> RevisionSection {
  (before, now) = (revision.before, outline_of(quote.basket, quote.shipments, order.address))
  var changes = changed_products(before, now).map(product => {
    compared(product.label, promised(before.promise_of(product)), promised(now.promise_of(product)))
  })

  if before.total != now.total {
    changes.push(compared("Order total", dollars(before.total), dollars(now.total)))
  }

  if not is_same_text(order.address, before.address) {
    details: List<Text> = if now.address.is_empty() { ["None is given."] } else { now.address }
    changes.push(Change { label: "New address", details })
  }

  // A revision that's discarded leaves its number to the next.
  name = if order.is_locked() { "Revision {revision.number}" } else { "Proposed revision" }

  RevisionSection {
    title: "{name}, dated {full_date(revision.day)}",
    summary: if changes.is_empty() {
      "Nothing has changed in your items, their arrival dates, the total or the address."
    } else {
      none
    },
    changes,
  }
}

fn compared(label: Str, before: Str, now: Str) -> Change {
  Change { label, details: ["Before: {before}", "Now: {now}"] }
}

// As in "6 ordered; 4 arriving Tue, Jan 12, 2027; 2 unavailable".
fn promised(promise: Promise) -> Text {
  if promise.ordered == 0 { return "not in the order" }
  var parts: List<Text> = ["{promise.ordered} ordered"]
  for day, units in promise.arrivals { parts.push("{units} arriving {full_date(day)}") }
  if promise.unavailable() > 0 { parts.push("{promise.unavailable()} unavailable") }
  parts.join("; ")
}

fn headline(quote: Quote, is_revised: Bool) -> Text {
  if quote.basket.lines.is_empty() {
    return if is_revised {
      "There's nothing left in this order"
    } else {
      "There's nothing in this order yet"
    }
  }

  if quote.shipments.is_empty() { return "We're sorry, we can't send this order" }
  "Your order is coming in {wording.parcel_count(quote.shipments.size)}"
}

// A parcel that costs nothing doesn't show on the customer's statement, so it isn't counted.
fn opening(quote: Quote) -> Text {
  total = dollars(quote.charge.total())
  charges = match quote.shipments.count(shipment => shipment.charge.total() > 0) {
    0 => "Your card won't be charged."
    1 => "We charge for a parcel when it ships, so you'll see one charge of {total} on your card."
    count => "We charge for each parcel when it ships, so you'll see {count} charges on your card. Together they come to {total}."
  }

  missing = quote.shortages.sum(shortage => shortage.quantity)
  if missing == 0 or quote.shipments.is_empty() { return charges }
  "{charges} We're sorry that we can't send {wording.item_count(missing)}, listed below."
}

fn section(order: Order, quote: Quote, shipment: Shipment, number: Int) -> ParcelSection {
  from = shipment.parcel.departure
  var notes: List<Text> = [
    "{wording.ships(shipment)} from {from.warehouse.label} on {full_date(from.day)}.",
  ]
  if shipment.awaited() is some(product) { notes.push("Waiting for stock: {product.label}.") }

  ParcelSection {
    title: "Parcel {number} of {quote.shipments.size}{if shipment.is_shipped { " (shipped)" } else { "" }}",
    arrives: "Arrives {full_date(from.arrives())}",
    address: filled_lines(other_address(shipment, order) else ""),
    notes,
    items: shipment.parcel.contents.map((product, quantity) => {
      Entry { label: item(quote, product, quantity), detail: dollars(product.price * quantity) }
    }),
    shares: entries(wording.shares(shipment.charge)),
    charge: Entry {
      label: "Charged on {full_date(from.day)}",
      detail: dollars(shipment.charge.total()),
    },
  }
}

fn item(quote: Quote, product: Product, quantity: Int) -> Text {
  name = "{wording.portion(quantity, quote.basket.ordered(product))} {product.label}"
  if quote.basket.set_of(product) is some(set) { "{name} ({set.label})" } else { name }
}

fn entries(pairs: [(Text, Text)]) -> List<Entry> {
  pairs.map(((label, detail)) => Entry { label, detail })
}

fn balance(quote: Quote) -> List<Entry> {
  shipped = shipped_among(quote.shipments)
  if shipped.is_empty() { return [] }
  charged = charge_for(shipped).total()

  [
    Entry { label: "Charged so far", detail: dollars(charged) },
    Entry { label: "Still to be charged", detail: dollars(quote.charge.total() - charged) },
  ]
}

fn footnotes(quote: Quote, is_revised: Bool) -> List<Text> {
  var notes = List<Text>()
  if quote.shipments.size > 1 and is_revised {
    notes.push(wording.revised_sharing)
  } else if quote.shipments.size > 1 {
    notes.push(
      "Extra parcels cost you nothing. The order's discount, tax and delivery fee are shared among them by the value of their goods."
    )
  }

  if quote.basket.lines.any((_, line) => line.set is not none) {
    notes.push("Items in the same set travel together.")
  }

  notes
}
