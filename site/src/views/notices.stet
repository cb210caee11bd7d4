// What the agent should know about their work, whichever screen is showing.
import ../desk
import ../saving
import ../steps
import ../rules/address { out_of_reach }
import ../rules/catalog { Usd, dollars }
import ../rules/days { full_date }
import ../rules/overdue { Overdue, overdue }

// Pressing a button ends an entry, which may bring a notice or take one away. That would move the
// button before it's released, so the notices wait. A release isn't always heard, hence the limit.
pub action hold_still() {
  restart if running

  await sleep(1s)
}

pub fn let_go() { hold_still.stop() }

pub view Notices() {
  var is_unsaved = saving.is_unsaved
  var stale_day = desk.stale_day
  var refund = desk.refund
  live replanned = overdue(desk.order)
  live misdirected = out_of_reach(desk.order, desk.quote)

  task follow_order {
    run while not hold_still.running
    restart on saving.is_unsaved, desk.stale_day, desk.refund

    @is_unsaved = saving.is_unsaved
    @stale_day = desk.stale_day
    @refund = desk.refund
  }

  if saving.is_unreadable { <Unreadable/> }
  if @is_unsaved { <Unsaved/> }
  if @stale_day is some(day) { <StaleDate day={day}/> }
  if not @replanned.is_empty() { <Replanned parcels={@replanned}/> }
  if not @misdirected.is_empty() { <Misdirected numbers={@misdirected}/> }
  if @refund > 0 { <Refund amount={@refund}/> }
}

view Unreadable() {
  <div class="alert warning" role="alert">
    if saving.is_opening_example {
      "The saved order couldn't be read, so this is an example."
    } else {
      "Some saved orders couldn't be read, and are missing from the list."
    }
  </div>
}

view Unsaved() {
  <div class="alert danger unsaved" role="alert">
    <span>
      if saving.is_overtaken {
        <b>"Your changes in this tab can't be kept."</b>
        " They couldn't be saved, and another tab has changed the orders since."
        " Copy what you need, and then reload the page."
      } else {
        <b>"Your changes aren't saved."</b>
        " This browser's storage is full or blocked."
        " Delete orders in All orders, in this tab, or let this site store data."
        " Until this warning goes, copy what you need before you reload or close the page."
      }
    </span>
  </div>
}

// An order keeps its date, so that its confirmation doesn't change overnight.
view StaleDate(day: Int) {
  <div class="alert warning" role="status">
    <span>
      if desk.order.status() == :draft {
        "This order is dated {full_date(day)}, so its parcels are planned from then."
      } else {
        "This revision is dated {full_date(day)}, so its unshipped parcels are planned from then."
      }
    </span>
    <button class="small" on.click={steps.plan_from_today()}>"Plan from today"</button>
  </div>
}

view Replanned(parcels: [Overdue]) {
  <div class="alert warning replanned" role="status">
    <ul>
      for parcel in parcels {
        from = parcel.shipment.parcel.departure
        items = parcel.shipment.parcel.contents.map((product, units) => "{units} × {product.label}")
        <li>
          <b>
            "Parcel {parcel.number} of the last confirmation isn't marked as shipped, so it's being planned again."
          </b>
          " It was to leave {from.warehouse.label} on {full_date(from.day)}, with {items.join(", ")}."
        </li>
      }
    </ul>
    <span>"If a parcel has really gone, discard the revision and mark it first."</span>
  </div>
}

view Misdirected(numbers: [Int]) {
  names = numbers.map(number => "{number}")
  last = names.last() else return
  subject = if names.size == 1 {
    "Parcel {last} has"
  } else {
    "Parcels {names[..names.size - 1].join(", ")} and {last} have"
  }

  <div class="alert warning misdirected" role="status">
    <span>
      <b>"{subject} already shipped, and won't go to the new address."</b>
      " Parcels are numbered here as they are in this revision."
    </span>
  </div>
}

// The page isn't told when a refund is made, so a later revision's figure includes it.
view Refund(amount: Usd) {
  <div class="alert warning refund" role="status">
    <span>
      <b>"Refund {dollars(amount)} by hand."</b>
      " The parcels charge that much more than these goods and terms call for."
      " Take off anything that's already been refunded on this order."
      " The confirmation doesn't mention it."
    </span>
  </div>
}
