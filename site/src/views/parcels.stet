// A card for each parcel, and one for whatever can't be sent.
import icons { Icon }
import ../calendar
import ../desk
import ../steps
import ../rules/basket { SetMark }
import ../rules/catalog { Product, dollars }
import ../rules/days { month_and_day, short_date }
import ../rules/moves { can_toggle }
import ../rules/quote { Quote }
import ../rules/shipment { Shipment }
import ../rules/wording
import ./parts { Picture, SetBadge }

pub view Parcels(quote: Quote) {
  <div class="parcels">
    for i, shipment in quote.shipments key i {
      <ParcelCard quote={quote} shipment={shipment} number={i + 1}/>
    }
  </div>
}

view ParcelCard(quote: Quote, shipment: Shipment, number: Int) {
  from = shipment.parcel.departure
  order_day = quote.order_day

  <article class="parcel" data-warehouse={from.warehouse.name} aria-label="Parcel {number}">
    <header>
      <p class="origin">
        <span>"Parcel {number} of {quote.shipments.size}"</span>
        <span>"From {from.warehouse.label}"</span>
      </p>
      <h3>"Arrives {short_date(from.arrives(), order_day)}"</h3>
    </header>
    <ul>
      for product, quantity in shipment.parcel.contents key product {
        <li>
          <Picture product={product}/>
          <div>
            <span class="item">
              "{wording.portion(quantity, quote.basket.ordered(product))} {product.label}"
            </span>
            if not shipment.is_shipped {
              <StockNote due={shipment.stock_due.get(product)} order_day={order_day}/>
            }
            <SetBadge set={quote.basket.set_of(product)}/>
          </div>
        </li>
      }
    </ul>
    <footer>
      <span>
        <b class="ships">"{wording.ships(shipment)} {short_date(from.day, order_day)}"</b>
        "Charged that day"
      </span>
      <strong>{dollars(shipment.charge.total())}</strong>
    </footer>
    if desk.is_locked or shipment.is_shipped { <Mark shipment={shipment} number={number}/> }
  </article>
}

view Mark(shipment: Shipment, number: Int) {
  is_due = can_toggle(shipment, calendar.today.day_number())

  <label class="mark" class.is-shipped={shipment.is_shipped}>
    <input
      type="checkbox"
      aria-label="Mark parcel {number} as shipped"
      checked={shipment.is_shipped}
      disabled={not desk.is_locked or not is_due}
      on.change={steps.advance(:mark(number - 1, checked))}
    />
    if shipment.is_shipped {
      "Shipped"
    } else if is_due {
      "Mark as shipped"
    } else {
      "Mark from {month_and_day(shipment.day(), desk.order_day)}"
    }
  </label>
}

view StockNote(due: Int?, order_day: Int) {
  if due is some(day) {
    <small class="warning">"Stock due {month_and_day(day, order_day)}"</small>
  } else {
    <small class="muted">"On the shelf"</small>
  }
}

pub view Unavailable(quote: Quote) {
  if quote.shortages.is_empty() { return }

  <section class="unavailable" aria-label="Unavailable">
    <h3><Icon name={icons.package_x}/>"Unavailable, and not charged"</h3>
    <ul>
      for shortage in quote.shortages {
        product = shortage.product
        <li>
          <Picture product={product}/>
          <div>
            <span class="item">
              "{wording.portion(shortage.quantity, quote.basket.ordered(product))} {product.label}"
            </span>
            <small>{wording.reason(shortage)}</small>
          </div>
        </li>
      }
    </ul>
    <div class="row remedies">
      for set in quote.sets_to_split(desk.stock) {
        <button class="small" disabled={desk.is_locked} on.click={split(set)}>
          "Let {set.label} travel separately"
        </button>
      }
    </div>
  </section>
}

fn split(set: SetMark) { steps.change(order => order.basket.split(set)) }
