// A card for each parcel, and one for whatever can't be sent.
import icons { Icon }
import ../desk
import ../rules/basket { SetMark }
import ../rules/catalog { Product, dollars }
import ../rules/days { month_and_day, short_date }
import ../rules/quote { Quote, Shipment }
import ../rules/wording
import ./parts { Picture, SetBadge }

pub view Parcels(quote: Quote) {
  <div class="parcels">
    for shipment in quote.shipments { <ParcelCard quote={quote} shipment={shipment}/> }
  </div>
}

view ParcelCard(quote: Quote, shipment: Shipment) {
  from = shipment.parcel.departure
  order_day = quote.plan.order_day

  <article
    class="parcel"
    data-warehouse={from.warehouse.name}
    aria-label="Parcel {shipment.number}"
  >
    <header>
      <p class="origin">
        <span>"Parcel {shipment.number} of {quote.shipments.size}"</span>
        <span>"From {from.warehouse.label}"</span>
      </p>
      <h3>"Arrives {short_date(from.arrives(), order_day)}"</h3>
    </header>
    <ul>
      for product, quantity in shipment.parcel.contents key product {
        <li>
          <Picture product={product}/>
          <div>
            <span class="item">
              "{wording.portion(quantity, quote.plan.basket.ordered(product))} {product.label}"
            </span>
            <StockNote day={quote.stocked_on(shipment, product)} order_day={order_day}/>
            <SetBadge set={quote.plan.basket.set_of(product)}/>
          </div>
        </li>
      }
    </ul>
    <footer>
      <span><b class="ships">"Ships {short_date(from.day, order_day)}"</b>"Charged that day"</span>
      <strong>{dollars(shipment.charge.total())}</strong>
    </footer>
  </article>
}

view StockNote(day: Int, order_day: Int) {
  if day > order_day {
    <small class="warning">"Stock due {month_and_day(day, order_day)}"</small>
  } else {
    <small class="muted">"On the shelf"</small>
  }
}

pub view Unavailable(quote: Quote) {
  if quote.shortages.is_empty() { return }

  <section class="unavailable" aria-label="Unavailable">
    <h3><Icon name={icons.package_x}/>"Unavailable, and not charged"</h3>
    <ul>
      for shortage in quote.shortages {
        product = shortage.product
        <li>
          <Picture product={product}/>
          <div>
            <span class="item">
              "{wording.portion(shortage.quantity, quote.plan.basket.ordered(product))} {product.label}"
            </span>
            <small>{wording.reason(shortage)}</small>
          </div>
        </li>
      }
    </ul>
    <div class="row remedies">
      for set in quote.sets_to_split() {
        <button class="small" on.click={split(set)}>"Let {set.label} travel separately"</button>
      }
    </div>
  </section>
}

fn split(set: SetMark) { desk.change(order => order.basket.split(set)) }
