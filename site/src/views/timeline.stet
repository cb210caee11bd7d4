// A row for each parcel, which shows it waiting for stock and then on the road.
import icons { Icon }
import ../rules/days { month_and_day, short_date }
import ../rules/quote { Quote }
import ../rules/scale { Scale }
import ../rules/shipment { Shipment }

pub view Timeline(quote: Quote, scale: Scale) {
  <div class="timeline">
    <div class="axis" aria-hidden="true">
      for day in scale.ticks() {
        <span style.left="{scale.middle_of(day)}%">{month_and_day(day, scale.first)}</span>
      }
    </div>
    <ol aria-label="What arrives when">
      for i, shipment in quote.shipments key i {
        <Journey shipment={shipment} number={i + 1} scale={scale}/>
      }
    </ol>
  </div>
}

view Journey(shipment: Shipment, number: Int, scale: Scale) {
  from = shipment.parcel.departure
  leaves = if shipment.is_shipped { "Left" } else { "Leaves" }

  <li data-warehouse={from.warehouse.name}>
    <span class="who">
      <b>"Parcel {number}"</b> " {from.warehouse.label}"
      if shipment.is_shipped { " " <span class="badge success">"Shipped"</span> }
    </span>
    <div class="track">
      for day in scale.weekend_days() {
        <i class="weekend" style.left="{scale.start_of(day)}%" style.width="{scale.width(1)}%"></i>
      }
      if shipment.awaited() is some(product) {
        <span
          class="bar waiting"
          data-tip="Waiting for {product.label}"
          style.left="{scale.middle_of(scale.first)}%"
          style.width="{scale.width(from.day - scale.first)}%"
        >
          <Icon name={icons.hourglass}/>
          <span><span class="sr-only">"Waiting for "</span>{product.label}</span>
        </span>
      }
      <span
        class="bar moving"
        data-tip="{leaves} {from.warehouse.label} on {short_date(from.day, scale.first)}"
        style.left="{scale.middle_of(from.day)}%"
        style.width="{scale.width(from.arrives() - from.day)}%"
      >
        <Icon name={icons.truck}/>
      </span>
    </div>
    <span class="when">{short_date(from.arrives(), scale.first)}</span>
  </li>
}
