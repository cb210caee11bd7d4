// How long a parcel takes from each warehouse to this order's customer.
import ../desk
import ../steps
import ../rules/catalog { Warehouse }
import ../rules/travel { TravelDays }
import ./number_fields { WholeField }

pub view TravelPanel() {
  <section class="panel travel" aria-label="Travel times">
    <hgroup>
      <h2>"Travel times"</h2>
      <p>"Working days from each warehouse to this customer."</p>
      if not desk.shipped.is_empty() { <p>"The parcels that have shipped keep their dates."</p> }
    </hgroup>
    <div class="times">
      for warehouse in Warehouse.all {
        <label data-warehouse={warehouse.name}>
          {warehouse.label}
          <WholeField
            aria-label="Working days from {warehouse.label}"
            number={desk.order.travel.days_from(warehouse)}
            of={TravelDays.of}
            disabled={desk.is_locked}
            on.set={set_days(warehouse, value)}
          />
        </label>
      }
    </div>
  </section>
}

fn set_days(warehouse: Warehouse, days: TravelDays) {
  steps.change(order => order.travel.set(warehouse, days))
}
