// The choice between getting things sooner and getting fewer parcels.
import ../desk
import ../steps
import ../rules/choices { Preference }
import ../rules/parcel { Parcel }
import ../rules/scale { Scale }
import ../rules/wording

pub view PlanPicker(scale: Scale) {
  <div class="plans" role="radiogroup" aria-label="Delivery plan">
    for position, plan in desk.plans key position {
      parcels = desk.shipped + plan.parcels
      <label class="plan">
        <input
          type="radio"
          name="plan"
          aria-label="{title(position, desk.plans.size)}: {wording.parcel_count(parcels.size)}"
          checked={position == desk.chosen}
          on.change={choose(position)}
        />
        <span class="title">{title(position, desk.plans.size)}</span>
        <strong>{wording.parcel_count(parcels.size)}</strong>
        <Arrivals parcels={parcels} scale={scale}/>
        <span class="range">{wording.arrival_range(parcels, desk.order_day)}</span>
        <small>"Average wait {wording.average_wait(parcels, desk.order_day)}"</small>
      </label>
    }
  </div>
}

fn title(position: Int, count: Int) -> Str {
  if count == 1 { return "Soonest and fewest" }
  if position == 0 {
    "Soonest"
  } else if position == count - 1 {
    "Fewest parcels"
  } else {
    "In between"
  }
}

fn choose(position: Int) {
  preference = Preference.of(desk.plans, position, shipped_count: desk.shipped.size)
  steps.change(order => order.preference = preference)
}

// A little box for each parcel on the day that it comes. Those that come together are stacked.
view Arrivals(parcels: [Parcel], scale: Scale) {
  <span class="arrivals" aria-hidden="true">
    for i, parcel in parcels key i {
      day = parcel.departure.arrives()
      below = parcels[..i].count(other => other.departure.arrives() == day)
      <i
        data-warehouse={parcel.departure.warehouse.name}
        style.left="{scale.middle_of(day)}%"
        style.bottom="{below * 7}px"
      ></i>
    }
  </span>
}
