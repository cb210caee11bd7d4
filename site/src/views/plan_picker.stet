// The choice between getting things sooner and getting fewer parcels.
import ../desk
import ../rules/choices { Preference }
import ../rules/plan { Plan }
import ../rules/scale { Scale }
import ../rules/wording

pub view PlanPicker(scale: Scale) {
  <div class="plans" role="radiogroup" aria-label="Delivery plan">
    for position, plan in desk.plans key position {
      <label class="plan">
        <input
          type="radio"
          name="plan"
          aria-label="{title(position, desk.plans.size)}: {wording.parcel_count(plan.parcels.size)}"
          checked={position == desk.chosen}
          on.change={choose(position)}
        />
        <span class="title">{title(position, desk.plans.size)}</span>
        <strong>{wording.parcel_count(plan.parcels.size)}</strong>
        <Arrivals plan={plan} scale={scale}/>
        <span class="range">{wording.arrival_range(plan.parcels, desk.order_day)}</span>
        <small>"Average wait {wording.average_wait(plan)}"</small>
      </label>
    }
  </div>
}

fn title(position: Int, count: Int) -> Str {
  if count == 1 { return "Soonest and fewest" }
  if position == 0 {
    "Soonest"
  } else if position == count - 1 {
    "Fewest parcels"
  } else {
    "In between"
  }
}

fn choose(position: Int) {
  preference = Preference.of(desk.plans, position)
  desk.change(order => order.preference = preference)
}

// A little box for each parcel on the day that it comes. Those that come together are stacked.
view Arrivals(plan: Plan, scale: Scale) {
  <span class="arrivals" aria-hidden="true">
    for i, parcel in plan.parcels key i {
      day = parcel.departure.arrives()
      below = plan.parcels[..i].count(other => other.departure.arrives() == day)
      <i
        data-warehouse={parcel.departure.warehouse.name}
        style.left="{scale.middle_of(day)}%"
        style.bottom="{below * 7}px"
      ></i>
    }
  </span>
}
