// The screen on which an agent builds the basket, and sees what becomes of it.
import icons { Icon }
import ../desk
import ../rules/catalog { dollars }
import ../rules/choices
import ../rules/scale { Scale }
import ../rules/shipment { parcels_of }
import ../rules/wording
import ./plan_picker { PlanPicker }
import ./timeline { Timeline }
import ./basket_panel { BasketPanel }
import ./charges { Ledger, TermsPanel }
import ./parcels { Parcels, Unavailable }

pub view OrderScreen(on.see_confirmation) {
  <div class="workspace">
    <fieldset class="column" disabled={desk.is_locked}><BasketPanel/><TermsPanel/></fieldset>
    <div class="column">
      if desk.basket.lines.is_empty() {
        <div class="empty nothing-yet">
          <Icon name={icons.package_open}/>
          <h2>"The basket is empty"</h2>
          <p>"Add a product to see which parcel it comes in, when, and what that will charge."</p>
        </div>
      } else if not desk.quote.shipments.is_empty() {
        <Plans on.see_confirmation={on.see_confirmation()}/>
      }
      <Parcels quote={desk.quote}/>
      <Unavailable quote={desk.quote}/>
      if not desk.quote.shipments.is_empty() { <Ledger quote={desk.quote}/> }
    </div>
  </div>
}

view Plans(on.see_confirmation) {
  live offered = if desk.is_locked { [] } else { desk.plans.flat_map(plan => plan.parcels) }
  live scale = Scale.covering(parcels_of(desk.quote.shipments) + @offered, desk.order_day)

  <section class="panel" aria-label="Plans">
    <header>
      <hgroup>
        <h2>
          if desk.is_locked { "What arrives when" } else { "Sooner, or fewer parcels?" }
        </h2>
        <p id="plans-note">
          if desk.is_locked {
            "This is the plan that was confirmed. To change anything, revise the order."
          } else if desk.plans.size == 1 {
            "There's nothing to give up: the soonest plan also has the fewest parcels."
          } else {
            "The total is {dollars(desk.quote.charge.total())} whichever you choose."
          }
        </p>
      </hgroup>
      <button class="primary" on.click={on.see_confirmation()}>
        "See the confirmation"<Icon name={icons.arrow_right}/>
      </button>
    </header>
    if not desk.is_locked { <PlanPicker scale={@scale}/> }
    <Timeline quote={desk.quote} scale={@scale}/>
    if not desk.is_locked { <Delays/> }
  </section>
}

view Delays() {
  live delays = choices.delays(desk.plans[desk.chosen], desk.plans[0])

  <p class="row delays" role="status">
    if @delays.is_empty() {
      <span class="muted">"Everything that's available comes as soon as it can."</span>
    } else {
      <span class="muted">"Held back to save parcels:"</span>
      for i, delay in @delays key i { <span class="badge warning">{wording.delay(delay)}</span> }
    }
  </p>
}
