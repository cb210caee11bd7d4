// What the agent should know about the open order, whichever screen is showing.
import ../desk
import ../rules/days { full_date }

// Pressing a button ends an entry, which may bring a notice or take one away. That would move the
// button before it's released, so the notices wait. A release isn't always heard, hence the limit.
pub action hold_still() {
  restart if running

  await sleep(1s)
}

pub fn let_go() { hold_still.stop() }

pub view Notices() {
  var stale_day = desk.stale_day

  task follow_order {
    run while not hold_still.running
    restart on desk.stale_day

    @stale_day = desk.stale_day
  }

  if @stale_day is some(day) { <StaleDate day={day}/> }
}

// An order keeps its date, so that its confirmation doesn't change overnight.
view StaleDate(day: Int) {
  <div class="alert warning" role="status">
    <span>
      if desk.order.status() == :draft {
        "This order is dated {full_date(day)}, so its parcels are planned from then."
      } else {
        "This revision is dated {full_date(day)}, so its unshipped parcels are planned from then."
      }
    </span>
    <button class="small" on.click={desk.plan_from_today()}>"Plan from today"</button>
  </div>
}
