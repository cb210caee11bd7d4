// Which order is open, where it stands, and what can be done with it next.
import icons { Icon }
import ../desk
import ../rules/moves { can_confirm }
import ../rules/order { Status }

// Undo or another tab can open another order, so every screen says whose it is.
pub view StatusBar() {
  <div class="status-bar" tabindex="-1">
    <p id="open-order"><b role="status">{desk.order.reference()}</b>" {desk.order.customer}"</p>
    <span id="order-status" role="status"><StatusBadge status={desk.order.status()}/></span>
    <div class="row moves">
      if not desk.is_locked {
        <button
          class="small"
          disabled={not can_confirm(desk.order, desk.quote)}
          on.click={desk.advance(:confirm)}
        >
          <Icon name={icons.check}/>"Confirm the order"
        </button>
      }
    </div>
  </div>
}

table tone(status: Status) -> Literal {
  :draft     => ""
  :confirmed => "primary"
  :revising  => "warning"
  :shipped   => "success"
}

pub view StatusBadge(status: Status) { <span class="badge {tone(status)}">{status.label}</span> }
