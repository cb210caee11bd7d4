// Which order is open, where it stands, and what can be done with it next.
import icons { Icon }
import ../desk
import ../steps
import ../rules/moves { can_confirm }
import ../rules/order { Status }

// Undo or another tab can open another order, so every screen says whose it is.
pub view StatusBar() {
  <div class="status-bar" tabindex="-1">
    <p id="open-order"><b role="status">{desk.order.reference()}</b>" {desk.order.customer}"</p>
    <span id="order-status" role="status"><StatusBadge status={desk.order.status()}/></span>
    <div class="row moves">
      match desk.order.status() {
        :draft => <Confirm label="Confirm the order"/>
        :confirmed | :shipped => <button class="small" on.click={steps.advance(:revise)}>
          <Icon name={icons.pencil}/>"Revise"
        </button>
        :revising => {
          <Confirm label="Confirm the revision"/>
          <button class="small" on.click={steps.advance(:discard)}>
            <Icon name={icons.x}/>"Discard the revision"
          </button>
        }
      }
    </div>
  </div>
}

view Confirm(label: Str) {
  <button
    class="small"
    disabled={not can_confirm(desk.order, desk.quote)}
    on.click={steps.advance(:confirm)}
  >
    <Icon name={icons.check}/>{label}
  </button>
}

table tone(status: Status) -> Literal {
  :draft     => ""
  :confirmed => "primary"
  :revising  => "warning"
  :shipped   => "success"
}

pub view StatusBadge(status: Status) { <span class="badge {tone(status)}">{status.label}</span> }
