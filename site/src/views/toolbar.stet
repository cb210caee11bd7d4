// The buttons that every screen has: Undo, Redo and New order.
import icons { Icon }
import widgets/menus
import widgets/toasts
import ../desk
import ../history
import ../steps
import ../rules/examples { Example }

pub view Toolbar(on.start) {
  fn start(example: Example?) {
    steps.start_order(example)
    toasts.show("Started order {desk.order.reference()}. The last one is kept in All orders.")
    on.start()
  }

  <div class="row toolbar">
    <button
      class="ghost icon"
      aria-label="Undo"
      data-tip="Undo"
      disabled={not history.can_undo}
      on.click={steps.undo()}
    >
      <Icon name={icons.undo_2}/>
    </button>
    <button
      class="ghost icon"
      aria-label="Redo"
      data-tip="Redo"
      disabled={not history.can_redo}
      on.click={steps.redo()}
    >
      <Icon name={icons.redo_2}/>
    </button>
    <menus.Menu aria-label="New order">
      view label() {
        <Icon name={icons.plus}/><span class="wide-only">"New order"</span>
      }
      <menus.MenuItem on.click={start(none)}>"Empty basket"</menus.MenuItem>
      <hr/>
      for example in Example.all {
        <menus.MenuItem on.click={start(example)}>"Example: {example.title}"</menus.MenuItem>
      }
    </menus.Menu>
  </div>
}
