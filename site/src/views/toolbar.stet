// What applies to the order as a whole: Undo, starting another, and warnings about it.
import icons { Icon }
import widgets/menus
import widgets/toasts
import ../desk
import ../rules/examples { Example }

pub view Toolbar(on.start) {
  fn start(example: Example?) {
    desk.start_order(example)
    toasts.show("Started order {desk.order.reference()}. The last one is kept in All orders.")
    on.start()
  }

  <div class="row toolbar">
    <button
      class="ghost icon"
      aria-label="Undo"
      data-tip="Undo"
      disabled={not desk.can_undo}
      on.click={desk.undo_change()}
    >
      <Icon name={icons.undo_2}/>
    </button>
    <button
      class="ghost icon"
      aria-label="Redo"
      data-tip="Redo"
      disabled={not desk.can_redo}
      on.click={desk.redo_change()}
    >
      <Icon name={icons.redo_2}/>
    </button>
    <menus.Menu aria-label="New order">
      view label() {
        <Icon name={icons.plus}/><span class="wide-only">"New order"</span>
      }
      <menus.MenuItem on.click={start(none)}>"Empty basket"</menus.MenuItem>
      <hr/>
      for example in Example.all {
        <menus.MenuItem on.click={start(example)}>"Example: {example.title}"</menus.MenuItem>
      }
    </menus.Menu>
  </div>
}

pub view UnreadableOrder() {
  if not desk.is_unreadable { return }

  <div class="alert warning" role="alert">
    if desk.is_opening_example {
      "The saved order couldn't be read, so this is an example."
    } else {
      "Some saved orders couldn't be read, and are missing from the list."
    }
  </div>
}
