// An order confirmation builder, which divides a basket into parcels by warehouse and stock date.
import icons { Icon }
import widgets/shortcuts { Command }
import widgets/tooltips
import ./desk
import ./views/order_screen { OrderScreen }

type Shortcut = undo | redo

const commands = [
  Command { id: Shortcut.undo, label: "Undo", keys: "mod+z" },
  Command { id: Shortcut.redo, label: "Redo", keys: "mod+shift+z" },
]

view Page() {
  var listener = shortcuts.Listener()

  <div
    class="app"
    on.keydown={match @listener.press(event, commands) else return {
      :undo => desk.undo_change()
      :redo => desk.redo_change()
    }}
  >
    <header>
      <h1><img src="/icon.svg" alt=""/>"One Order, Several Parcels"</h1>
      <Tools/>
    </header>
    <main><OrderScreen/></main>
    <tooltips.Tooltips/>
  </div>
}

view Tools() {
  <div class="tools">
    <button
      class="ghost icon"
      aria-label="Undo"
      data-tip="Undo"
      disabled={not desk.can_undo}
      on.click={desk.undo_change()}
    >
      <Icon name={icons.undo_2}/>
    </button>
    <button
      class="ghost icon"
      aria-label="Redo"
      data-tip="Redo"
      disabled={not desk.can_redo}
      on.click={desk.redo_change()}
    >
      <Icon name={icons.redo_2}/>
    </button>
  </div>
}
