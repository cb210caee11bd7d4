// An order confirmation builder, which divides a basket into parcels by warehouse and stock date.
import browser
import icons { Icon }
import widgets/shortcuts { Command }
import widgets/tabs
import widgets/toasts
import widgets/tooltips
import ./calendar { Calendar, DeviceCalendar }
import ./desk
import ./steps
import ./views/confirmation_screen { ConfirmationScreen }
import ./views/notices
import ./views/sheet { Sheet }
import ./views/order_screen { OrderScreen }
import ./views/orders_screen { OrdersScreen }
import ./views/status_bar { StatusBar }
import ./views/stock_screen { StockScreen }
import ./views/toolbar { Toolbar }

with Calendar = DeviceCalendar {}

table Screen   | label: Str     | icon: icons.Drawing {
  order        | "Order"        | icons.shopping_basket
  stock        | "Stock"        | icons.warehouse
  confirmation | "Confirmation" | icons.receipt_text
  orders       | "All orders"   | icons.list
}

type Shortcut = undo | redo

const commands = [
  Command { id: Shortcut.undo, label: "Undo", keys: "mod+z" },
  Command { id: Shortcut.redo, label: "Redo", keys: "mod+shift+z" },
]

var screen = Screen.order

fn show(next: Screen) {
  @screen = next
  Window.scroll_to("top")
}

// Printing or leaving the page doesn't take the focus from a field, so what's typed there wouldn't
// count.
task finish_entry {
  loop {
    await Window.wait_for(["beforeprint", "pagehide"])
    field = document.active_element else continue
    field.blur()
    field.focus(prevent_scroll: true)
  }
}

view Page() {
  var listener = shortcuts.Listener()
  live screen_key = (desk.order.number, desk.is_locked)

  <div
    class="app"
    on.pointerdown={
      notices.hold_still()
      calendar.read_today()
    }
    on.pointerup={notices.let_go()}
    on.keydown={match @listener.press(event, commands) else return {
      :undo => steps.undo()
      :redo => steps.redo()
    }}
  >
    <header id="top">
      <h1><img src="/icon.svg" alt=""/>"One Order, Several Parcels"</h1>
      <tabs.Tabs
        id="screens"
        class="screens"
        aria-label="Screens"
        items={Screen.all}
        selected={@screen}
        on.select={@screen = value}
      >
        view label(tab) { <Icon name={tab.icon}/>{tab.label} }
      </tabs.Tabs>
      <Toolbar on.start={@screen = :order}/>
    </header>
    <main>
      <StatusBar/>
      <notices.Notices/>
      <tabs.Panel id="screens">
        // With its key, a screen starts afresh for each order, and when that's locked, so a
        // half-typed entry can't stray or linger.
        match @screen {
          :order => <OrderScreen key={@screen_key} on.see_confirmation={show(:confirmation)}/>
          :stock => <StockScreen key={@screen_key}/>
          :confirmation => <ConfirmationScreen key={@screen_key}/>
          :orders => <OrdersScreen on.open={show(:order)}/>
        }
      </tabs.Panel>
    </main>
    // Printing gives the confirmation, whichever screen is open.
    <div class="printout"><Sheet letter={desk.letter}/></div>
    <toasts.ToastList/>
    <tooltips.Tooltips/>
  </div>
}
