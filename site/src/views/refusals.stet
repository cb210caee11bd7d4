// How the page tells an agent that an entry was turned down.
import widgets/toasts

// Each message takes the place of the last. It has a button because only that kind of toast goes
// when its action is restarted, and style.css hides the button.
pub action turn_down(reason: Text) {
  restart if running

  _ = await toasts.show_with_button(reason, "OK", kind: :error, duration: 5s)
}
