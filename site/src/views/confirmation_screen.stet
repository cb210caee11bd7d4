// The screen on which an agent addresses the confirmation, and prints or copies it.
import browser
import icons { Icon }
import extra/code_view
import extra/viewer_parts
import ../desk
import ../history
import ../steps
import ../rules/plain_text { plain_text }
import ./parts { DateField }
import ./sheet { Sheet }

pub view ConfirmationScreen() {
  <div class="confirmation">
    <CustomerPanel/>
    <div class="preview"><Sheet letter={desk.letter}/></div>
    <PlainText/>
  </div>
}

view CustomerPanel() {
  <section class="panel" aria-label="Customer">
    <h2>"Customer"</h2>
    <div class="pair">
      <label>
        "Name"
        <input
          autocomplete="off"
          value={desk.order.customer}
          disabled={desk.is_locked}
          on.input={set_name(value)}
          on.blur={history.end_typing()}
        />
      </label>
      <label>
        "Order date"
        <DateField
          date={desk.order.date}
          disabled={desk.order.status() != :draft}
          on.set={steps.set_date(value)}
        />
      </label>
    </div>
    <label>
      "Address"
      <textarea
        rows="2"
        value={desk.order.address}
        disabled={desk.is_locked}
        on.input={set_address(value)}
        on.blur={history.end_typing()}
      ></textarea>
    </label>
    <button class="primary" on.click={Window.print()}>
      <Icon name={icons.printer}/>"Print the confirmation"
    </button>
  </section>
}

fn set_name(name: Str) { steps.change(order => order.customer = name, field: "name") }

fn set_address(address: Str) {
  steps.change(order => order.address = address, field: "address")
}

view PlainText() {
  live text = plain_text(desk.letter)
  live file_name = "{desk.order.reference()}.txt"

  <section class="panel plain-text" aria-label="Plain text">
    <hgroup><h2>"Plain text"</h2><p>"The same confirmation, for an email or a chat."</p></hgroup>
    <code_view.Code text={@text} title={@file_name} line_numbers={false}>
      view buttons() {
        <viewer_parts.Button on.click={Files.download(File([@text], @file_name))}>
          "Download"
        </viewer_parts.Button>
      }
    </code_view.Code>
  </section>
}
