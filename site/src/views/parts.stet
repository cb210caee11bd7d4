// Small pieces that several screens use.
import icons { Icon }
import time
import ../rules/basket { SetMark }
import ../rules/catalog { Product }
import ../rules/days { EnteredDate }
import ./refusals

table picture(product: Product) -> icons.Drawing {
  :turntable => icons.turntable
  :speaker   => icons.speaker
  :record    => icons.disc_3
  :armchair  => icons.armchair
  :lamp      => icons.lamp_desk
  :bulb      => icons.lightbulb
  :pot       => icons.cooking_pot
  :bowl      => icons.soup
  :mug       => icons.coffee
  :glass     => icons.wine
  :clock     => icons.clock
  :planter   => icons.sprout
}

pub view Picture(product: Product) {
  <span class="picture"><Icon name={picture(product)}/></span>
}

pub view SetBadge(set: SetMark?) {
  if set is some(mark) {
    <span class="badge set"><Icon name={icons.link}/>{mark.label}</span>
  }
}

// A browser reports a date after each key, so typing February 30 passes through February 3. A typed
// date therefore waits for Enter, or for the focus to leave. One from the calendar is set at once.
pub view DateField(date: EnteredDate, on.set: EnteredDate, ...input) {
  var draft = "{date}"
  var is_typing = false

  // Counts the dates that have been handed on, since one may be turned down and leave `date` as it
  // was.
  var entries = 0

  task follow_date {
    restart on date, @entries

    @draft = "{date}"
  }

  fn finish() {
    @is_typing = false
    if @draft == "{date}" { return }
    if read_date(@draft) is some(entered) {
      on.set(entered)
      @entries += 1
    } else {
      refusals.turn_down("Enter a real date from 2000 to 2099, with its year in full.")
      @draft = "{date}"
    }
  }

  // Space and Alt+Down open the calendar.
  <input
    type="date"
    min="2000-01-01"
    max="2099-12-31"
    value={edit @draft}
    on.keydown={
      if event.key == "Enter" { finish() } else { @is_typing = event.key != " " and not event.alt }
    }
    on.pointerdown={@is_typing = false}
    on.change={if not @is_typing { finish() }}
    on.blur={finish()}
    ...
  />
}

fn read_date(typed: Str) -> EnteredDate? { EnteredDate.of(try time.Date.parse(typed)) }
