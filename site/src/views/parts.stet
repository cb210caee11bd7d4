// Small pieces that several screens use.
import icons { Icon }
import ../rules/basket { SetMark }
import ../rules/catalog { Product }
import ../rules/days { EnteredDate }

table picture(product: Product) -> icons.Drawing {
  :turntable => icons.turntable
  :speaker   => icons.speaker
  :record    => icons.disc_3
  :armchair  => icons.armchair
  :lamp      => icons.lamp_desk
  :bulb      => icons.lightbulb
  :pot       => icons.cooking_pot
  :bowl      => icons.soup
  :mug       => icons.coffee
  :glass     => icons.wine
  :clock     => icons.clock
  :planter   => icons.sprout
}

pub view Picture(product: Product) {
  <span class="picture"><Icon name={picture(product)}/></span>
}

pub view SetBadge(set: SetMark?) {
  if set is some(mark) {
    <span class="badge set"><Icon name={icons.link}/>{mark.label}</span>
  }
}

// With these limits, the browser says which dates it takes when it turns one down.
pub view DateField(date: EnteredDate, on.set: EnteredDate, ...input) {
  <input type="date" min="2000-01-01" max="2099-12-31" value={date} on.change={on.set(value)} .../>
}
