// Small pieces that several screens use.
import icons { Icon }
import ../rules/basket { SetMark }
import ../rules/catalog { Product }

table picture(product: Product) -> icons.Drawing {
  :turntable => icons.turntable
  :speaker   => icons.speaker
  :record    => icons.disc_3
  :armchair  => icons.armchair
  :lamp      => icons.lamp_desk
  :bulb      => icons.lightbulb
  :pot       => icons.cooking_pot
  :bowl      => icons.soup
  :mug       => icons.coffee
  :glass     => icons.wine
  :clock     => icons.clock
  :planter   => icons.sprout
}

pub view Picture(product: Product) {
  <span class="picture"><Icon name={picture(product)}/></span>
}

pub view SetBadge(set: SetMark?) {
  if set is some(mark) {
    <span class="badge set"><Icon name={icons.link}/>{mark.label}</span>
  }
}
