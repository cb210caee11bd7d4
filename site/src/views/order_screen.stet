// The screen on which an agent builds the basket, and sees what becomes of it.
import icons { Icon }
import ../desk
import ./basket_panel { BasketPanel }
import ./parcels { Parcels, Unavailable }

pub view OrderScreen() {
  <div class="workspace">
    <div class="column"><BasketPanel/></div>
    <div class="column">
      if desk.basket.lines.is_empty() {
        <div class="empty">
          <Icon name={icons.package_open}/>
          <h2>"The basket is empty"</h2>
          <p>"Add a product to see which parcel it comes in, when, and what that will charge."</p>
        </div>
      }
      <Parcels quote={desk.quote}/>
      <Unavailable quote={desk.quote}/>
    </div>
  </div>
}
