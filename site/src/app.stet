// An order confirmation builder, which divides a basket into parcels by warehouse and stock date.
import ./desk
import ./views/parcels { Parcels, Unavailable }

view Page() {
  <main class="flow">
    <h1>"One Order, Several Parcels"</h1>
    <Parcels quote={desk.quote}/>
    <Unavailable quote={desk.quote}/>
  </main>
}
