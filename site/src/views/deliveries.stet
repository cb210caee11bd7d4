// The deliveries that suppliers will bring, and a form that adds one.
import fields
import icons { Icon }
import extra/data_table { Query, column }
import widgets/toasts
import ../desk
import ../steps
import ../rules/catalog { Product, Warehouse }
import ../rules/days { EnteredDate }
import ../rules/stock { Delivery, DeliverySize, max_deliveries }
import ./number_fields { WholeField }
import ./parts { DateField }
import ./refusals

data DeliveryRow {
  id: Int,
  product: Text,
  warehouse: Text,
  due: EnteredDate,
  quantity: DeliverySize,
}

DeliveryRow is fields.Fields

fn row_for(delivery: Delivery) -> DeliveryRow {
  DeliveryRow {
    id: delivery.id,
    product: delivery.product.label,
    warehouse: delivery.warehouse.label,
    due: delivery.due,
    quantity: delivery.quantity,
  }
}

pub view Deliveries() {
  var sort = ""
  live rows = desk.stock.deliveries.map(row_for)
  live columns = [
    column("product", "Product"), column("warehouse", "To"), column("due", "Due"),
    column("quantity", "Units"), data_table.actions_column("Cancel"),
  ]
  live query = Query { sort: @sort, page_size: max(@rows.size, 1) }
  live table =
    data_table.table(@rows, row => "{row.id}", @columns, @query, on.query: @sort = value.sort)

  <section class="panel deliveries" aria-label="On the way">
    <hgroup>
      <h2>"On the way"</h2>
      <p>"Stock can ship on the day that it's due, or on Monday if that's at the weekend."</p>
    </hgroup>
    <data_table.Table table={@table} label="Incoming deliveries" empty="Nothing is on the way.">
      view cell(row, field) { <Cell row={row} field={field}/> }
    </data_table.Table>
    if not desk.is_locked { <NewDelivery/> }
  </section>
}

view Cell(row: DeliveryRow, field: Str) {
  name = "{row.product} to {row.warehouse}"

  match field {
    "product" => "{row.product}"
    "warehouse" => "{row.warehouse}"
    "due" => <DateField
      aria-label="Due date of {name}"
      date={row.due}
      disabled={desk.is_locked}
      on.set={reschedule(row.id, value)}
    />
    "quantity" => <WholeField
      class="units"
      aria-label="Units of {name}"
      number={row.quantity}
      of={DeliverySize.of}
      disabled={desk.is_locked}
      on.set={resize(row.id, value)}
    />
    else => <button
      class="ghost icon small"
      aria-label="Cancel {name}"
      disabled={desk.is_locked}
      on.click={cancel(row.id)}
    >
      <Icon name={icons.trash_2}/>
    </button>
  }
}

// What's in the form for a new delivery, which stays while another screen is open.
var new_product = Product.clock
var new_warehouse = Warehouse.columbus
var new_due: EnteredDate? = none
var new_quantity: DeliverySize? = 10

// A date that the order has overtaken would add stock that's there at once.
task suggest_due_date {
  restart on desk.unshipped.day

  if @new_due is some(due) and due.day_number() > desk.unshipped.day { return }
  @new_due = days.nearest_date(desk.unshipped.day + 7)
}

view NewDelivery() {
  // Given the form, Stet shows a type's own sentence beside a field that doesn't fit.
  <form aria-label="New delivery" on.submit={add(form)}>
    <label>
      "Product"
      <select id="new-product" name="product" value={edit @new_product}>
        for choice in Product.all { <option value={choice.name}>{choice.label}</option> }
      </select>
    </label>
    <label>
      "To"
      <select id="new-warehouse" name="warehouse" value={edit @new_warehouse}>
        for choice in Warehouse.all { <option value={choice.name}>{choice.label}</option> }
      </select>
    </label>
    <label>"Due" <input id="new-due" name="due" type="date" required value={edit @new_due}/></label>
    <label>
      "Units"
      <input
        id="new-units"
        name="quantity"
        inputmode="numeric"
        required
        value={edit @new_quantity}
      />
    </label>
    <button class="primary"><Icon name={icons.plus}/>"Add delivery"</button>
  </form>
}

fn add(product: Product, warehouse: Warehouse, due: EnteredDate, quantity: DeliverySize) {
  if steps.change(order => {
    _ = order.stock.add_delivery(product, warehouse, due, quantity)
  }) {
    toasts.show("Added {quantity} × {product.label} for {warehouse.label}.")
  } else if desk.stock.deliveries.size >= max_deliveries {
    excess = desk.stock.deliveries.size + 1 - max_deliveries
    refusals.turn_down(
      "An order's stock can have at most {max_deliveries} deliveries. Cancel {excess} to add another."
    )
  }
}

fn reschedule(id: Int, due: EnteredDate) {
  steps.change(order => if edit order.stock.delivery(id) is some(found) { found.due = due })
}

fn resize(id: Int, quantity: DeliverySize) {
  steps.change(order => if edit order.stock.delivery(id) is some(found) {
    found.quantity = quantity
  })
}

fn cancel(id: Int) {
  steps.change(order => order.stock.deliveries.retain(delivery => delivery.id != id))
}
