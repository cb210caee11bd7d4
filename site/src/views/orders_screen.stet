// The screen on which an agent finds an earlier order, to open or delete it.
import fields
import icons { Icon }
import extra/data_table { Query, column }
import widgets/toasts
import ../desk
import ../steps
import ../rules/days { full_date }
import ../rules/order { Order, OrderNumber, Status }
import ./status_bar { StatusBadge }

data OrderRow {
  number: OrderNumber,
  reference: Text,
  customer: Text,
  placed: Text,
  items: Int,
  status: Status,
}

OrderRow is fields.Fields

fn row_for(order: Order) -> OrderRow {
  OrderRow {
    number: order.number,
    reference: order.reference(),
    customer: order.customer,
    placed: full_date(order.day()),
    items: order.basket.unit_count(),
    status: order.status(),
  }
}

pub view OrdersScreen(on.open) {
  var query = Query { page_size: 100 }
  live rows = desk.orders.map((_, order) => row_for(order)).sorted_by(row => -row.number)
  live columns = [
    column("reference", "Reference", sortable: false),
    column("customer", "Customer", sortable: false, cell_class: "wrap"),
    column("placed", "Placed", sortable: false, searchable: false),
    column("items", "Items", sortable: false, searchable: false),
    column("status", "Status", sortable: false, searchable: false),
    data_table.actions_column("Delete"),
  ]
  live table =
    data_table.table(@rows, row => row.reference, @columns, @query, on.query: @query = value)

  fn open(number: OrderNumber) {
    steps.open_order(number)
    on.open()
  }

  <section class="panel orders" aria-label="All orders" tabindex="-1">
    <header>
      <h2>"All orders"</h2>
      <data_table.Search table={@table} label="Find a reference or a name"/>
    </header>
    <data_table.Table table={@table} label="Orders">
      view cell(row, field) {
        is_open = row.number == desk.order.number
        match field {
          "reference" => {
            <button
              class="link open-order"
              aria-label="Open {row.reference}"
              aria-current={if is_open { "true" } else { "false" }}
              on.click={open(row.number)}
            >
              {row.reference}
            </button>
            if is_open { <span class="badge primary">"Open now"</span> }
          }
          "customer" if row.customer.is_blank() => <span class="muted">"No name yet"</span>
          "status" => <StatusBadge status={row.status}/>
          "actions" => <button
            class="ghost icon small"
            aria-label="Delete {row.reference}"
            disabled={is_open}
            on.click={delete(row)}
          >
            <Icon name={icons.trash_2}/>
          </button>
          else => "{@table.cell_text(row, field)}"
        }
      }
    </data_table.Table>
    if @table.page_count > 1 { <data_table.Footer table={@table}/> }
  </section>
}

fn delete(row: OrderRow) {
  if steps.delete_order(row.number) { toasts.show("Deleted {row.reference}. Undo brings it back.") }
}
