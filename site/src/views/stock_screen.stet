// The screen on which an agent changes what the warehouses hold, and what's on its way to them.
import fields
import icons { Icon }
import extra/data_table
import ../desk
import ../steps
import ../rules/catalog { Product, Warehouse }
import ../rules/examples { example_stock }
import ../rules/stock { Count }
import ../rules/wording
import ./deliveries { Deliveries }
import ./number_fields { WholeField }
import ./parts { Picture }
import ./travel_panel { TravelPanel }

pub view StockScreen() {
  <div class="column">
    <div class="outcome">
      <p role="status"><b>"With this stock: "</b>{wording.outcome(desk.quote)}</p>
      <button
        class="small"
        disabled={desk.is_locked}
        on.click={steps.change(order => order.stock = example_stock(order.date))}
      >
        <Icon name={icons.rotate_ccw}/>"Restore the made-up stock"
      </button>
    </div>
    <div class="halves">
      <div class="column"><TravelPanel/><Shelves/></div>
      <Deliveries/>
    </div>
  </div>
}

data ShelfRow { product: Product }

ShelfRow is fields.Fields

view Shelves() {
  live columns = [data_table.column("product", "Product", sortable: false)]
    + Warehouse.all.map(warehouse => {
      data_table.column(warehouse.name, warehouse.label, numeric: true, has_data: false)
    })

  live rows = Product.all.map(product => ShelfRow { product })
  live table = data_table.table(@rows, row => row.product.name, @columns)

  <section class="panel shelves" aria-label="On the shelves">
    <hgroup>
      <h2>"On the shelves"</h2>
      if not desk.shipped.is_empty() {
        <p>"The stock here still counts the units that have shipped."</p>
      }
    </hgroup>
    <data_table.Table table={@table} label="Units on the shelves" cards={false}>
      view cell(row, field) {
        if Warehouse.from_name(field) is some(warehouse) {
          <ShelfField product={row.product} warehouse={warehouse}/>
        } else {
          <ProductName product={row.product}/>
        }
      }
    </data_table.Table>
  </section>
}

view ProductName(product: Product) {
  ordered = desk.basket.ordered(product)

  <span class="product">
    <Picture product={product}/>
    <span>
      {product.label}
      if ordered > 0 { <small class="ordered">"{ordered} in the basket"</small> }
    </span>
  </span>
}

view ShelfField(product: Product, warehouse: Warehouse) {
  count = desk.stock.on_shelf(product, warehouse)

  <WholeField
    class="count"
    class.stocked={count > 0}
    data-warehouse={warehouse.name}
    aria-label="{product.label} in {warehouse.label}"
    number={count}
    of={Count.of}
    disabled={desk.is_locked}
    on.set={set_count(product, warehouse, value)}
  />
}

fn set_count(product: Product, warehouse: Warehouse, count: Count) {
  steps.change(order => order.stock.shelves[(product, warehouse)] = count)
}
