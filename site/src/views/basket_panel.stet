// The basket: a search that adds products, and a row for each line.
import icons { Icon }
import text_search
import widgets/combobox
import ../desk
import ../steps
import ../rules/basket { Line, Quantity, SetMark }
import ../rules/catalog { Product, dollars }
import ../rules/parcel { units_carried }
import ../rules/wording
import ./number_fields { WholeField }
import ./parts { Picture }

pub view BasketPanel() {
  <section class="panel" aria-label="Basket">
    <header>
      <h2>"Basket"</h2>
      <span class="muted" id="basket-count">{wording.item_count(desk.basket.unit_count())}</span>
    </header>
    <ProductSearch/>
    <ul class="lines" tabindex="-1">
      for product, line in desk.basket.lines key product {
        <LineRow product={product} line={line}/>
      }
    </ul>
    if not desk.basket.lines.is_empty() {
      <small class="muted">
        "Everything that's marked with the same set travels in one parcel."
      </small>
    }
  </section>
}

view ProductSearch() {
  var typed = ""
  live found = Product.all.filter(product => text_search.contains(product.label, @typed.trim()))

  fn add(product: Product) {
    steps.change(order => order.basket.add(product))
    @typed = ""
  }

  <combobox.Combobox
    aria-label="Add a product"
    placeholder="Add a product…"
    text={@typed}
    options={@found}
    mode={:auto_highlight}
    option_class="product-option"
    no_options="The shop sells nothing by that name."
    on.input={@typed = value}
    on.pick={add(value)}
  >
    view row(product) { <Picture product={product}/> <About product={product}/> }
  </combobox.Combobox>
}

view About(product: Product) {
  <span class="about">
    <b>{product.label}</b>
    <small class="muted">
      {dollars(product.price)}
      if not desk.is_locked {
        " · {wording.availability(desk.unshipped.stock, product, desk.unshipped.day)}"
      }
    </small>
  </span>
}

view LineRow(product: Product, line: Line) {
  shipped = units_carried(desk.shipped, product)

  <li class.in-set={line.set is not none}>
    <Picture product={product}/>
    <About product={product}/>
    <span class="line-total number">{dollars(product.price * line.quantity)}</span>
    <div class="controls">
      <div class="stepper">
        <button
          aria-label="One fewer {product.label}"
          disabled={line.quantity == 1}
          on.click={step(product, -1)}
        >
          <Icon name={icons.minus}/>
        </button>
        <WholeField
          aria-label="Quantity of {product.label}"
          number={line.quantity}
          of={Quantity.of}
          on.set={set_quantity(product, value)}
        />
        <button
          aria-label="One more {product.label}"
          disabled={line.quantity == basket.max_quantity}
          on.click={step(product, 1)}
        >
          <Icon name={icons.plus}/>
        </button>
      </div>
      <select
        aria-label="Set for {product.label}"
        value={line.set}
        on.change={mark(product, value)}
      >
        <option value="">"No set"</option>
        for set in SetMark.all { <option value={set.name}>{set.label}</option> }
      </select>
      <button
        class="ghost icon remove"
        aria-label="Remove {product.label}"
        on.click={remove(product)}
      >
        <Icon name={icons.trash_2}/>
      </button>
    </div>
    if shipped > 0 { <span class="gone success">"{shipped} shipped"</span> }
    if desk.quote.shortages.first_where(shortage => shortage.product == product) is some(shortage) {
      <span class="short danger">
        "{shortage.quantity} unavailable. {wording.reason(shortage)}"
      </span>
    }
  </li>
}

fn set_quantity(product: Product, quantity: Quantity) {
  steps.change(order => order.basket.set_quantity(product, quantity))
}

// A quantity that was just typed may not be drawn yet, so this starts from the saved one.
fn step(product: Product, amount: Int) {
  set_quantity(product, Quantity.of(desk.basket.ordered(product) + amount) else return)
}

fn mark(product: Product, set: SetMark?) { steps.change(order => order.basket.mark(product, set)) }

fn remove(product: Product) { steps.change(order => order.basket.remove(product)) }
