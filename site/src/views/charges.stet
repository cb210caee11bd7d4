// The order's discount, tax and delivery fee, and how they're shared among the parcels.
import fields
import extra/data_table
import ../desk
import ../steps
import ../rules/bill { Amount, Charge, Discount, Percent }
import ../rules/catalog { Usd, dollars }
import ../rules/quote { Quote }
import ../rules/wording
import ./number_fields { AmountField, PercentField }

type DiscountKind = percent | amount

pub view TermsPanel() {
  terms = desk.order.terms

  <section class="panel" aria-label="Charges">
    <h2>"Charges"</h2>
    <div class="terms">
      <label>"Discount" <DiscountField discount={terms.discount}/></label>
      <label>
        "Taken as"
        <select value={kind_of(terms.discount)} on.change={set_kind(value)}>
          <option value="percent">"Percent off"</option>
          <option value="amount">"Dollars off"</option>
        </select>
      </label>
      <label>
        "Tax rate (%)"
        <PercentField
          percent={terms.tax_rate}
          on.set={steps.change(order => order.terms.tax_rate = value)}
        />
      </label>
      <label>
        "Delivery fee ($)"
        <AmountField
          amount={terms.delivery_fee}
          if_emptied={0}
          on.set={steps.change(order => order.terms.delivery_fee = value)}
        />
      </label>
    </div>
    if terms.discount is :amount(amount) and 0 < desk.quote.charge.goods < amount {
      <small class="warning">"The discount stops at the price of the goods."</small>
    }
    <dl class="totals">
      for (label, figure) in wording.breakdown(desk.quote.charge) key label {
        <div><dt>{label}</dt><dd>{figure}</dd></div>
      }
      <div class="total"><dt>"Order total"</dt><dd>{dollars(desk.quote.charge.total())}</dd></div>
    </dl>
  </section>
}

view DiscountField(discount: Discount) {
  match discount {
    :percent(percent) => <PercentField
      percent={percent}
      if_emptied={0}
      on.set={set_discount(:percent(value))}
    />
    :amount(amount) => <AmountField
      amount={amount}
      if_emptied={0}
      on.set={set_discount(:amount(value))}
    />
  }
}

fn kind_of(discount: Discount) -> DiscountKind {
  if discount is :percent(_) { :percent } else { :amount }
}

fn set_discount(discount: Discount) { steps.change(order => order.terms.discount = discount) }

// The number stays as it was typed, if it makes sense as the other kind.
fn set_kind(kind: DiscountKind) {
  match (desk.order.terms.discount, kind) {
    (:percent(percent), :amount) => set_discount(:amount(Amount(Usd.units(percent.units / 10))))
    (:amount(amount), :percent) =>
      set_discount(:percent(Percent.of(bill.Rate.units(amount.units * 10)) else 0))
    else => {}
  }
}

const whole_order = "Whole order"

data LedgerRow { name: Text, goods: Text, discount: Text, tax: Text, delivery: Text, charged: Text }
LedgerRow is fields.Fields

fn ledger_row(name: Str, charge: Charge) -> LedgerRow {
  LedgerRow {
    name,
    goods: dollars(charge.goods),
    discount: wording.deduction(charge.discount),
    tax: dollars(charge.tax),
    delivery: dollars(charge.delivery),
    charged: dollars(charge.total()),
  }
}

fn figures(field: Str, label: Str) -> data_table.Column {
  data_table.column(field, label, sortable: false, numeric: true)
}

pub view Ledger(quote: Quote) {
  live rows = List.filled_by(
    quote.shipments.size,
    i => ledger_row("Parcel {i + 1}", quote.shipments[i].charge),
  ) + [ledger_row(whole_order, quote.charge)]
  live table = data_table.table(
    @rows,
    row => row.name,
    [
      data_table.column("name", "Parcel", sortable: false),
      figures("goods", "Goods"),
      figures("discount", "Discount"),
      figures("tax", "Tax"),
      figures("delivery", "Delivery"),
      figures("charged", "Charged"),
    ],
    data_table.Query { page_size: @rows.size },
  )

  <section class="panel ledger" aria-label="How the charges add up">
    <hgroup>
      <h2>"How the charges add up"</h2>
      <p>
        if desk.order.revision() is none {
          "Each parcel takes a share of the discount, tax and delivery fee, by the value of its goods."
        } else {
          {wording.revised_sharing}
        }
      </p>
    </hgroup>
    <data_table.Table table={@table} label="Charges by parcel" class="in-pane">
      view cell(row, field) {
        <span class.whole-order={row.name == whole_order}>{@table.cell_text(row, field)}</span>
      }
    </data_table.Table>
  </section>
}
