import ./basket { Basket }
import ./bill { Terms }
import ./days
import ./examples { example_order }
import ./helpers { basket_of, monday, random_order, stock_of }
import ./letter { letter_for }
import ./order { Order }
import ./reader { chosen_quote, expect_true_to, read_amount, read_text }

fn text_for(order: Order) -> Text { plain_text(letter_for(order, chosen_quote(order))) }

fn small_order() -> Order {
  Order {
    number: 7,
    date: days.nearest_date(monday),
    customer: " Ada ",
    address: "1 Elm St\n\nSalem",
    basket: basket_of([(:mug, 5, none), (:lamp, 1, :a)]),
    stock: stock_of([(:mug, :columbus, 4, 0), (:lamp, :dallas, 1, 3)]),
    terms: Terms { discount: :amount(11.40), tax_rate: 10, delivery_fee: 5 },
  }
}

test "the text has each parcel's dates, contents and charge" {
  expect text_for(small_order()) == """
    Alder & Finch
    Order AF-00007, placed Mon, Mar 1, 2027
    Not yet confirmed

    Your order is coming in 2 parcels.
    We charge for each parcel when it ships, so you'll
    see 2 charges on your card. Together they come to
    $117.86. We're sorry that we can't send 1 item,
    listed below.

    Deliver to:
      Ada
      1 Elm St
      Salem

    PARCEL 1 OF 2
    ----------------------------------------------------
    Arrives Wed, Mar 3, 2027.
    Ships from Columbus on Mon, Mar 1, 2027.
      4 of 5 x Coffee mug                         $50.00
      Discount                                    -$5.00
      Tax                                          $4.50
      Delivery                                     $2.19
      Charged on Mon, Mar 1, 2027                 $51.69

    PARCEL 2 OF 2
    ----------------------------------------------------
    Arrives Tue, Mar 9, 2027.
    Ships from Dallas on Thu, Mar 4, 2027.
    Waiting for stock: Desk lamp.
      1 x Desk lamp (Set A)                       $64.00
      Discount                                    -$6.40
      Tax                                          $5.76
      Delivery                                     $2.81
      Charged on Thu, Mar 4, 2027                 $66.17

    UNAVAILABLE, AND NOT CHARGED
    ----------------------------------------------------
      1 of 5 x Coffee mug
        Out of stock, with no more on the way.

    WHOLE ORDER
    ----------------------------------------------------
      Goods                                      $114.00
      Discount                                   -$11.40
      Tax                                         $10.26
      Delivery                                     $5.00
      Order total                                $117.86

    Extra parcels cost you nothing. The order's
    discount, tax and delivery fee are shared among them
    by the value of their goods.

    Items in the same set travel together.

    """
}

test "an order that's free, or that can't be sent, promises no charge" {
  free = Order {
    ..small_order(),
    terms: Terms { discount: :percent(100), tax_rate: 10, delivery_fee: 0 },
  }

  expect text_for(free).contains("2 parcels.\nYour card won't be charged.")
  sold_out = Order { ..small_order(), stock: stock_of([]) }
  expect text_for(sold_out).contains("we can't send this order.\nYour card won't be charged.\n")
}

test "the charges that are printed add up to the total that's printed" (
  basket: Basket,
  terms: Terms,
  limit: u8,
) {
  example = example_order(:cafe, 1, days.nearest_date(monday))
  text = text_for(Order { ..example, basket, terms, preference: :at_most(limit) })
  letter = read_text(text)
  charges = letter.parcels.map(parcel => parcel.charge)
  expect charges.all(it => it.label.starts_with("Charged on"))
    and letter.total.label == "Order total"
  expect charges.sum(it => read_amount(it.detail)) == read_amount(letter.total.detail)
  expect text.lines().all(line => line.char_count() <= width)
}

test "the text of any order has the right units, sets, dates, charges and unavailable lines" (
  seed: u32,
) {
  set_time_limit(120s)
  order = random_order(seed)
  text = text_for(order)
  expect_true_to(order, read_text(text))
  expect text.lines().all(line => line.char_count() <= width)
}
