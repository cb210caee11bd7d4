// Wherever a customer reads that a parcel is going, that's where it was sent.
import json
import random
import ./book { Book, read_book }
import ./days { nearest_date }
import ./helpers { random_order }
import ./letter { letter_for }
import ./moves { Move }
import ./order { Order }
import ./order_quote { current_quote }
import ./plain_text { plain_text }
import ./reader { read_text }

// Each place, and the ways in which it may be typed.
const places: List<(Text, List<Text>)> = [
  ("", ["", " \n"]),
  ("1 23rd St Salem", ["1 23rd St\nSalem", " 1  23rd St \n\nSalem\n"]),
  ("12 3rd St Salem", ["12 3rd St\nSalem", "12 3rd St\n \nSalem"]),
  ("70 Bay Road", ["70 Bay Road"]),
]

fn on_one_line(address: [Text]) -> Text { address.join(" ").words().list().join(" ") }

fn expect_told(order: Order, place: Str, sent_to: [Text]) {
  letter = read_text(plain_text(letter_for(order, current_quote(order))))
  expect on_one_line(letter.recipient) == place
  expect letter.parcels.map(it => if it.address.is_empty() {
    none
  } else {
    some(on_one_line(it.address))
  }) == sent_to.map(own => if own == place or own.is_empty() { none } else { some(own) })
}

test "through drawn steps, every parcel is listed under the address that it was sent to" (
  seed: u32,
) {
  set_time_limit(120s)
  draft = Order { ..random_order(seed, max_deliveries: 3), customer: "", address: "" }
  var rng = random.new(seed), book = Book(draft), today = draft.day()

  // The order's place as it's entered and as last confirmed, and each confirmed parcel's.
  var place = "", last_place = "", confirmed_to = List<Text>()
  for _ in 0..24 {
    before = copy book.current_order()
    var move: Move? = none
    if before.is_locked() {
      today += rng.below(6)
      move = if rng.below(3) == 0 { :revise } else { :mark(rng.below(3), rng.below(4) > 0) }
    } else if rng.below(2) == 0 {
      (name, spellings) = places[rng.below(places.size)]
      typed = spellings[rng.below(spellings.size)]
      _ = book.change(draft.number, order => order.address = typed)
      place = name
    } else {
      move = if before.confirmed is not none and rng.below(4) == 0 { :discard } else { :confirm }
    }

    if move is some(made) { _ = book.advance(before, made, nearest_date(today)) }
    if move == some(:discard) { place = last_place }
    book = read_book(json.encode(book)) else panic("it reads back")

    // Shipped parcels stay in their order, and whatever is planned goes to the order's place.
    order = book.current_order()
    var sent_to = copy confirmed_to
    if not order.is_locked() or move == some(:confirm) {
      var gone = List<Text>()
      for i, shipment in before.confirmed?.shipments else [] {
        if shipment.is_shipped { gone.push(confirmed_to[i]) }
      }

      sent_to =
        current_quote(order).shipments.map(it => if it.is_shipped { gone.remove(0) } else { place })
    }

    expect_told(order, place, sent_to)
    if order.is_locked() { (last_place, confirmed_to) = (place, sent_to) }
  }
}
