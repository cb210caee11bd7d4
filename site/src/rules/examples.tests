import json
import ./choices { plans_for }
import ./helpers { monday }
import ./plan { Plan }

fn plans_on(example: Example, day: Int) -> List<Plan> {
  order = example_order(example, 1, EnteredDate(days.date_of(day)))
  plans_for(order.basket, order.stock, order.travel, order.day())
}

test "each example shows what its title says, on any day of the week" {
  day = monday + each(0..7)
  listening = plans_on(:listening, day)
  expect listening.map(plan => plan.parcels.size) == [4, 3, 2, 1]
  expect listening[0].unavailable().keys() == [:clock]
  expect plans_on(:dinner, day)[0].unavailable().keys() == [:bowl, :glass]
  expect plans_on(:cafe, day)[0].parcels.size >= 5
}

test "an order reads back as it was saved, with its lines in order" {
  order = example_order(each(Example.all), 1, EnteredDate(days.date_of(monday)))
  loaded = json.decode<Order>(json.encode(order))
  expect loaded == order and loaded.basket.lines.keys() == order.basket.lines.keys()
}
