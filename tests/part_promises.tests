// Unless a test says otherwise, it's Monday 9:00, and Ann runs the only mill, which has tool 1.

import /shopsim { Shop }
import /src/checks { Problem, max_time }
import /src/machines { Machine }
import /src/offers { Terms }
import /src/orders { Order, PartPromise }
import /src/plant { Plant }
import ./booking { booking_refusal }
import ./builders { cut, minute, monday, operator, refusal, shop_with }

const ann = operator(List.filled_by(5, day => (monday(24 * day + 8), monday(24 * day + 16))))
const one_mill = Plant { machines: [Machine { tool: 1 }], operators: [ann] }
const j = Order { id: 2, pieces: 120, steps: [cut([0], minute, lot_size: 50)] }

fn shop_of(orders: [Order], plant: Plant = one_mill) -> Shop { shop_with(plant, orders, monday(9)) }

fn with_part(order: Order, pieces: Int, date: Int = monday(10, 45)) -> Order {
  Order { ..order, part_promise: PartPromise { pieces, date } }
}

fn offer_refusal(shop: Shop, order: Order) -> Problem? {
  _ = shop.offer(order, Terms { priorities: [0] }) catch problem { return problem }
  none
}

test "a part may be from one piece to the whole order, and be promised for any date" {
  order = with_part(
    Order { ..j, promised: each(none, some(monday(12))) },
    each(1, 120),
    each(0, max_time),
  )
  expect refusal(shop_of([]), order) is none
}

test "a bad part promise is refused by quoting, adding, offering and booking" {
  cases: List<(Int, Int, Problem)> = [
    (0, monday(11), :bad_part_pieces),
    (121, monday(11), :bad_part_pieces),
    (Int.min_value(), monday(11), :bad_part_pieces),
    (60, -1, :bad_date),
    (60, max_time + 1, :bad_date),
    (0, -1, :bad_date),
  ]

  shop = each(shop_of([]), shop_of([Order { ..j, id: 1 }]))
  for (pieces, date, problem) in cases {
    order = with_part(Order { ..j, promised: monday(16) }, pieces, date)
    expect refusal(shop, order) == problem
    expect offer_refusal(shop, order) == problem
    expect booking_refusal(shop, order) == problem
  }
}
