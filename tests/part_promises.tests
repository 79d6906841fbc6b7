// Unless a test says otherwise, it's Monday 9:00, and Ann runs the only mill, which has tool 1.

import /shopsim { Schedule }
import /src/checks { Problem, max_time }
import /src/machines { Machine }
import /src/offers { Terms }
import /src/orders { Lot, Order }
import /src/plant { Plant, Recipe }
import ./asking { booking_refusal, offer_for, offer_refusal, refusal }
import ./builders {
  as_offered, bake, cut, hour, minute, monday, monday_shop, one_mill, operator, shop_with,
  with_part,
}
import ./running_shops { either_sample }

const j = Order { id: 2, pieces: 120, steps: [cut([0], minute, lot_size: 50)] }

test "a part may be from one piece to the whole order, and be promised for any date" {
  order = with_part(
    Order { ..j, promised: each(none, some(monday(12))) },
    each(1, 120),
    each(0, max_time),
  )
  expect refusal(monday_shop([]), order) is none
}

test "a bad part promise is refused by quoting, adding, offering and booking" {
  cases: List<(Int, Int, Problem)> = [
    (0, monday(11), :bad_part_pieces),
    (121, monday(11), :bad_part_pieces),
    (Int.min_value(), monday(11), :bad_part_pieces),
    (60, -1, :bad_date),
    (60, max_time + 1, :bad_date),
    (0, -1, :bad_date),
  ]

  shop = each(monday_shop([]), monday_shop([Order { ..j, id: 1 }]))
  for (pieces, date, problem) in cases {
    order = with_part(Order { ..j, promised: monday(16) }, pieces, date)
    expect refusal(shop, order) == problem
    expect offer_refusal(shop, order) == problem
    expect booking_refusal(shop, order) == problem
  }
}

// The quote and the schedule have to agree, and the work has to be as with no part promise.
fn part_date(order: Order, pieces: Int, plant: Plant = one_mill) -> Int? {
  promised = with_part(order, pieces)
  quote = monday_shop([], plant).quote(promised)
  schedule = monday_shop([promised], plant).schedule()
  expect schedule.finishes == [quote.finish] and schedule.part_dates == [quote.part_date]
  expect monday_shop([order], plant).schedule() == Schedule { ..schedule, part_dates: [none] }
  quote.part_date
}

test "a part is ready when the lot with its last piece is" {
  quote = monday_shop([]).quote(with_part(j, 60))
  expect quote.finish == :at(monday(11)) and quote.part_date == monday(10, 40)
  expect monday_shop([]).quote(j).part_date is none

  expect part_date(j, 50) == monday(9, 50)
  expect part_date(j, each(51, 60, 100)) == monday(10, 40)
  expect part_date(j, each(101, 120)) == monday(11)
  expect part_date(Order { ..j, steps: [cut([0], minute)] }, 60) == monday(11)
}

test "lots on different machines count toward the same part" {
  ann = one_mill.operators[0]
  two_mills = Plant { machines: List.filled(2, Machine { tool: 1 }), operators: [ann, ann] }
  order = Order { ..j, steps: [cut([0, 1], minute, lot_size: 50)] }
  expect part_date(order, 100, two_mills) == monday(9, 50)
  expect part_date(order, 101, two_mills) == monday(10, 10)
}

test "pieces that are done already are finished now, and cooling ones when they're ready" {
  done = Lot { pieces: 30, steps_done: 1 }
  cooling = Lot { pieces: 20, steps_done: 1, ready_at: monday(9, 30) }
  order = Order { ..j, started: [done, cooling] }
  expect part_date(order, 30) == monday(9)
  expect part_date(order, each(31, 50)) == monday(9, 30)
  expect part_date(order, 51) == monday(9, 50)

  (margin, pieces) = each((0, 30), (10 * minute, 0))
  terms = Terms { priorities: [0], margin, wanted: monday(9) }
  expect monday_shop([]).offer(order, terms) is :offer(offer) and offer.pieces_by_wanted == pieces
}

test "an order with no date may still have a part date" {
  one_day = Plant { ..one_mill, operators: [operator([(monday(8), monday(16))])] }
  order = Order { ..j, pieces: 500 }
  expect monday_shop([], one_day).quote(order).finish == :stuck_at(0)
  expect part_date(order, 400, one_day) == monday(15, 40)
  expect part_date(order, 401, one_day) is none
}

test "a part has to finish the whole route" {
  plant = Plant {
    ..one_mill,
    machines: one_mill.machines + [Machine { oven_capacity: 100 }],
    recipes: [Recipe { skill: 1, load_seconds: 10 * minute, bake_seconds: hour }],
  }

  order = Order { ..j, steps: j.steps + [bake([1], 0, lot_size: 50)] }
  expect part_date(order, 50, plant) == monday(11)
  expect part_date(order, 51, plant) == monday(12, 20)
  expect monday_shop([], plant).quote(order).finish == :at(monday(12, 20))
}

test "part promises move no work in any shop, and no part is later than its order" (seed: u32) {
  plain = either_sample(seed)
  before = shop_with(plain.plant, plain.orders, plain.now).schedule()
  for offset in 0..5 {
    shop = plain.with_part_promises(seed +% u32(offset))
    after = shop_with(shop.plant, shop.orders, shop.now).schedule()
    expect before == Schedule { ..after, part_dates: List.filled(shop.orders.size, none) }
    for i, order in shop.orders {
      if order.part_promise is not none and after.finishes[i] is :at(finish) {
        expect after.part_dates[i] is some(time) and shop.now <= time <= finish
      }
    }
  }
}

test "an order is booked only if its part is finished by the part promise less the margin" {
  shop = monday_shop([])
  order = Order { ..j, promised: monday(12) }
  expect booking_refusal(shop, with_part(order, 60, monday(10, 40))) is none
  too_soon = with_part(order, 60, each(monday(10, 39), monday(10, 40) - 1))
  expect booking_refusal(shop, too_soon) == :misses_part_promise
  expect booking_refusal(shop, Order { ..too_soon, promised: monday(10, 59) }) == :misses_promise
  expect refusal(shop, too_soon) is none

  expect booking_refusal(shop, with_part(order, 60), 5 * minute) is none
  expect booking_refusal(shop, with_part(order, 60), 10 * minute) == :misses_part_promise
}

test "a missed part is reported after the whole order's missed promise, and before harm" {
  shop = monday_shop([Order { ..j, id: 1, promised: monday(11) }])
  rush = Order { ..j, priority: 1, promised: monday(12) }
  too_soon = with_part(rush, 60, monday(10, 39))
  expect booking_refusal(shop, Order { ..too_soon, promised: monday(10, 59) }) == :misses_promise
  expect booking_refusal(shop, too_soon) == :misses_part_promise
  expect booking_refusal(shop, with_part(rush, 60, monday(10, 40))) == :harms_order(1)
}

test "a part promise doesn't stand in for the promise for the whole order" {
  expect booking_refusal(monday_shop([]), with_part(j, each(60, 120))) == :no_promise
  expect booking_refusal(monday_shop([]), with_part(Order { ..j, promised: monday(10, 45) }, 60))
    == :misses_promise
}

test "an offer's part shipment can be booked, and not a piece more" {
  var shop = monday_shop([])
  offer = offer_for(shop, j, Terms { priorities: [0], wanted: monday(10, 45) })
  expect offer.promise == monday(11) and offer.pieces_by_wanted == 100

  expect booking_refusal(shop, with_part(as_offered(j, offer), 101)) == :misses_part_promise
  shop.book(with_part(as_offered(j, offer), 100), 0)
  expect shop.schedule().part_dates == [monday(10, 40)]
}

test "an order that has a part promise already is only offered a plan that keeps it" {
  shop = monday_shop([Order { ..j, id: 1 }])
  terms = Terms { priorities: [0, 1], wanted: monday(16) }
  expect offer_for(shop, j, terms).priority == 0

  order = with_part(j, 100)
  offer = offer_for(shop, order, terms)
  expect offer.priority == 1 and offer.quote.part_date == monday(10, 40)
  expect booking_refusal(shop, as_offered(order, offer)) is none
  expect shop.offer(with_part(j, 101), terms) == :no_safe_plan(shop.quote(with_part(j, 101)))
}
