// The owner's worked examples, which follow an order through quoting, offering and booking. Unless
// a test says otherwise, it's Monday 9:00, and Ann runs the only mill for two weeks.

import /shopsim { Offer }
import /src/delays { Delay, PartDelay }
import /src/machines { Machine }
import /src/offers { Terms }
import /src/operators { Operator }
import /src/orders { Lot, Order }
import /src/plant { Plant, Recipe }
import ./asking { booking_refusal, offer_for }
import ./builders {
  as_offered, bake, cut, hour, mill_for, minute, monday, monday_shop, operator, tuesday, with_part,
}

const mill = mill_for(weeks: 2)
const milling = cut([0], minute, lot_size: 50)
const friday = monday(4 * 24 + 16)

const a = Order { id: 1, pieces: 120, steps: [milling] }
const j = Order { ..a, id: 9 }
const rush = Order { ..j, priority: 1 }

const from_9_10_to_11 = List.filled_by(12, i => monday(9, 10 + 10 * i))

fn Offer.times(self) -> (Int, Int?, Int) {
  (@release, if @quote.finish is :at(time) { time } else { none }, @promise)
}

test "a quote lists an order and its part when both slip" {
  one_day = Plant { ..mill, operators: [operator([(monday(8), monday(16))])] }
  two_cuts = Order { ..a, pieces: 200, steps: [milling, milling], promised: monday(16) }
  shop = monday_shop([with_part(two_cuts, 50, monday(13, 30))], one_day)
  order = Order { ..rush, pieces: 30, promised: monday(12) }

  quote = shop.quote(order)
  expect quote.finish == :at(monday(9, 30))
  expect quote.delays
    == [Delay { id: a.id, was: monday(15, 40), becomes: :stuck_at(1), promise: :slips }]
  expect quote.part_delays
    == [PartDelay { id: a.id, was: monday(13, 10), becomes: monday(13, 40), promise: :slips }]
  expect booking_refusal(shop, order) == :harms_order(a.id)
}

test "the earliest added order is named, whether its part or the whole is harmed" {
  (part_date, harmed) = each((monday(10), 5), (monday(10, 10), 3))
  first = with_part(Order { ..a, id: 5, pieces: 100, promised: friday }, 50, part_date)
  second = Order { ..a, id: 3, pieces: 60, promised: monday(11, 45) }
  shop = monday_shop([first, second], mill)
  order = Order { ..rush, pieces: 20, promised: friday }

  quote = shop.quote(order)
  expect quote.part_delays.map(delay => (delay.id, delay.was, delay.becomes))
    == [(5, monday(9, 50), monday(10, 10))]
  expect quote.delays.has(Delay {
    id: 3,
    was: monday(11, 40),
    becomes: :at(monday(12)),
    promise: :slips,
  })

  expect booking_refusal(shop, order) == :harms_order(harmed)
}

test "an offer may delay an order up to its promise less the margin, and a late one not at all" {
  one_lot = [cut([0], minute)]
  due = Order {
    ..a,
    pieces: 60,
    steps: one_lot,
    material_at: monday(10, 20),
    promised: monday(11, 30),
  }

  shop = monday_shop([due], mill)
  order = Order { ..j, pieces: 90, steps: one_lot }
  terms = Terms { priorities: [1], releases: from_9_10_to_11 }

  offer = offer_for(shop, order, terms)
  expect offer.times() == (monday(9), monday(10, 30), monday(10, 30))
  expect offer.quote.delays
    == [Delay { id: a.id, was: monday(11, 20), becomes: :at(monday(11, 30)), promise: :kept }]

  careful = offer_for(shop, order, Terms { ..terms, margin: 10 * minute })
  expect careful.times() == (monday(10, 30), monday(12, 50), monday(13))

  late = monday_shop([Order { ..due, promised: monday(11) }], mill)
  expect offer_for(late, order, terms).times() == (monday(10, 30), monday(12, 50), monday(12, 50))
}

test "a part shipment may share another order's oven load" {
  oven = Plant {
    ..mill,
    machines: [Machine { oven_capacity: 100 }],
    recipes: [Recipe { skill: 1, load_seconds: 10 * minute, bake_seconds: hour }],
  }

  steps = [bake([0], 0)]
  due = Order { ..a, pieces: 80, steps, material_at: monday(10), promised: monday(11, 10) }
  var shop = monday_shop([due], oven)
  order = Order { ..j, pieces: 50, steps }
  wanted = monday(11, 30)

  offer = offer_for(shop, order, Terms { priorities: [0, 1], releases: from_9_10_to_11, wanted })
  expect offer.priority == 0 and offer.times() == (monday(10), monday(12, 20), monday(12, 20))
  expect offer.pieces_by_wanted == 20

  offered = as_offered(order, offer)
  expect booking_refusal(shop, with_part(offered, 21, wanted)) == :misses_part_promise
  shop.book(with_part(offered, 20, wanted), 0)
  expect shop.schedule().part_dates == [none, monday(11, 10)]
}

test "an offer names the faults in its terms one by one, and then those in its order" {
  shop = monday_shop([], mill)
  empty = Order { ..j, pieces: 0 }
  var terms = Terms { priorities: [], margin: -1, releases: [0, -1, -1], wanted: -1 }
  expect shop.offer(empty, terms) fails :no_priorities
  terms.priorities = [0]
  expect shop.offer(empty, terms) fails :bad_margin
  terms.margin = 0
  expect shop.offer(empty, terms) fails :bad_release(1)
  terms.releases = [0, 0, 0]
  expect shop.offer(empty, terms) fails :bad_wanted_date
  terms.wanted = 0
  expect shop.offer(empty, terms) fails :no_pieces
}

test "the shop doesn't remember the margin that an order was booked with" {
  var shop = monday_shop([], mill)
  shop.book(Order { ..a, promised: monday(12) }, hour)
  order = Order { ..rush, pieces: 60, promised: monday(12) }
  expect booking_refusal(shop, order, hour) == :harms_order(a.id)

  shop.book(order, 0)
  expect shop.schedule().finishes[0] == :at(monday(12))
}

test "a part that's done counts as finished now, and so misses a part promise that has passed" {
  shop = monday_shop([], mill)
  done = Lot { pieces: 60, steps_done: 1, ready_at: monday(7) }
  plain = Order { ..j, promised: monday(12), started: [done] }
  order = with_part(plain, 60, monday(8))
  terms = Terms { priorities: [0] }

  quote = shop.quote(order)
  expect quote.finish == :at(monday(10)) and quote.part_date == monday(9)
  expect shop.offer(order, terms) == :no_safe_plan(quote)
  expect booking_refusal(shop, order) == :misses_part_promise

  offer = offer_for(shop, plain, terms)
  expect offer.promise == monday(10)
  expect booking_refusal(shop, each(plain, as_offered(plain, offer))) is none
}

test "listing the operator with the fewest skills first can save a day" {
  bob = mill.operators[0]
  ann = Operator { ..bob, skills: [1, 2] }
  (operators, finish) = each(([ann, bob], tuesday(14, 20)), ([bob, ann], monday(15, 40)))
  plant = Plant { machines: List.filled(2, Machine { tool: 1 }), operators }
  on_lathe = Order { ..j, pieces: 400, steps: [cut([1], minute, skill: 2, lot_size: 50)] }
  expect monday_shop([Order { ..a, pieces: 400 }], plant).quote(on_lathe).finish == :at(finish)
}
