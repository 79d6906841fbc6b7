// Unless a test says otherwise, it's Monday 9:00, and Ann runs the only mill, which has tool 1.

import /shopsim { Offer, Quote, Shop }
import /src/checks { max_time }
import /src/delays { Delay, Promise }
import /src/machines { Machine }
import /src/offers { Terms }
import /src/orders { Lot, Order, RunningLot }
import /src/plant { Plant }
import ./asking { booking_refusal, offer_for }
import ./builders {
  as_offered, cut, cutters, hour, minute, monday, monday_shop, one_mill, operator, shop_with,
  tuesday,
}

const milling = cut([0], minute, tool_change_seconds: 2 * hour)

const a = Order {
  id: 1,
  pieces: 240,
  steps: [milling],
  promised: monday(15),
  material_at: monday(10),
}

const j = Order { id: 2, pieces: 120, steps: [milling] }
const usual = Terms { priorities: [0, 1], releases: [monday(11), tuesday(8)] }

fn Offer.summary(self) -> (Int, Int, Int) { (@priority, @release, @promise) }

fn quote_at(finish: Int, delays: [Delay] = []) -> Quote {
  Quote { finish: :at(finish), delays, undated: [], part_date: none, part_delays: [] }
}

fn delay_of_a(was: Int, becomes: Int, promise: Promise) -> Delay {
  Delay { id: a.id, was, becomes: :at(becomes), promise }
}

test "an offer may use up a job's slack, but not its margin, and asking changes nothing" {
  shop = monday_shop([a])
  before = shop.schedule()

  offer = offer_for(shop, j, usual)
  expect offer.summary() == (0, monday(9), monday(11))
  expect offer.quote == quote_at(monday(11), [delay_of_a(monday(14), monday(15), :kept)])

  careful = offer_for(shop, j, Terms { ..usual, margin: 30 * minute })
  expect careful.summary() == (0, monday(11), monday(16, 30))
  expect careful.quote == quote_at(monday(16))
  expect shop.schedule() == before
}

test "material is held back to keep a promise, and the offer can be booked" {
  var shop = monday_shop([a])
  larger = Order { ..j, pieces: 180 }
  plain = shop.quote(larger)
  expect plain == quote_at(monday(12), [delay_of_a(monday(14), monday(16), :slips)])
  expect shop.offer(larger, Terms { ..usual, releases: [] }) == :no_safe_plan(plain)

  offer = offer_for(shop, larger, usual)
  expect offer.summary() == (0, monday(11), tuesday(9)) and offer.quote == quote_at(tuesday(9))
  shop.book(as_offered(larger, offer), 0)
  expect shop.schedule().finishes == [:at(monday(14)), :at(tuesday(9))]
}

test "a late job isn't made later" {
  offer = offer_for(monday_shop([Order { ..a, promised: monday(13) }]), j, usual)
  expect offer.summary() == (0, monday(11), monday(16))
}

test "a job with no promise may be delayed, but not left with no date" {
  unpromised = Order { ..a, promised: none }
  offer = offer_for(monday_shop([unpromised]), Order { ..j, pieces: 180 }, usual)
  expect offer.summary() == (0, monday(9), monday(12))
  expect offer.quote.delays == [delay_of_a(monday(14), monday(16), :not_made)]

  one_day = Plant { ..one_mill, operators: [operator([(monday(8), monday(16))])] }
  expect monday_shop([unpromised], one_day).offer(Order { ..j, pieces: 200 }, usual)
    == :no_safe_plan(Quote { ..quote_at(0), finish: :stuck_at(0) })
}

const a_with_slack = Order { ..a, material_at: 0, promised: tuesday(12) }

test "a higher priority is offered if it's sooner, and safe" {
  offer = offer_for(monday_shop([a_with_slack]), j, usual)
  expect offer.summary() == (1, monday(9), monday(11))
  expect offer.quote.delays == [delay_of_a(monday(13), monday(15), :kept)]
}

test "a wanted date gets the lowest priority that meets it" {
  shop = monday_shop([a_with_slack])
  expect offer_for(shop, j, usual).pieces_by_wanted is none

  relaxed = offer_for(shop, j, Terms { ..usual, wanted: monday(16) })
  expect relaxed.summary() == (0, monday(9), monday(16))
  expect relaxed.quote == quote_at(monday(15)) and relaxed.pieces_by_wanted == 120

  urgent = offer_for(shop, j, Terms { ..usual, wanted: monday(14) })
  expect urgent.summary() == (1, monday(9), monday(14)) and urgent.quote.finish == :at(monday(11))
}

test "a wanted date is met at the very second, counting the margin" {
  shop = monday_shop([a_with_slack])
  terms = Terms { ..usual, margin: each(0, hour) }
  wanted = monday(15) + terms.margin
  expect offer_for(shop, j, Terms { ..terms, wanted }).summary() == (0, monday(9), wanted)
  expect offer_for(shop, j, Terms { ..terms, wanted: wanted - 1 }).summary()
    == (1, monday(9), wanted - 1)
}

test "a wanted date that can't be met gets the earliest date, and a part shipment" {
  shop = monday_shop([a_with_slack])
  in_lots = Order { ..j, steps: [cut([0], minute, tool_change_seconds: 2 * hour, lot_size: 50)] }
  terms = Terms { ..usual, wanted: monday(10, 45) }
  offer = offer_for(shop, in_lots, terms)
  expect offer.summary() == (1, monday(9), monday(11)) and offer.pieces_by_wanted == 100

  careful = offer_for(shop, in_lots, Terms { ..terms, margin: 10 * minute })
  expect careful.summary() == (1, monday(9), monday(11, 10)) and careful.pieces_by_wanted == 50
}

test "a part shipment counts the pieces that are past the last step, from now on" {
  started = [
    Lot { pieces: 1, steps_done: 2 },
    Lot { pieces: 2, steps_done: 2, ready_at: monday(9, 30) },
    Lot { pieces: 4, steps_done: 1, ready_at: monday(10) },
  ]

  // The other 60 pieces have their first step done at 10:00, and their second at 11:04.
  order = Order { ..j, pieces: 67, steps: [milling, milling], started }
  cases = [
    (monday(9) - 1, 0),
    (monday(9), 1),
    (monday(9, 30), 3),
    (monday(11), 3),
    (monday(11, 4), 67),
  ]
  for (wanted, pieces) in cases {
    expect offer_for(monday_shop([]), order, Terms { ..usual, wanted }).pieces_by_wanted == pieces
  }
}

test "a later release can finish sooner, and order and repeats in the terms don't matter" {
  machines = [Machine { tool: 2 }, Machine { tool: 1, free_at: monday(10) }]
  shop = monday_shop([], Plant { ..one_mill, machines })
  small = Order { ..j, pieces: 60, steps: [cut([0, 1], minute, tool_change_seconds: 2 * hour)] }
  expect shop.quote(small).finish == :at(monday(12))

  terms = each(
    Terms { ..usual, releases: [monday(10), monday(11)] },
    Terms { priorities: [1, 0, 1], releases: [monday(11), monday(10), monday(7), monday(10)] },
  )

  offer = offer_for(shop, small, terms)
  expect offer.summary() == (0, monday(10), monday(11)) and offer.quote == quote_at(monday(11))
  expect offer_for(shop, Order { ..small, material_at: monday(12) }, terms).summary()
    == (0, monday(12), monday(13))
}

test "an offer that's gone stale is refused, and a fresh one is booked" {
  var shop = monday_shop([])
  k = Order { ..j, id: 3 }
  for_j = offer_for(shop, j, usual)
  for_k = offer_for(shop, k, usual)
  expect for_j.summary() == (0, monday(9), monday(11)) and for_k == for_j
  shop.book(as_offered(j, for_j), 0)

  stale = as_offered(k, for_k)
  expect booking_refusal(shop, stale) == :misses_promise
  expect booking_refusal(shop, Order { ..stale, priority: 1 }) == :harms_order(j.id)
  expect booking_refusal(shop, Order { ..stale, promised: none }) == :no_promise

  fresh = offer_for(shop, k, usual)
  expect fresh.summary() == (0, monday(9), monday(13))
  expect booking_refusal(shop, as_offered(k, fresh)) is none
}

fn shop_with_a_running() -> Shop {
  lot = RunningLot { pieces: 240, step: 0, machine: 0, seconds_left: 3 * hour, tended_by: 0 }
  u = Order { id: 9, pieces: 1, steps: [cut([0], minute, skill: 2)] }
  monday_shop([Order { ..a, running: [lot] }, u])
}

test "an offer waits for a running lot, and an order with no date or promise blocks nothing" {
  offer = offer_for(shop_with_a_running(), j, usual)
  expect offer.summary() == (0, monday(9), monday(14)) and offer.quote.undated == [9]
}

test "bad terms are refused, and so is an order that quoting refuses" {
  shop = shop_with_a_running()
  bad = each(Int.min_value(), -1, max_time + 1, Int.max_value())
  expect shop.offer(j, Terms { ..usual, priorities: [] }) fails :no_priorities
  expect shop.offer(j, Terms { ..usual, margin: bad }) fails :bad_margin
  expect shop.offer(j, Terms { ..usual, releases: [0, max_time, bad] }) fails :bad_release(2)
  expect shop.offer(j, Terms { ..usual, wanted: bad }) fails :bad_wanted_date
  expect shop.offer(Order { ..j, id: a.id }, usual) fails :duplicate_id
  expect shop.offer(Order { ..j, material_at: bad }, usual) fails :bad_date
  expect shop.offer(Order { ..j, promised: bad }, usual) fails :bad_date
}

test "the order's own priority and promise are ignored, and any priority may be tried" {
  shop = monday_shop([a_with_slack])
  expect offer_for(shop, Order { ..j, priority: 5, promised: 0 }, usual)
    == offer_for(shop, j, usual)

  terms = Terms { priorities: [Int.max_value(), Int.min_value()] }
  expect offer_for(shop, j, terms).priority == Int.max_value()
  expect offer_for(monday_shop([]), j, terms).priority == Int.min_value()
}

test "a release holds back only the pieces that haven't started" {
  begun = Order { ..j, pieces: 180, started: [Lot { pieces: 60, steps_done: 0 }] }
  in_lots = Order { ..begun, steps: [cut([0], minute, lot_size: 60)] }
  later = Order { ..a, material_at: monday(10, 30), promised: monday(14, 30) }
  expect offer_for(monday_shop([later]), in_lots, usual).summary()
    == (0, monday(11), tuesday(8, 30))
}

test "every priority is tried, even if the order is finished before its first release" {
  started = [Lot { pieces: 120, steps_done: 0 }]
  begun = Order { ..j, started, material_at: monday(48) }
  terms = Terms { ..usual, releases: [monday(72)] }
  expect offer_for(monday_shop([a_with_slack]), begun, terms).summary()
    == (1, monday(48), monday(11))
}

test "the date to promise has to be before the year 10000" {
  shop = shop_with(cutters(1, 1), [])
  order = Order { id: 1, pieces: 10, steps: [cut([0], 1)] }
  terms = Terms { priorities: [0], margin: max_time - 10 }
  offer = offer_for(shop, order, terms)
  expect offer.promise == max_time
  expect booking_refusal(shop, as_offered(order, offer), terms.margin) is none
  expect shop.offer(order, Terms { ..terms, margin: max_time - 9 }) == :no_safe_plan(quote_at(10))
}
