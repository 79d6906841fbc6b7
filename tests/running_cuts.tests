// Lots that are on a cutter now. Unless a test says otherwise, it's Monday 9:00.

import /shopsim { Shop }
import /src/checks { Problem }
import /src/machines { Machine }
import /src/orders { Lot, Order, RunningLot }
import /src/plant { Plant }
import ./asking { refusal }
import ./builders {
  bad_lot, cut, day_shifts, finishes, hour, minute, monday, operator, shop_with, spans, tuesday,
}

const ann = 0
const bo = 1

const two_mills = Plant {
  machines: [Machine { tool: 2 }, Machine { tool: 1 }],
  operators: [operator(day_shifts)],
}

const on_mill = RunningLot { pieces: 100, step: 0, machine: 0, seconds_left: 3 * hour }

const order_a = Order {
  id: 1,
  pieces: 100,
  steps: [cut([0, 1], 2 * minute, tool_change_seconds: 30 * minute)],
  running: [on_mill],
}

fn rush_job(machine: Int = 0, tool: Int = 1, skill: Int = 1) -> Order {
  Order {
    id: 2,
    pieces: 60,
    priority: 1,
    steps: [cut([machine], minute, tool, 30 * minute, skill)],
  }
}

fn shop_at(now: Int, lot: RunningLot = on_mill, plant: Plant = two_mills) -> Shop {
  shop_with(plant, [Order { ..order_a, running: [lot] }], now)
}

test "a rush job waits for the lot's machine or operator, and finds the lot's tool mounted" {
  shop = shop_at(monday(9))
  expect shop.schedule().finishes == [:at(monday(12))]

  (machine, tool, ready) = each((0, 1, monday(13)), (0, 2, monday(13, 30)), (1, 1, monday(13)))
  quote = shop.quote(rush_job(machine, tool))
  expect quote.finish == :at(ready) and quote.delays.is_empty()
}

test "a lot waits on its machine until someone comes in" {
  shop = shop_at(monday(20))
  expect spans(shop.schedule().runs[0]) == [(monday(20), tuesday(11))]
  expect shop.quote(rush_job()).finish == :at(tuesday(12))
}

test "the rest of an order follows its running lot, with no tool change" {
  order = Order {
    ..order_a,
    steps: [cut([0], 2 * minute, tool_change_seconds: 30 * minute, lot_size: 40)],
    started: [Lot { pieces: 20, steps_done: 1 }],
    running: [RunningLot { ..on_mill, pieces: 40, seconds_left: 20 * minute }],
  }

  schedule = shop_with(two_mills, [order], monday(9)).schedule()
  expect spans(schedule.runs[0]) == [(monday(9), monday(9, 20)), (monday(9, 20), monday(10, 40))]
  expect schedule.runs[0].all(run => not run.has_tool_change)
  expect schedule.finishes == [:at(monday(10, 40))]
}

test "a lot may overrun its step's own times" {
  lot = RunningLot { ..on_mill, seconds_left: 6 * hour }
  expect shop_at(monday(9), lot).schedule().finishes == [:at(monday(15))]
}

test "a lot that outlasts the shifts keeps its machine" {
  shop = shop_at(tuesday(15))
  expect spans(shop.schedule().runs[0]) == [(tuesday(15), none)]
  expect shop.schedule().finishes == [:stuck_at(0)]

  quote = shop.quote(rush_job())
  expect quote.finish == :stuck_at(0) and quote.undated == [order_a.id]
}

test "a cutter takes one lot, and lots get their operator in the order of the machines" {
  shop = shop_at(monday(9))
  other = Order { ..order_a, id: 3, priority: 1 }
  expect refusal(shop, other) == bad_lot(0, :cutter_taken)

  lot = RunningLot { ..on_mill, pieces: 50, machine: 1, seconds_left: hour }
  expect refusal(shop, Order { ..other, running: [lot, lot] }) == bad_lot(1, :cutter_taken)
  expect finishes(two_mills, [Order { ..other, pieces: 50, running: [lot] }, order_a], monday(9))
    == [:at(monday(13)), :at(monday(12))]
}

test "running pieces count toward the order's quantity" {
  (started, problem) = each<(Int, Problem?)>((4, none), (5, Problem.too_many_started))
  order = Order {
    ..order_a,
    id: 3,
    pieces: 10,
    started: [Lot { pieces: started, steps_done: 0 }],
    running: [RunningLot { ..on_mill, pieces: 6, machine: 1 }],
  }

  expect refusal(shop_at(monday(9)), order) == problem
}

test "a lot needs pieces, time left, and a step that lists its machine" {
  shop = shop_with(two_mills, [], monday(9))
  last_second = 253_402_300_799
  cases: List<(RunningLot, Problem?)> = [
    (RunningLot { ..on_mill, pieces: 1, seconds_left: 1 }, none),
    (RunningLot { ..on_mill, seconds_left: last_second }, none),
    (RunningLot { ..on_mill, seconds_left: last_second + 1 }, bad_lot(0, :bad_number)),
    (RunningLot { ..on_mill, seconds_left: 0 }, bad_lot(0, :bad_number)),
    (RunningLot { ..on_mill, pieces: 0 }, bad_lot(0, :bad_number)),
    (RunningLot { ..on_mill, step: -1 }, bad_lot(0, :bad_number)),
    (RunningLot { ..on_mill, step: 1 }, bad_lot(0, :bad_number)),
    (RunningLot { ..on_mill, machine: -1 }, bad_lot(0, :unlisted_machine)),
    (RunningLot { ..on_mill, machine: 2 }, bad_lot(0, :unlisted_machine)),
  ]

  for (lot, problem) in cases {
    expect refusal(shop, Order { ..order_a, running: [lot] }) == problem
  }

  expect refusal(shop, Order { ..order_a, steps: [cut([1], 1)] }) == bad_lot(0, :unlisted_machine)
}

test "a lot can't be on a machine that isn't free yet" {
  (free_at, problem) =
    each<(Int, Problem?)>((monday(9), none), (monday(9) + 1, bad_lot(0, :machine_not_free)))
  plant = Plant { ..two_mills, machines: List.filled(2, Machine { free_at }) }
  expect refusal(shop_with(plant, [], monday(9)), order_a) == problem
}

test "a named operator leaves when their shift ends, and the lot is taken up the next day" {
  shop = shop_at(monday(15), RunningLot { ..on_mill, tended_by: ann })
  schedule = shop.schedule()
  expect spans(schedule.runs[0]) == [(monday(15), tuesday(10))]
  expect schedule.stints[ann].map(stint => (stint.start, stint.end))
    == [(monday(15), monday(16)), (tuesday(8), tuesday(10))]
  expect shop.quote(rush_job()).finish == :at(tuesday(11))
}

const with_bo = Plant {
  ..two_mills,
  operators: [operator(day_shifts, skills: [1, 2]), operator(day_shifts)],
}

test "naming an operator leaves the others free" {
  (named, ready) = each<(Int?, Int)>((bo, monday(10)), (none, monday(13)))
  shop = shop_at(monday(9), RunningLot { ..on_mill, tended_by: named }, with_bo)
  quote = shop.quote(rush_job(machine: 1, skill: 2))
  expect quote.finish == :at(ready) and quote.delays.is_empty()
  expect shop.schedule().finishes == [:at(monday(12))]
}

test "a named operator isn't taken by a lot on a machine that's listed earlier" {
  lot = RunningLot { ..on_mill, machine: 1, seconds_left: hour, tended_by: ann }
  quote = shop_at(monday(9)).quote(Order { ..order_a, id: 3, running: [lot] })
  expect quote.finish == :at(monday(10))
  expect quote.delays.map(delay => (delay.id, delay.becomes)) == [(order_a.id, :at(monday(13)))]
}

test "a lot's machine and its named operator can't be given another" {
  var shop = shop_at(monday(9), RunningLot { ..on_mill, tended_by: ann })
  other = Order { ..order_a, id: 3 }
  expect refusal(shop, other) == bad_lot(0, :cutter_taken)

  lot = RunningLot { ..on_mill, machine: 1, seconds_left: hour }
  expect refusal(shop, Order { ..other, running: [RunningLot { ..lot, tended_by: ann }] })
    == bad_lot(0, :operator_elsewhere)

  shop.add_order(Order { ..other, running: [lot] })
  expect spans(shop.schedule().runs[1]) == [(monday(9), monday(13))]
}

test "a named operator has to be on shift" {
  order = Order { ..order_a, running: [RunningLot { ..on_mill, tended_by: ann }] }
  for now in [monday(8), monday(16) - 1] {
    expect refusal(shop_with(two_mills, [], now), order) is none
  }

  for now in [monday(8) - 1, monday(16), monday(20)] {
    expect refusal(shop_with(two_mills, [], now), order) == bad_lot(0, :operator_off_shift)
  }
}

test "a named operator has to exist, and have the skill" {
  (named, problem) = each<(Int, Problem?)>(
    (ann, none),
    (bo, bad_lot(0, :operator_unskilled)),
    (-1, bad_lot(0, :bad_number)),
    (2, bad_lot(0, :bad_number)),
  )

  running = [RunningLot { ..on_mill, tended_by: named }]
  order = Order { ..order_a, steps: [cut([0], 1, skill: 2)], running }
  expect refusal(shop_with(with_bo, [], monday(9)), order) == problem
}
