import /src/checks { max_time }
import /src/machines { Machine }
import /src/orders { Lot, Order, RunningLot }
import /src/plant { Plant, Recipe }
import ./asking { refusal }
import ./builders { bake, cut, cutters, finishes, operator, shop_with }

const most = Int.max_value()

test "a shop with nothing in it has an empty schedule" {
  schedule = shop_with(cutters(0, 0), []).schedule()
  expect schedule.finishes.is_empty() and schedule.runs.is_empty() and schedule.stints.is_empty()
}

test "the longest cut is stuck, or ends at the last second that there is" {
  plant = Plant { ..cutters(1, 0), operators: [operator([(0, max_time)])] }
  longest = Order { id: 1, pieces: max_time, steps: [cut([0], 1)] }
  expect finishes(plant, [longest]) == [:at(max_time)]

  steps = [cut([0], 1, tool_change_seconds: max_time)]
  expect finishes(plant, [Order { ..longest, steps }]) == [:stuck_at(0)]
}

test "the largest order fits in the largest oven, for the longest bake" {
  plant = Plant {
    machines: [Machine { oven_capacity: most }],
    operators: [operator([(0, max_time)])],
    recipes: [Recipe { skill: 1, load_seconds: max_time, bake_seconds: max_time }],
  }

  started = [Lot { pieces: most - 1, steps_done: 0 }]
  order = Order { id: most, pieces: most, steps: [bake([0], 0, lot_size: most)], started }
  expect finishes(plant, [order]) == [:at(2 * max_time)]
}

test "the largest load may be under way, with the most time left, at either end of time" {
  plant = Plant {
    machines: [Machine { oven_capacity: most }],
    operators: [operator([(0, max_time)])],
    recipes: [Recipe { skill: 1, load_seconds: max_time, bake_seconds: max_time }],
  }

  lot = RunningLot {
    pieces: most - 1,
    step: 0,
    machine: 0,
    seconds_left: 2 * max_time,
    tended_by: 0,
  }

  running = [lot, RunningLot { ..lot, pieces: 1 }]
  order = Order { id: 1, pieces: most, steps: [bake([0], 0)], running }
  expect finishes(plant, [order]) == [:at(2 * max_time)]
  expect finishes(plant, [order], max_time - 1) == [:stuck_at(0)]

  loaded = RunningLot { pieces: most, step: 0, machine: 0, seconds_left: max_time }
  expect finishes(plant, [Order { ..order, running: [loaded] }], max_time) == [:at(2 * max_time)]
  expect refusal(shop_with(plant, []), Order { ..order, running: [loaded, loaded] })
    == :too_many_started
}

test "a machine that's listed twice is still one machine" {
  order = Order { id: 1, pieces: 10, steps: [cut([0, 0], 1, lot_size: 5)] }
  expect finishes(cutters(1, 2), [order]) == [:at(10)]
}

test "an order that's refused leaves the schedule as it was" (order: Order) {
  var shop = shop_with(cutters(3, 2), [Order { id: 1, pieces: 10, steps: [cut([0], 1)] }])
  before = shop.schedule()
  shop.add_order(order) catch _ { expect shop.schedule() == before }
}
