import /src/dates { Finish }
import /src/delays { Delay, Promise }
import /src/machines { Machine }
import /src/orders { Lot, Order }
import /src/plant { Plant, Recipe }
import ./builders { bake, cut, cutters, operator, shop_with }

const open_job = Order { id: 41, pieces: 100, steps: [cut([0], 1)] }
const rush = Order { id: 42, pieces: 20, steps: [cut([0], 1)], priority: 1 }

test "an order that waits its turn delays nobody here" {
  quote = shop_with(cutters(1, 1), [open_job]).quote(Order { ..rush, priority: 0 })
  expect quote.finish == :at(120) and quote.delays.is_empty() and quote.undated.is_empty()
}

test "a rush order names the job that it delays, and what happens to its promise" {
  cases: List<(Int?, Promise)> = [
    (none, :not_made),
    (99, :already_late),
    (100, :slips),
    (119, :slips),
    (120, :kept),
  ]

  for (promised, promise) in cases {
    quote = shop_with(cutters(1, 1), [Order { ..open_job, promised }]).quote(rush)
    expect quote.finish == :at(20)
    expect quote.delays == [Delay { id: 41, was: 100, becomes: :at(120), promise }]
  }
}

test "a job on another machine isn't named" {
  elsewhere = Order { ..open_job, id: 7, steps: [cut([1], 1)] }
  quote = shop_with(cutters(2, 2), [elsewhere, open_job]).quote(rush)
  expect quote.delays.map(delay => delay.id) == [41]
}

test "even the last order in the queue can delay a job, by changing its tool" {
  plant = Plant { ..cutters(0, 1), machines: [Machine { tool: 1 }] }
  late_job = Order { ..open_job, steps: [cut([0], 1, tool_change_seconds: 30)], material_at: 500 }
  filler = Order { id: 42, pieces: 1, steps: [cut([0], 1, tool: 2)] }
  expect shop_with(plant, [late_job]).quote(filler).delays
    == [Delay { id: 41, was: 600, becomes: :at(630), promise: :not_made }]
}

test "a job that would be finished sooner isn't named" {
  plant = Plant {
    machines: [Machine { oven_capacity: 50 }],
    operators: [operator()],
    recipes: List.filled(2, Recipe { skill: 1, load_seconds: 1, bake_seconds: 99 }),
  }

  // The second job rides along in the rush order's load, and so changes places with the first.
  first = Order { id: 1, pieces: 5, steps: [bake([0], 0)] }
  second = Order { id: 2, pieces: 5, steps: [bake([0], 1)] }
  quote = shop_with(plant, [first, second]).quote(Order { ..rush, steps: second.steps })
  expect quote.delays == [Delay { id: 1, was: 100, becomes: :at(200), promise: :not_made }]
}

test "a job that's pushed past the last shift loses its promise" {
  plant = Plant { ..cutters(1, 0), operators: [operator([(0, 110)])] }
  quote = shop_with(plant, [Order { ..open_job, promised: 5000 }]).quote(rush)
  expect quote.delays == [Delay { id: 41, was: 100, becomes: :stuck_at(0), promise: :slips }]
}

test "a job that was stuck already is reported as undated" {
  plant = Plant { ..cutters(1, 0), operators: [operator([(0, 50)])] }
  quote = shop_with(plant, [open_job]).quote(rush)
  expect quote.finish == :at(20) and quote.delays.is_empty() and quote.undated == [41]
}

test "a job is undated whichever step it's stuck at" {
  nobody_can = cut([0], 1, skill: 2)
  stuck_first = Order { id: 7, pieces: 1, steps: [nobody_can] }
  stuck_later = Order { id: 3, pieces: 1, steps: [cut([0], 1), nobody_can] }
  expect shop_with(cutters(1, 1), [stuck_first, open_job, stuck_later]).quote(rush).undated
    == [7, 3]
}

test "a quote is refused for an order that couldn't be added" {
  shop = shop_with(cutters(1, 1), [open_job])
  expect shop.quote(open_job) fails :duplicate_id
  expect shop.quote(Order { ..rush, pieces: 0 }) fails :no_pieces
}

test "a quote leaves the shop alone, and an accepted one is seen by the next" {
  var shop = shop_with(cutters(1, 1), [open_job])
  expect shop.quote(rush).finish == :at(20)
  expect shop.schedule().finishes == [:at(100)]

  shop.add_order(Order { ..rush, promised: 20 })
  expect shop.schedule().finishes == [:at(120), :at(20)]
  expect shop.quote(Order { ..rush, id: 43 }).finish == :at(40)
}

const hour = 3600

// It's 9:00, and a lot is on the first of two mills until 12:00. Quotes an hour's work on `mill`.
fn quote_beside_started_lot(mill: Int, free_at: Int, shift_start: Int) -> Finish {
  plant = Plant {
    machines: [Machine { free_at }, Machine {}],
    operators: [operator([(shift_start, 17 * hour)])],
  }

  started = [Lot { pieces: 100, steps_done: 1, ready_at: 12 * hour }]
  shop = shop_with(plant, [Order { ..open_job, started }], now: 9 * hour)
  shop.quote(Order { id: 42, pieces: 1, steps: [cut([mill], hour)] }).finish
}

test "a started lot holds its machine only if the caller sets free_at" {
  expect quote_beside_started_lot(mill: 0, free_at: 0, shift_start: 0) == :at(10 * hour)
  expect quote_beside_started_lot(mill: 0, free_at: 12 * hour, shift_start: 0) == :at(13 * hour)
}

test "a started lot holds its operator only if the caller shortens their shift" {
  (shift_start, finish) = each((0, 10 * hour), (12 * hour, 13 * hour))
  expect quote_beside_started_lot(mill: 1, free_at: 12 * hour, shift_start) == :at(finish)
}
