import /src/checks { Problem, max_time }
import /src/orders { Order }
import /src/plant { Plant }
import ./asking { booking_refusal }
import ./builders { cut, cutters, operator, shop_with }

const open_job = Order { id: 41, pieces: 100, steps: [cut([0], 1)] }
const rush = Order { id: 42, pieces: 20, steps: [cut([0], 1)], priority: 1, promised: 1000 }

test "an order is booked just if it's finished by its promise less the margin" {
  shop = shop_with(cutters(1, 1), [])
  margin = each(0, 5)
  expect booking_refusal(shop, Order { ..rush, promised: 20 + margin }, margin) is none
  expect booking_refusal(shop, Order { ..rush, promised: 19 + margin }, margin) == :misses_promise
}

test "an order that gets no date misses any promise" {
  stuck = Order { ..rush, steps: [cut([0], 1, skill: 2)], promised: max_time }
  expect booking_refusal(shop_with(cutters(1, 1), []), stuck) == :misses_promise
}

test "a job may be delayed up to its promise less the margin, and a late one not at all" {
  // The rush order moves the job from 100 to 120.
  cases: List<(Int?, Int, Problem?)> = [
    (none, 500, none),
    (120, 0, none),
    (119, 0, :harms_order(41)),
    (125, 5, none),
    (124, 5, :harms_order(41)),
    (99, 0, :harms_order(41)),
  ]

  for (promised, margin, problem) in cases {
    shop = shop_with(cutters(1, 1), [Order { ..open_job, promised }])
    expect booking_refusal(shop, rush, margin) == problem
  }
}

test "a job that's late, or inside the margin, blocks nothing that doesn't delay it" {
  shop = shop_with(cutters(1, 1), [Order { ..open_job, promised: each(0, 99, 104) }])
  expect booking_refusal(shop, Order { ..rush, priority: 0 }, 5) is none
}

test "a job may not be left with no date, and one that had none blocks all if it was promised" {
  (promised, undated): (Int?, Problem?) = each((none, none), (5000, :undated_promise(41)))
  job = Order { ..open_job, promised }
  cases: List<(Int, Problem?)> = [(99, undated), (100, :harms_order(41)), (120, none)]
  for (shift_end, problem) in cases {
    plant = Plant { ..cutters(1, 0), operators: [operator([(0, shift_end)])] }
    expect booking_refusal(shop_with(plant, [job]), rush) == problem
  }
}

test "the harmed order that's named is the earliest added" {
  unharmed = Order { ..open_job, id: 5 }
  runs_last = Order { ..open_job, id: 9, priority: -1, promised: 300 }
  runs_second = Order { ..open_job, id: 7, promised: 200 }
  shop = shop_with(cutters(1, 1), [unharmed, runs_last, runs_second])
  expect booking_refusal(shop, rush) == :harms_order(9)
}

test "a booking is refused for the first reason that applies" {
  shop = shop_with(cutters(1, 1), [Order { ..open_job, promised: 100 }])
  unpromised = Order { ..rush, promised: none }
  expect booking_refusal(shop, Order { ..unpromised, id: 41 }, -1) == :bad_margin
  expect booking_refusal(shop, Order { ..unpromised, id: 41 }) == :duplicate_id
  expect booking_refusal(shop, Order { ..rush, promised: -1 }) == :bad_date
  expect booking_refusal(shop, unpromised) == :no_promise
  expect booking_refusal(shop, Order { ..rush, promised: 19 }) == :misses_promise
  expect booking_refusal(shop, rush) == :harms_order(41)
}

test "a booking's margin may be up to the span from 1970 to 9999" {
  shop = shop_with(cutters(1, 1), [])
  expect booking_refusal(shop, rush, max_time) == :misses_promise
  margin = each(Int.min_value(), -1, max_time + 1, Int.max_value())
  expect booking_refusal(shop, rush, margin) == :bad_margin
}
