// Lots that are in an oven now. Unless a test says otherwise, it's Monday 9:00.

import /shopsim { Shop }
import /src/dates { Finish }
import /src/machines { Machine }
import /src/orders { Order, RunningLot }
import /src/plant { Plant, Recipe }
import ./asking { refusal }
import ./builders {
  bad_lot, bake, day_shifts, finishes, hour, minute, monday, operator, shop_with, spans, tuesday,
}

const one_oven = Plant {
  machines: [Machine { oven_capacity: 100 }],
  operators: [operator(day_shifts)],
  recipes: List.filled(2, Recipe { skill: 1, load_seconds: 15 * minute, bake_seconds: 3 * hour }),
}

fn in_oven(
  id: Int,
  pieces: Int,
  seconds_left: Int = 2 * hour,
  recipe: Int = 0,
  named: Int? = none,
) -> Order {
  running = [RunningLot { pieces, step: 0, machine: 0, seconds_left, tended_by: named }]
  Order { id, pieces, steps: [bake([0], recipe)], running }
}

fn shop_with_b_and_c(now: Int, seconds_left: Int) -> Shop {
  shop_with(one_oven, [in_oven(1, 40, seconds_left), in_oven(2, 30, seconds_left)], now)
}

const rush_order = Order { id: 3, pieces: 10, priority: 1, steps: [bake([0], 0)] }

test "lots in one oven are one run, and nothing is added to it" {
  shop = shop_with_b_and_c(monday(9), 2 * hour)
  schedule = shop.schedule()
  expect spans(schedule.runs[0]) == [(monday(9), monday(11))] and schedule.stints[0].is_empty()
  expect schedule.runs[0][0].portions.map(each => (each.order, each.pieces)) == [(0, 40), (1, 30)]
  expect shop.quote(rush_order).finish == :at(monday(14, 15))
}

test "an oven that's being loaded needs an operator for the rest of that, and isn't topped up" {
  shop = shop_with_b_and_c(monday(9), 3 * hour + 10 * minute)
  schedule = shop.schedule()
  expect schedule.stints[0].map(stint => (stint.start, stint.end)) == [(monday(9), monday(9, 10))]
  expect schedule.finishes == List.filled(2, Finish.at(monday(12, 10)))
  expect shop.quote(rush_order).finish == :at(monday(15, 25))

  at_night = shop_with_b_and_c(monday(20), 3 * hour + 10 * minute)
  expect at_night.schedule().finishes == List.filled(2, Finish.at(tuesday(11, 10)))
}

test "a lot joins those in its oven only if it fits, and has their recipe and time left" {
  var shop = shop_with_b_and_c(monday(9), 2 * hour)
  expect refusal(shop, in_oven(3, 31)) == bad_lot(0, :oven_overfull)
  expect refusal(shop, in_oven(3, 10, recipe: 1)) == bad_lot(0, :other_recipe)
  expect refusal(shop, in_oven(3, 10, hour)) == bad_lot(0, :other_time_left)

  expect refusal(shop, in_oven(3, 30)) is none
  shop.add_order(in_oven(3, 30))
  expect shop.schedule().finishes[2] == :at(monday(11))
}

test "one order's lots share an oven by the space that each one's step takes" {
  lot = RunningLot { pieces: 10, step: 0, machine: 0, seconds_left: hour }
  order = Order {
    id: 1,
    pieces: 50,
    steps: [bake([0], 0, space_per_piece: 4), bake([0], 0, space_per_piece: 3)],
    running: [lot, lot, RunningLot { ..lot, step: 1, pieces: 6 }],
  }

  shop = shop_with(one_oven, [], monday(9))
  expect refusal(shop, order) is none

  running = order.running + [RunningLot { ..lot, step: 1, pieces: 1 }]
  expect refusal(shop, Order { ..order, running }) == bad_lot(3, :oven_overfull)

  steps = [bake([0], 0, space_per_piece: 100)]
  huge = Order { ..in_oven(1, Int.max_value()), steps }
  expect refusal(shop, huge) == bad_lot(0, :oven_overfull)
}

test "only the time left beyond the recipe's baking needs an operator" {
  nobody = Plant { ..one_oven, operators: [] }
  expect finishes(nobody, [in_oven(1, 40, 3 * hour)], monday(9)) == [:at(monday(12))]
  expect finishes(nobody, [in_oven(1, 40, 3 * hour + 1)], monday(9)) == [:stuck_at(0)]
}

test "a lot has to fit in its oven, and can't have more left than loading and baking take" {
  shop = shop_with(one_oven, [], monday(9))
  longest = 3 * hour + 15 * minute
  expect refusal(shop, in_oven(1, 100, longest)) is none
  expect refusal(shop, in_oven(1, 100, longest + 1)) == bad_lot(0, :too_long_in_oven)
  expect refusal(shop, in_oven(1, each(101, Int.max_value()))) == bad_lot(0, :oven_overfull)
}

test "the lots in an oven name one operator, who loads it once" {
  plant = Plant { ..one_oven, operators: List.filled(2, operator(day_shifts)) }
  left = 3 * hour + 10 * minute
  var shop = shop_with(plant, [in_oven(1, 40, left, named: 1)], monday(9))
  other = in_oven(2, 30, left, named: each<Int?>(0, none))
  expect refusal(shop, other) == bad_lot(0, :other_operator)

  shop.add_order(in_oven(2, 30, left, named: 1))
  stints = shop.schedule().stints
  expect stints[0].is_empty()
  expect stints[1].map(stint => (stint.start, stint.end)) == [(monday(9), monday(9, 10))]
}

test "nobody can be named for an oven that's already loaded" {
  shop = shop_with(one_oven, [], monday(9))
  expect refusal(shop, in_oven(1, 40, 3 * hour + 1, named: 0)) is none
  expect refusal(shop, in_oven(1, 40, 3 * hour, named: 0)) == bad_lot(0, :oven_already_loaded)
}
