// Lots that are in an oven now. Unless a test says otherwise, it's Monday 9:00.

import /src/machines { Machine }
import /src/orders { Order, RunningLot }
import /src/plant { Plant, Recipe }
import ./builders {
  bad_lot, bake, day_shifts, finishes, hour, minute, monday, operator, refusal, shop_with,
}

const one_oven = Plant {
  machines: [Machine { oven_capacity: 100 }],
  operators: [operator(day_shifts)],
  recipes: List.filled(2, Recipe { skill: 1, load_seconds: 15 * minute, bake_seconds: 3 * hour }),
}

fn in_oven(id: Int, pieces: Int, seconds_left: Int = 2 * hour, recipe: Int = 0) -> Order {
  running = [RunningLot { pieces, step: 0, machine: 0, seconds_left }]
  Order { id, pieces, steps: [bake([0], recipe)], running }
}

test "only the time left beyond the recipe's baking needs an operator" {
  nobody = Plant { ..one_oven, operators: [] }
  expect finishes(nobody, [in_oven(1, 40, 3 * hour)], monday(9)) == [:at(monday(12))]
  expect finishes(nobody, [in_oven(1, 40, 3 * hour + 1)], monday(9)) == [:stuck_at(0)]
}

test "a lot has to fit in its oven, and can't have more left than loading and baking take" {
  shop = shop_with(one_oven, [], monday(9))
  longest = 3 * hour + 15 * minute
  expect refusal(shop, in_oven(1, 100, longest)) is none
  expect refusal(shop, in_oven(1, 100, longest + 1)) == bad_lot(0, :too_long_in_oven)
  expect refusal(shop, in_oven(1, each(101, Int.max_value()))) == bad_lot(0, :oven_overfull)
}
