import /shopsim { Shop }
import /src/machines { Machine }
import /src/orders { Lot, Order, Step }
import /src/plant { Plant, Recipe }
import ./builders { bake, cut, finishes, operator, shop_with }

const oven = 0
const spare_oven = 1
const mill = 2
const harden = 0
const temper = 1

// The two recipes have the same times, which mustn't let them share a load.
const heat_shop = Plant {
  machines: [Machine { oven_capacity: 10 }, Machine { oven_capacity: 10 }, Machine {}],
  operators: [operator()],
  recipes: List.filled(2, Recipe { skill: 1, load_seconds: 5, bake_seconds: 95 }),
}

fn order(id: Int, pieces: Int, steps: [Step]) -> Order { Order { id, pieces, steps } }

// Each of the oven's loads, as the order and the number of pieces in each portion.
fn loads(orders: [Order]) -> List<List<(Size, Int)>> {
  runs = shop_with(heat_shop, orders).schedule().runs[oven]
  runs.map(run => run.portions.map(portion => (portion.order, portion.pieces)))
}

test "orders with one recipe share a load, and another recipe waits" {
  orders = [
    order(1, 3, [bake([oven], harden)]),
    order(2, 3, [bake([oven], temper)]),
    order(3, 3, [bake([oven], harden)]),
  ]

  expect loads(orders) == [[(0, 3), (2, 3)], [(1, 3)]]
  expect finishes(heat_shop, orders) == [:at(100), :at(200), :at(100)]
}

test "what doesn't fit is split off for the next load" {
  orders = [order(1, 4, [bake([oven], harden, 3)]), order(2, 9, [bake([oven], harden)])]
  expect loads(orders) == [[(0, 3), (1, 1)], [(0, 1), (1, 7)], [(1, 1)]]
}

test "pieces don't join a load in an oven that their step doesn't list" {
  orders = [order(1, 3, [bake([oven], harden)]), order(2, 3, [bake([spare_oven], harden)])]
  expect loads(orders) == [[(0, 3)]]
}

test "pieces at two steps of one order can share a load" {
  twice = order(1, 6, [bake([oven], temper), bake([oven], temper)])
  started = [Lot { pieces: 2, steps_done: 1 }]
  expect loads([Order { ..twice, started }]) == [[(0, 4), (0, 2)], [(0, 4)]]
}

test "an oven waits until it can be filled, unless the step has a smaller lot size" {
  milling = cut([mill], 30, lot_size: 5)
  expect loads([order(1, 15, [milling, bake([oven], harden)])]) == [[(0, 10)], [(0, 5)]]
  expect loads([order(1, 10, [milling, bake([oven], harden, lot_size: 5)])]) == [[(0, 5)], [(0, 5)]]
}

test "the operator is free once the oven is loaded" {
  orders = [order(1, 1, [bake([oven], harden)]), order(2, 1, [cut([mill], 10)])]
  expect finishes(heat_shop, orders) == [:at(100), :at(15)]
}

test "an oven bakes on after the shift, but has to be loaded during one" {
  (shift_end, finish) = each((5, 100), (4, 596))
  day_shifts = Plant { ..heat_shop, operators: [operator([(0, shift_end), (500, 505)])] }
  expect finishes(day_shifts, [order(1, 1, [bake([oven], harden)])]) == [:at(finish)]
}

test "a step is refused if one of its machines can't do it" {
  step = each(cut([mill, oven], 1), bake([oven, mill], harden), bake([oven], harden, 11))
  expect shop_with(heat_shop, [order(1, 1, [step])]) fails :bad_machines_in_step(0)
}

test "a bake needs a recipe that exists, and pieces that take up space" {
  step = each(bake([oven], -1), bake([oven], 2), bake([oven], harden, 0))
  expect shop_with(heat_shop, [order(1, 1, [step])]) fails :bad_number_in_step(0)
}

test "an oven needs some capacity, and a recipe needs real times" {
  machines = [Machine { oven_capacity: 0 }]
  expect Shop.new(0, Plant { ..heat_shop, machines }) fails :bad_machine(0)

  (load_seconds, bake_seconds) = each((0, 1), (1, -1))
  recipes = [Recipe { skill: 1, load_seconds, bake_seconds }]
  expect Shop.new(0, Plant { ..heat_shop, recipes }) fails :bad_recipe(0)
}
