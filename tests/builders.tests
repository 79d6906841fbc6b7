// Short ways to describe a shop in a test. Unless a test says otherwise, every step needs skill 1.

import /shopsim { Shop }
import /src/floor { Finish }
import /src/machines { Machine }
import /src/operators { Operator, Shift }
import /src/orders { Bake, Cut, Order, Step }
import /src/plant { Plant }

pub fn operator(shifts: [(Int, Int)] = [(0, 10_000)], skills: [Int] = [1]) -> Operator {
  Operator { skills, shifts: shifts.map(((start, end)) => Shift { start, end }) }
}

// Some cutters with no tools mounted, and operators who are always there.
pub fn cutters(machine_count: Size, operator_count: Size) -> Plant {
  Plant {
    machines: List.filled(machine_count, Machine {}),
    operators: List.filled(operator_count, operator()),
  }
}

pub fn cut(
  machines: [Int],
  seconds_per_piece: Int,
  tool: Int = 1,
  tool_change_seconds: Int = 0,
  skill: Int = 1,
  lot_size: Int? = none,
) -> Step {
  work = Cut { skill, tool, tool_change_seconds, seconds_per_piece }
  Step { machines, work: :cut(work), lot_size }
}

pub fn bake(ovens: [Int], recipe: Int, space_per_piece: Int = 1, lot_size: Int? = none) -> Step {
  Step { machines: ovens, work: :bake(Bake { recipe, space_per_piece }), lot_size }
}

pub fn shop_with(plant: Plant, orders: [Order], now: Int = 0) -> Shop {
  var shop = Shop.new(now, plant)
  for order in orders { shop.add_order(order) }
  shop
}

pub fn finishes(plant: Plant, orders: [Order], now: Int = 0) -> List<Finish> {
  shop_with(plant, orders, now).schedule().finishes
}
