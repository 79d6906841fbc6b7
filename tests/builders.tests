// Short ways to describe a shop in a test. Unless a test says otherwise, every step needs skill 1.

import /shopsim { Offer, Shop }
import /src/checks { Fault, LotFault, Problem }
import /src/dates { Finish }
import /src/machines { Machine, Run }
import /src/operators { Operator, Shift }
import /src/orders { Bake, Cut, Order, PartPromise, Step }
import /src/plant { Plant }

pub const minute = 60
pub const hour = 60 * minute

pub fn monday(hours: Int, minutes: Int = 0) -> Int {
  1_799_625_600 + hours * hour + minutes * minute
}

pub fn tuesday(hours: Int, minutes: Int = 0) -> Int { monday(24 + hours, minutes) }

pub const day_shifts: List<(Int, Int)> = [(monday(8), monday(16)), (tuesday(8), tuesday(16))]

pub fn operator(shifts: [(Int, Int)] = [(0, 10_000)], skills: [Int] = [1]) -> Operator {
  Operator { skills, shifts: shifts.map(((start, end)) => Shift { start, end }) }
}

// One mill with tool 1 mounted, which Ann runs from 8:00 to 16:00, Monday to Friday.
pub fn mill_for(weeks: Size) -> Plant {
  days = List.filled_by(5 * weeks, i => i / 5 * 7 + i % 5)
  ann = operator(days.map(day => (monday(24 * day + 8), monday(24 * day + 16))))
  Plant { machines: [Machine { tool: 1 }], operators: [ann] }
}

pub const one_mill = mill_for(weeks: 1)

// Some cutters with no tools mounted, and operators who are always there.
pub fn cutters(machine_count: Size, operator_count: Size) -> Plant {
  Plant {
    machines: List.filled(machine_count, Machine {}),
    operators: List.filled(operator_count, operator()),
  }
}

pub fn cut(
  machines: [Int],
  seconds_per_piece: Int,
  tool: Int = 1,
  tool_change_seconds: Int = 0,
  skill: Int = 1,
  lot_size: Int? = none,
) -> Step {
  work = Cut { skill, tool, tool_change_seconds, seconds_per_piece }
  Step { machines, work: :cut(work), lot_size }
}

pub fn bake(ovens: [Int], recipe: Int, space_per_piece: Int = 1, lot_size: Int? = none) -> Step {
  Step { machines: ovens, work: :bake(Bake { recipe, space_per_piece }), lot_size }
}

pub fn with_part(order: Order, pieces: Int, date: Int = monday(10, 45)) -> Order {
  Order { ..order, part_promise: PartPromise { pieces, date } }
}

pub fn as_offered(order: Order, offer: Offer) -> Order {
  Order { ..order, priority: offer.priority, material_at: offer.release, promised: offer.promise }
}

pub fn shop_with(plant: Plant, orders: [Order], now: Int = 0) -> Shop {
  var shop = Shop.new(now, plant)
  for order in orders { shop.add_order(order) }
  shop
}

// The shop at 9:00 on Monday.
pub fn monday_shop(orders: [Order], plant: Plant = one_mill) -> Shop {
  shop_with(plant, orders, monday(9))
}

pub fn finishes(plant: Plant, orders: [Order], now: Int = 0) -> List<Finish> {
  shop_with(plant, orders, now).schedule().finishes
}

pub fn spans(runs: [Run]) -> List<(Int, Int?)> { runs.map(run => (run.start, run.end)) }

pub fn bad_lot(lot: Size, fault: Fault) -> Problem { :bad_running_lot(LotFault { lot, fault }) }
