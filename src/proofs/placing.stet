// Why checking each running lot against those before it is enough.

import ../checks { is_valid_order }
import ../orders { Order }
import ../plant { Plant }
import ../running { PlacedLot }
import ../under_way {
  are_compatible, go_together, placed_lot_of, placed_lots_of, space_for, space_on,
}

// The lot is one of these orders' running lots.
pub spec fn is_among(placed: PlacedLot, orders: [Order]) -> Bool {
  placed.order < orders.size
    and orders[placed.order].running.has(placed.lot)
    and placed == placed_lot_of(placed.order, orders[placed.order], placed.lot)
}

pub proof fn placed_are_among(orders: [Order]) {
  require orders.size <= 1 << 56
  claim every placed in placed_lots_of(orders) { is_among(placed, orders) }

  if not orders.is_empty() { placed_are_among(orders[..orders.size - 1]) }
}

// The lot has some pieces, and is a bake just if its machine is an oven.
pub spec fn is_sound(placed: PlacedLot, plant: Plant) -> Bool {
  machine = plant.machines.get(placed.lot.machine) else return false
  placed.lot.pieces > 0
    and (placed.bake is none) == (machine.oven_capacity is none)
    and if placed.bake is some(bake) { bake.space_per_piece > 0 }
}

pub proof fn placed_are_sound(orders: [Order], plant: Plant) {
  require every order in orders { is_valid_order(order, plant) }
  claim every placed in placed_lots_of(orders) { is_sound(placed, plant) }

  if not orders.is_empty() { placed_are_sound(orders[..orders.size - 1], plant) }
}

pub spec fn can_join(placed: PlacedLot, others: [PlacedLot], plant: Plant) -> Bool {
  every other in others { go_together(placed, other) } and has_room(placed, others, plant)
}

pub spec fn has_room(placed: PlacedLot, others: [PlacedLot], plant: Plant) -> Bool {
  if plant.machines.get(placed.lot.machine)?.oven_capacity is some(capacity) {
    space_on(placed.lot.machine, others) + space_for(placed) <= capacity
  }
}

pub proof fn after_joining(placed: PlacedLot, others: [PlacedLot], plant: Plant) {
  require are_compatible(others, plant)
  claim are_compatible(others + [placed], plant) == can_join(placed, others, plant)
}

pub proof fn first_are_compatible(placed_lots: [PlacedLot], count: Int, plant: Plant) {
  require 0 <= count <= placed_lots.size, every placed in placed_lots { is_sound(placed, plant) }
  claim if are_compatible(placed_lots, plant) { are_compatible(placed_lots[..count], plant) }
}
