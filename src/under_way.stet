// Which lots are on each machine at the shop's `now`, and which could be. Only claims use these.

import ./checks { is_time, max_time }
import ./labor { Need, need_left }
import ./machines { Portion, Run }
import ./operators { Stint, is_on_shift }
import ./orders { Bake, Order, RunningLot }
import ./plant { Plant }
import ./running { PlacedLot }

// Every order's running lots, in the order that they were given.
pub spec fn placed_lots_of(orders: [Order]) -> [PlacedLot] {
  last = orders.last() else return []
  index = orders.size - 1
  placed_lots_of(orders[..index]) + last.running.map(lot => placed_lot_of(index, last, lot))
}

pub spec fn placed_lot_of(index: Int, order: Order, lot: RunningLot) -> PlacedLot {
  bake: Bake? = if order.steps.get(lot.step)?.work is some(:bake(its)) { its } else { none }
  PlacedLot { order: Size.of(index) else 0, lot, bake }
}

pub spec fn placed_on(machine: Int, orders: [Order]) -> [PlacedLot] {
  opaque

  placed_lots_of(orders).filter(placed => placed.lot.machine == machine)
}

pub spec fn has_running_lot(machine: Int, orders: [Order]) -> Bool {
  not placed_on(machine, orders).is_empty()
}

// The run began before the shop's `now`, which is where the schedule shows it starting.
pub spec fn is_under_way(run: Run, machine: Int, orders: [Order], now: Int) -> Bool {
  run.start == now and has_running_lot(machine, orders)
}

pub spec fn portion_of(placed: PlacedLot) -> Portion {
  Portion { order: placed.order, step: Size.of(placed.lot.step) else 0, pieces: placed.lot.pieces }
}

// If any lots are on a machine now, its first run starts now, and has just those.
pub spec fn opens_with_its_lots(runs: [Run], machine: Int, orders: [Order], now: Int) -> Bool {
  placed_lots = placed_on(machine, orders)
  if not placed_lots.is_empty() {
    runs.first() is some(run)
      and run.start == now
      and run.portions == placed_lots.map(placed => portion_of(placed))
  }
}

pub spec fn need_for(placed: PlacedLot, plant: Plant, orders: [Order]) -> Need? {
  step = try (try orders.get(placed.order)).steps.get(placed.lot.step)
  need_left(step.work, placed.lot.seconds_left, plant)
}

pub spec fn named_operators_stay(
  stints: [List<Stint>],
  plant: Plant,
  orders: [Order],
  now: Int,
) -> Bool {
  opaque

  every placed in placed_lots_of(orders) { is_tended(placed, stints, plant, orders, now) }
}

// If the lot names an operator, they're at it from now until its labor is done or their shift ends.
pub spec fn is_tended(
  placed: PlacedLot,
  stints: [List<Stint>],
  plant: Plant,
  orders: [Order],
  now: Int,
) -> Bool {
  index = placed.lot.tended_by else return true
  operator = plant.operators.get(index) else return false
  own = stints.get(index) else return false
  stint = own.first() else return false
  need = need_for(placed, plant, orders) else return false
  stint.machine == placed.lot.machine
    and stint.start == now
    and (stint.end == now + need.seconds or not is_on_shift(operator.shifts, stint.end))
}

pub spec fn can_be_running(orders: [Order], plant: Plant, now: Int) -> Bool {
  opaque

  is_time(now)
    and every order in orders {
      every lot in order.running { is_possible(lot, order, plant, now) }
    }
    and are_compatible(placed_lots_of(orders), plant)
}

// The lot could be there if it were the only one.
pub spec fn is_possible(lot: RunningLot, order: Order, plant: Plant, now: Int) -> Bool {
  step = order.steps.get(lot.step) else return false
  machine = plant.machines.get(lot.machine) else return false
  need = need_left(step.work, lot.seconds_left, plant) else return false
  machine.free_at <= now
    and match step.work {
      :cut(_) => need.seconds <= max_time
      :bake(bake) =>
        plant.recipes.get(bake.recipe) is some(recipe) and need.seconds <= recipe.load_seconds
    }
    and if lot.tended_by is some(index) {
      need.seconds > 0
        and plant.operators.get(index) is some(operator)
        and operator.skills.has(need.skill)
        and is_on_shift(operator.shifts, now)
    }
}

pub spec fn are_compatible(placed_lots: [PlacedLot], plant: Plant) -> Bool {
  every later in 0..placed_lots.size {
    every earlier in 0..later { go_together(placed_lots[later], placed_lots[earlier]) }
  }
    and every index, machine in plant.machines {
      if machine.oven_capacity is some(capacity) { space_on(index, placed_lots) <= capacity }
    }
}

// Two lots are one oven load, or else they share neither a machine nor an operator.
pub spec fn go_together(a: PlacedLot, b: PlacedLot) -> Bool {
  if a.lot.machine != b.lot.machine {
    return a.lot.tended_by is none or a.lot.tended_by != b.lot.tended_by
  }

  a.bake is some(first)
    and b.bake is some(second)
    and first.recipe == second.recipe
    and a.lot.seconds_left == b.lot.seconds_left
    and a.lot.tended_by == b.lot.tended_by
}

pub spec fn space_on(machine: Int, placed_lots: [PlacedLot]) -> Int {
  placed_lots.sum(placed => if placed.lot.machine == machine { space_for(placed) } else { 0 })
}

pub spec fn space_for(placed: PlacedLot) -> Int {
  if placed.bake is some(bake) { placed.lot.pieces * bake.space_per_piece } else { 0 }
}
