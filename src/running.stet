// The work that's under way at the shop's `now`: whether it could be, and how it holds its
// machines.

import ./checks {
  Fault, LotFault, Problem, has_valid_lots, is_on_route, is_valid_order, is_valid_plant,
  is_valid_shop, max_time,
}
import ./labor { need_left }
import ./machines { Labor, Portion, Station }
import ./orders { Bake, Order, RunningLot, Work }
import ./plant { Plant }
import ./proofs/opening { awaits_labor, is_opening, keeps_the_rules }
import ./proofs/placing { can_join, has_room, is_sound }
import ./under_way {
  are_compatible, can_be_running, go_together, is_possible, placed_lot_of, placed_lots_of,
  placed_on, space_on,
}

// A running lot, with the position of its order, and its step's work if it's in an oven.
pub data PlacedLot { order: Size, lot: RunningLot, bake: Bake? }

fn place(index: Size, order: Order, lot: RunningLot) -> PlacedLot {
  proved require 0 <= lot.step < order.steps.size
  claim result == placed_lot_of(index, order, lot)

  bake: Bake? = if order.steps[lot.step].work is :bake(its) { its } else { none }
  PlacedLot { order: index, lot, bake }
}

// Returns every order's running lots, in the order that they were given.
pub fn place_all(orders: [Order]) -> List<PlacedLot> {
  proved require every order in orders { has_valid_lots(order) }
  claim result == placed_lots_of(orders)

  var placed_lots = List<PlacedLot>()
  for index, order in orders {
    invariant placed_lots == placed_lots_of(orders[..index])

    for lot in order.running { placed_lots.push(place(index, order, lot)) }
  }

  placed_lots
}

// Refuses an order whose lots couldn't be running now, beside those of the open orders.
pub fn check_running(order: Order, open_orders: [Order], plant: Plant, now: Int) fails Problem {
  proved require is_valid_shop(plant, open_orders, now) and is_valid_order(order, plant)
  proved require can_be_running(open_orders, plant, now)
  claim succeeds == can_be_running(open_orders + [order], plant, now)

  spec all = placed_lots_of(open_orders + [order])
  prove all
    == placed_lots_of(open_orders)
      + order.running.map(lot => placed_lot_of(open_orders.size, order, lot))
  proof placing.placed_are_sound(open_orders + [order], plant)
  if order.running.is_empty() { return }

  var placed_lots = place_all(open_orders)
  for index, lot in order.running {
    invariant placed_lots.size == placed_lots_of(open_orders).size + index
      and placed_lots == all[..placed_lots.size]
    invariant are_compatible(placed_lots, plant)
    invariant every each in order.running[..index] { is_possible(each, order, plant, now) }

    placed = place(open_orders.size, order, lot)
    proof placing.after_joining(placed, placed_lots, plant)
    proof placing.first_are_compatible(all, placed_lots.size + 1, plant)
    found = fault_alone(lot, order, plant, now) else fault_beside(placed, placed_lots, plant)
    if found is some(fault) { fail :bad_running_lot(LotFault { lot: index, fault }) }
    placed_lots.push(placed)
  }
}

fn fault_alone(lot: RunningLot, order: Order, plant: Plant, now: Int) -> Fault? {
  proved require is_valid_plant(plant)
    and is_valid_order(order, plant)
    and is_on_route(lot, order.steps)
  claim (result is none) == is_possible(lot, order, plant, now)

  work = order.steps[lot.step].work
  if plant.machines[lot.machine].free_at > now { return :machine_not_free }
  match work {
    :cut(_) => if lot.seconds_left > max_time { return :bad_number }
    :bake(bake) => {
      recipe = plant.recipes[bake.recipe]
      if lot.seconds_left > recipe.load_seconds + recipe.bake_seconds { return :too_long_in_oven }
    }
  }

  operator = plant.operators.get(try lot.tended_by) else return :bad_number
  labor = labor_left(lot, work, plant)
  if labor.seconds == 0 { return :oven_already_loaded }
  if not operator.skills.has(labor.skill) { return :operator_unskilled }
  if not operator.shifts.any(shift => shift.start <= now < shift.end) { return :operator_off_shift }
  none
}

fn fault_beside(placed: PlacedLot, others: [PlacedLot], plant: Plant) -> Fault? {
  proved require is_sound(placed, plant) and every other in others { is_sound(other, plant) }
  proved require are_compatible(others, plant)
  claim (result is none) == can_join(placed, others, plant)

  for other in others {
    if clash(placed, other) is some(fault) { return fault }
  }

  if fits_beside(placed, others, plant) { none } else { :oven_overfull }
}

fn clash(a: PlacedLot, b: PlacedLot) -> Fault? {
  claim (result is none) == go_together(a, b)

  if a.lot.machine != b.lot.machine {
    is_shared = a.lot.tended_by is not none and a.lot.tended_by == b.lot.tended_by
    return if is_shared { :operator_elsewhere } else { none }
  }

  if a.bake is none { return :cutter_taken }
  if a.bake?.recipe != b.bake?.recipe { return :other_recipe }
  if a.lot.seconds_left != b.lot.seconds_left { return :other_time_left }
  if a.lot.tended_by != b.lot.tended_by { return :other_operator }
  none
}

fn fits_beside(placed: PlacedLot, others: [PlacedLot], plant: Plant) -> Bool {
  proved require is_sound(placed, plant) and every other in others { is_sound(other, plant) }
  proved require are_compatible(others, plant)
  claim result == has_room(placed, others, plant)

  bake = placed.bake else return true
  capacity = plant.machines[placed.lot.machine].oven_capacity else never
  var space_left = capacity
  for index, other in others {
    // The others have been found to fit together, so their space can't overflow.
    invariant space_left == capacity - space_on(placed.lot.machine, others[..index])

    if other.lot.machine == placed.lot.machine and other.bake is some(its) {
      space_left -= other.lot.pieces * its.space_per_piece
    }
  }

  placed.lot.pieces <= space_left / bake.space_per_piece
}

fn labor_left(lot: RunningLot, work: Work, plant: Plant) -> Labor {
  proved require is_valid_plant(plant) and lot.seconds_left > 0
  proved require if work is :bake(bake) { 0 <= bake.recipe < plant.recipes.size }
  claim need_left(work, lot.seconds_left, plant) is some(need)
    and need.skill == result.skill
    and need.seconds == result.seconds
    and need.unattended_seconds == result.unattended_seconds

  match work {
    :cut(cut) => Labor { skill: cut.skill, seconds: lot.seconds_left }
    :bake(bake) => {
      recipe = plant.recipes[bake.recipe]
      baking = min(lot.seconds_left, recipe.bake_seconds)
      Labor { skill: recipe.skill, seconds: lot.seconds_left - baking, unattended_seconds: baking }
    }
  }
}

// Returns a station for each machine, with its running lots on it.
pub fn opening_stations(plant: Plant, orders: [Order], now: Int) -> List<Station> {
  proved require is_valid_shop(plant, orders, now) and can_be_running(orders, plant, now)
  claim result.size == plant.machines.size
  claim every index, station in result {
    station.machine == plant.machines[index]
      and is_opening(station, index, orders, now)
      and keeps_the_rules(station, index, plant, orders, now)
      and awaits_labor(station, index, plant, orders, now)
  }

  placed_lots = place_all(orders)
  List.filled_by(plant.machines.size, index => {
    on_it = placed_lots.filter(placed => placed.lot.machine == index)
    opening_station(index, on_it, plant, orders, now)
  })
}

fn opening_station(
  index: Size,
  placed_lots: [PlacedLot],
  plant: Plant,
  orders: [Order],
  now: Int,
) -> Station {
  proved require is_valid_shop(plant, orders, now) and can_be_running(orders, plant, now)
  proved require index < plant.machines.size and placed_lots == placed_on(index, orders)
  claim result.machine == plant.machines[index] and is_opening(result, index, orders, now)
  claim keeps_the_rules(result, index, plant, orders, now)
  claim awaits_labor(result, index, plant, orders, now)

  proof opening.lots_make_a_run(index, plant, orders, now)
  machine = plant.machines[index]
  first = placed_lots.first() else return Station.new(machine)
  work = orders[first.order].steps[first.lot.step].work
  tool = if work is :cut(cut) { cut.tool } else { machine.tool }
  portions = placed_lots.map(placed => Portion {
    order: placed.order,
    step: placed.lot.step,
    pieces: placed.lot.pieces,
  })

  Station.under_way(machine, now, portions, tool, labor_left(first.lot, work, plant))
}
