// Refuses data that the shop can't be run on. The caller's types have no ranges of their own,
// because C would abort on a value outside one, and a mistyped quantity mustn't do that.

import ./machines { Machine }
import ./operators { Operator }
import ./orders { Order, Step, Cut, Lot, RunningLot, Work }
import ./plant { Plant, Recipe }

// The last second of the year 9999. No time is later, and no step takes longer. This keeps sums of
// times from overflowing, and catches a time that was given in milliseconds.
pub const max_time = 253_402_300_799

// Why a call was refused. Each number is a position in the caller's list, from 0, except that
// `harms_order` and `undated_promise` have an open order's id.
pub type Problem =
  | bad_now
  | bad_machine(Size)
  | bad_shift_of_operator(Size)
  | bad_recipe(Size)
  | duplicate_id
  | no_pieces
  | no_steps
  | bad_date
  | bad_machines_in_step(Size)
  | bad_number_in_step(Size)
  | bad_lot(Size)
  | too_many_started
  | bad_running_lot(LotFault)
  | bad_margin
  | no_promise
  | misses_promise
  | harms_order(Int)
  | no_priorities
  | bad_release(Size)
  | bad_wanted_date
  | bad_part_pieces
  | undated_promise(Int)
  | misses_part_promise

// A position in the order's `running` list, and what's wrong with the lot there.
pub data LotFault { lot: Size, fault: Fault }

pub table Fault       | text: Str {
  bad_number          | "has no pieces, no time left, or a number that's out of range"
  unlisted_machine    | "is on a machine that its step doesn't list"
  machine_not_free    | "is on a machine that isn't free until later"
  cutter_taken        | "is on a cutter that already has a lot"
  other_recipe        | "is in an oven with a lot that has another recipe"
  other_time_left     | "is in an oven with a lot that has a different time left"
  too_long_in_oven    | "has more time left than loading and baking take"
  oven_overfull       | "doesn't fit in its oven"
  other_operator      | "is in an oven with a lot that doesn't name the same operator"
  operator_unskilled  | "names an operator who lacks its skill"
  operator_off_shift  | "names an operator who isn't on shift now"
  operator_elsewhere  | "names an operator who's named at another machine"
  oven_already_loaded | "names an operator for an oven that's already loaded"
}

Problem is Shown {
  fn text(self) -> Text {
    match self {
      :bad_now => "the current time isn't between 1970 and 9999, in seconds"
      :bad_machine(index) => "machine {index} has a number that's out of range"
      :bad_shift_of_operator(index) =>
        "operator {index} has a shift that's backward or out of range"
      :bad_recipe(index) => "recipe {index} has a time that's out of range"
      :duplicate_id => "the shop already has an order with this id"
      :no_pieces => "an order needs at least one piece"
      :no_steps => "an order needs at least one step"
      :bad_date => "the order has a date that isn't between 1970 and 9999, in seconds"
      :bad_machines_in_step(index) => "step {index} needs a list of machines that can all do it"
      :bad_number_in_step(index) => "step {index} has a number that's out of range"
      :bad_lot(index) => "started lot {index} has a number that's out of range"
      :too_many_started => "the started lots have more pieces than the order"
      :bad_running_lot(bad) => "running lot {bad.lot} {bad.fault.text}"
      :bad_margin => "the margin is negative or too long"
      :no_promise => "an order needs a promised date to be booked"
      :misses_promise => "the order wouldn't be finished by its promise, less the margin"
      :harms_order(id) => "order {id} would be delayed too far, or left with no date"
      :no_priorities => "an offer needs at least one priority to try"
      :bad_release(index) => "release {index} isn't between 1970 and 9999, in seconds"
      :bad_wanted_date => "the wanted date isn't between 1970 and 9999, in seconds"
      :bad_part_pieces => "a part promise needs at least one piece, and no more than the order has"
      :undated_promise(id) => "order {id} has a promise but no date to check it by: "
        + "give the shifts or skills that it needs, or take its promise off"
      :misses_part_promise =>
        "the promised part wouldn't be finished by its part promise, less the margin"
    }
  }
}

pub fn is_time(seconds: Int) -> Bool { 0 <= seconds <= max_time }

pub spec fn is_valid_plant(plant: Plant) -> Bool {
  plant.machines.all(machine => is_valid_machine(machine))
    and plant.operators.all(operator => has_valid_shifts(operator))
    and plant.recipes.all(recipe => is_valid_recipe(recipe))
}

pub fn check_plant(plant: Plant) fails Problem {
  claim succeeds == is_valid_plant(plant)

  if plant.machines.find_where(machine => not is_valid_machine(machine)) is some(index) {
    fail :bad_machine(index)
  }

  if plant.operators.find_where(operator => not has_valid_shifts(operator)) is some(index) {
    fail :bad_shift_of_operator(index)
  }

  if plant.recipes.find_where(recipe => not is_valid_recipe(recipe)) is some(index) {
    fail :bad_recipe(index)
  }
}

fn is_valid_machine(machine: Machine) -> Bool {
  if machine.oven_capacity is some(capacity) and capacity <= 0 { return false }
  is_time(machine.free_at)
}

fn is_valid_recipe(recipe: Recipe) -> Bool {
  0 < recipe.load_seconds <= max_time and is_time(recipe.bake_seconds)
}

pub fn has_valid_shifts(operator: Operator) -> Bool {
  operator.shifts.all(shift => 0 <= shift.start <= shift.end <= max_time)
}

pub spec fn is_valid_order(order: Order, plant: Plant) -> Bool {
  order.pieces > 0
    and order.steps.size > 0
    and has_valid_dates(order)
    and has_valid_part(order)
    and order.steps.all(step => has_valid_machines(step, plant))
    and order.steps.all(step => has_valid_numbers(step, order.pieces, plant))
    and has_valid_lots(order)
}

pub spec fn has_valid_lots(order: Order) -> Bool {
  order.started.all(lot => is_valid_lot(lot, order.steps.size))
    and order.running.all(lot => is_on_route(lot, order.steps))
    and order.started.sum(lot => lot.pieces) + order.running.sum(lot => lot.pieces) <= order.pieces
}

pub spec fn is_on_route(lot: RunningLot, steps: [Step]) -> Bool {
  lot.pieces > 0
    and lot.seconds_left > 0
    and 0 <= lot.step < steps.size
    and steps[lot.step].machines.has(lot.machine)
}

pub spec fn is_valid_shop(plant: Plant, orders: [Order], now: Int) -> Bool {
  0 <= now and is_valid_plant(plant) and every order in orders { is_valid_order(order, plant) }
}

pub fn check_order(order: Order, plant: Plant) fails Problem {
  claim succeeds == is_valid_order(order, plant)

  if order.pieces <= 0 { fail :no_pieces }
  if order.steps.is_empty() { fail :no_steps }
  if not has_valid_dates(order) { fail :bad_date }
  if not has_valid_part(order) { fail :bad_part_pieces }

  for index, step in order.steps {
    if not has_valid_machines(step, plant) { fail :bad_machines_in_step(index) }
    if not has_valid_numbers(step, order.pieces, plant) { fail :bad_number_in_step(index) }
  }

  if order.started.find_where(lot => not is_valid_lot(lot, order.steps.size)) is some(index) {
    fail :bad_lot(index)
  }

  for index, lot in order.running {
    if fault_on_route(lot, order.steps) is some(fault) {
      fail :bad_running_lot(LotFault { lot: index, fault })
    }
  }

  started = order.started.sum(lot => i128(lot.pieces))
  running = order.running.sum(lot => i128(lot.pieces))
  if started + running > order.pieces { fail :too_many_started }
}

pub fn has_valid_dates(order: Order) -> Bool {
  if order.promised is some(promised) and not is_time(promised) { return false }
  if order.part_promise is some(part) and not is_time(part.date) { return false }
  is_time(order.material_at)
}

fn has_valid_part(order: Order) -> Bool {
  part = order.part_promise else return true
  1 <= part.pieces <= order.pieces
}

fn has_valid_machines(step: Step, plant: Plant) -> Bool {
  step.machines.size > 0 and step.machines.all(index => {
    0 <= index < plant.machines.size and can_do(plant.machines[index], step.work)
  })
}

fn can_do(machine: Machine, work: Work) -> Bool {
  match work {
    :cut(_) => machine.oven_capacity is none
    :bake(bake) => machine.oven_capacity is some(capacity) and bake.space_per_piece <= capacity
  }
}

fn has_valid_numbers(step: Step, pieces: Int, plant: Plant) -> Bool {
  if step.lot_size is some(lot_size) and lot_size <= 0 { return false }
  match step.work {
    :cut(cut) => is_valid_cut(cut, pieces)
    :bake(bake) => 0 <= bake.recipe < plant.recipes.size and bake.space_per_piece > 0
  }
}

fn is_valid_cut(cut: Cut, pieces: Int) -> Bool {
  is_time(cut.tool_change_seconds)
    and cut.seconds_per_piece > 0
    and i128(cut.seconds_per_piece) * pieces <= max_time
}

fn is_valid_lot(lot: Lot, step_count: Size) -> Bool {
  lot.pieces >= 0 and 0 <= lot.steps_done <= step_count and is_time(lot.ready_at)
}

// The checks that need the rest of the shop are in running.stet.
fn fault_on_route(lot: RunningLot, steps: [Step]) -> Fault? {
  claim (result is none) == is_on_route(lot, steps)

  if lot.pieces <= 0 or lot.seconds_left <= 0 { return :bad_number }
  step = steps.get(lot.step) else return :bad_number
  if step.machines.has(lot.machine) { none } else { :unlisted_machine }
}
