// Makes a shop again partway through its own schedule, as its caller would describe it if the floor
// had kept to that. There are two ways to describe the work that's on a machine.

import /shopsim { Schedule }
import /src/dates { Finish }
import /src/machines { Run }
import /src/operators { Shift, Stint }
import /src/orders { Lot, Order, RunningLot }
import ./builders { finishes, shop_with }
import ./random_shops { Sample, end_of_time, sample }
import ./running_shops { either_sample }

// Gives that work as `running` lots, with their operators. A run that's due to start at that very
// second may or may not have.
fn remade_with_running_lots(
  shop: Sample,
  schedule: Schedule,
  now: Int,
  has_started: Bool,
) -> Sample {
  var remade = with_every_piece_in_a_lot(shop, now)
  for (machine, run) in runs_begun_by(schedule, if has_started { now } else { now - 1 }) {
    if run.end is some(end) and end <= now {
      complete(edit remade, machine, run, end)
      continue
    }

    needed = seconds_needed(shop, machine, run, is_first: run == schedule.runs[machine][0])
    for portion in run.portions {
      edit order = remade.orders[portion.order]
      take_pieces(edit order, portion.step, portion.pieces, run.start)
      order.running.push(RunningLot {
        pieces: portion.pieces,
        step: portion.step,
        machine,
        seconds_left: needed - seconds_done(schedule, machine, run, now),
        tended_by: operator_at(schedule, machine, now),
      })
    }
  }

  remade
}

// Gives that work as `started` lots, which are ready when it ends. Those hold no machine or
// operator, so both are blocked out by hand.
fn remade_with_started_lots(shop: Sample, schedule: Schedule, now: Int) -> Sample {
  var remade = with_every_piece_in_a_lot(shop, now)
  for (machine, run) in runs_begun_by(schedule, now - 1) {
    end = run.end else panic("every run ends")
    complete(edit remade, machine, run, end)
    remade.plant.machines[machine].free_at = end
    for operator, stints in schedule.stints {
      for stint in stints.filter(
        each => each.machine == machine and run.start <= each.start < end
      ) {
        edit shifts = remade.plant.operators[operator].shifts
        shifts = shifts.flat_map(shift => without(shift, stint))
      }
    }
  }

  remade
}

// The shop at `now` with nothing done yet, and its material and running lots as `started` lots too.
fn with_every_piece_in_a_lot(shop: Sample, now: Int) -> Sample {
  var remade = Sample { ..shop, now }
  for edit order in remade.orders {
    for lot in copy order.running {
      order.started.push(Lot { pieces: lot.pieces, steps_done: lot.step })
    }

    order.running.clear()
    pieces = order.pieces - order.started.sum(lot => lot.pieces)
    order.started.push(Lot { pieces, steps_done: 0, ready_at: order.material_at })
  }

  remade
}

// Each comes with its machine, and the earliest is first.
fn runs_begun_by(schedule: Schedule, time: Int) -> List<(Size, Run)> {
  var begun = List<(Size, Run)>()
  for machine, runs in schedule.runs {
    for run in runs.filter(each => each.start <= time) { begun.push((machine, run)) }
  }

  begun.sorted_by(each => each.1.start)
}

// Moves a run's pieces on to their next step, and leaves its tool mounted.
fn complete(edit shop: Sample, machine: Size, run: Run, end: Int) {
  for portion in run.portions {
    edit order = shop.orders[portion.order]
    take_pieces(edit order, portion.step, portion.pieces, run.start)
    order.started.push(Lot { pieces: portion.pieces, steps_done: portion.step + 1, ready_at: end })
    if order.steps[portion.step].work is :cut(cut) { shop.plant.machines[machine].tool = cut.tool }
  }
}

fn take_pieces(edit order: Order, step: Size, pieces: Int, time: Int) {
  var left = pieces
  for edit lot in order.started {
    if lot.steps_done != step or lot.ready_at > time { continue }
    taken = min(left, lot.pieces)
    lot.pieces -= taken
    left -= taken
  }
}

fn without(shift: Shift, stint: Stint) -> List<Shift> {
  before = Shift { start: shift.start, end: min(shift.end, stint.start) }
  after = Shift { start: max(shift.start, stint.end), end: shift.end }
  [before, after].filter(part => part.start < part.end)
}

// The whole of a run's work, with and without an operator.
fn seconds_needed(shop: Sample, machine: Size, run: Run, is_first: Bool) -> Int {
  portion = run.portions[0]
  order = shop.orders[portion.order]
  if is_first and order.running.first_where(lot => lot.machine == machine) is some(lot) {
    return lot.seconds_left
  }

  match order.steps[portion.step].work {
    :cut(cut) => {
      change = if run.has_tool_change { cut.tool_change_seconds } else { 0 }
      change + portion.pieces * cut.seconds_per_piece
    }
    :bake(bake) => {
      recipe = shop.plant.recipes[bake.recipe]
      recipe.load_seconds + recipe.bake_seconds
    }
  }
}

// A run goes on while someone is at it, and by itself once its last stint is over.
fn seconds_done(schedule: Schedule, machine: Size, run: Run, now: Int) -> Int {
  stints = schedule.stints.flat_map(each => each).filter(stint => {
    stint.machine == machine and run.start <= stint.start < (run.end else end_of_time)
  })

  worked = stints.sum(stint => max(0, min(now, stint.end) - stint.start))
  left_at = stints.map(stint => stint.end).max() else run.start
  if run.end is none { worked } else { worked + max(0, now - left_at) }
}

fn operator_at(schedule: Schedule, machine: Size, now: Int) -> Int? {
  schedule.stints.find_where(stints => {
    stints.any(stint => stint.machine == machine and stint.start <= now < stint.end)
  })
}

// What each operator does from `now` on.
fn stints_from(schedule: Schedule, now: Int) -> List<List<(Size, Int, Int)>> {
  schedule.stints.map(stints => {
    stints
      .filter(stint => stint.end > now)
      .map(stint => (stint.machine, max(now, stint.start), stint.end))
  })
}

// An order that was finished before `now` counts as finished then.
fn finishes_from(schedule: Schedule, now: Int) -> List<Finish> {
  schedule.finishes.map(finish => if finish is :at(time) {
    Finish.at(max(time, now))
  } else {
    finish
  })
}

test "a shop that's made again at any moment keeps every date, and everyone's work" (seed: u32) {
  shop = either_sample(seed).with_part_promises(seed)
  schedule = shop_with(shop.plant, shop.orders, shop.now).schedule()

  // It's made again at each change, and a second to either side.
  stints = schedule.stints.flat_map(each => each)
  changes = [shop.now, end_of_time]
    + stints.flat_map(stint => [stint.start, stint.end])
    + schedule.runs.flat_map(runs => runs.filter_map(run => run.end))

  for now in Set.of(changes.flat_map(time => [max(shop.now, time - 1), time, time + 1])) {
    has_started = now == shop.now or (Int(seed) + now) % 2 == 0
    remade = remade_with_running_lots(shop, schedule, now, has_started)
    again = shop_with(remade.plant, remade.orders, now).schedule()
    expect stints_from(again, now) == stints_from(schedule, now)
    expect again.part_dates == schedule.part_dates.map(date => date.map(time => max(time, now)))
    expect again.finishes == finishes_from(schedule, now)
  }
}

test "a shop that's made again with started lots keeps every order's date" (seed: u32, wait: u8) {
  // A run that outlasts the shifts would have no time to give as its lot's `ready_at`.
  shop = sample(seed).with_a_last_shift()
  schedule = shop_with(shop.plant, shop.orders, shop.now).schedule()
  now = shop.now + Int(wait)
  remade = remade_with_started_lots(shop, schedule, now)
  expect finishes(remade.plant, remade.orders, now) == finishes_from(schedule, now)
}
