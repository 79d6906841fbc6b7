// Makes a shop again partway through its own schedule, with its running lots and their operators.

import /shopsim { Schedule }
import /src/floor { Finish }
import /src/machines { Run }
import /src/orders { Lot, RunningLot }
import ./builders { shop_with }
import ./random_shops { Sample, end_of_time }
import ./remaking { take_pieces }
import ./running_shops { either_sample }

// The shop as its caller would describe it at `now`, if the floor had kept to the schedule. A run
// that's due to start at that very second may or may not have.
fn resumed_at(shop: Sample, schedule: Schedule, now: Int, has_started: Bool) -> Sample {
  var resumed = Sample { ..shop, now }
  for edit order in resumed.orders {
    for lot in copy order.running {
      order.started.push(Lot { pieces: lot.pieces, steps_done: lot.step })
    }

    order.running.clear()
    pieces = order.pieces - order.started.sum(lot => lot.pieces)
    order.started.push(Lot { pieces, steps_done: 0, ready_at: order.material_at })
  }

  var begun = List<(Size, Run, Int)>()
  for machine, runs in schedule.runs {
    for index, run in runs {
      if run.start < now or (has_started and run.start == now) {
        begun.push((machine, run, seconds_needed(shop, machine, run, index == 0)))
      }
    }
  }

  for (machine, run, needed) in begun.sorted_by(each => each.1.start) {
    for portion in run.portions {
      edit order = resumed.orders[portion.order]
      take_pieces(edit order, portion.step, portion.pieces, run.start)
      if run.end is some(end) and end <= now {
        order.started.push(Lot {
          pieces: portion.pieces,
          steps_done: portion.step + 1,
          ready_at: end,
        })

        if order.steps[portion.step].work is :cut(cut) {
          resumed.plant.machines[machine].tool = cut.tool
        }
      } else {
        order.running.push(RunningLot {
          pieces: portion.pieces,
          step: portion.step,
          machine,
          seconds_left: needed - seconds_done(schedule, machine, run, now),
          tended_by: operator_at(schedule, machine, now),
        })
      }
    }
  }

  resumed
}

// The whole of a run's work, with and without an operator.
fn seconds_needed(shop: Sample, machine: Size, run: Run, is_first: Bool) -> Int {
  portion = run.portions[0]
  order = shop.orders[portion.order]
  if is_first and order.running.first_where(lot => lot.machine == machine) is some(lot) {
    return lot.seconds_left
  }

  match order.steps[portion.step].work {
    :cut(cut) => {
      change = if run.has_tool_change { cut.tool_change_seconds } else { 0 }
      change + portion.pieces * cut.seconds_per_piece
    }
    :bake(bake) => {
      recipe = shop.plant.recipes[bake.recipe]
      recipe.load_seconds + recipe.bake_seconds
    }
  }
}

// A run goes on while someone is at it, and by itself once its last stint is over.
fn seconds_done(schedule: Schedule, machine: Size, run: Run, now: Int) -> Int {
  stints = schedule.stints.flat_map(each => each).filter(stint => {
    stint.machine == machine and run.start <= stint.start < (run.end else end_of_time)
  })

  worked = stints.sum(stint => max(0, min(now, stint.end) - stint.start))
  left_at = stints.map(stint => stint.end).max() else run.start
  if run.end is none { worked } else { worked + max(0, now - left_at) }
}

fn operator_at(schedule: Schedule, machine: Size, now: Int) -> Int? {
  schedule.stints.find_where(stints => {
    stints.any(stint => stint.machine == machine and stint.start <= now < stint.end)
  })
}

// What each operator does from `now` on.
fn stints_from(schedule: Schedule, now: Int) -> List<List<(Size, Int, Int)>> {
  schedule.stints.map(stints => {
    stints
      .filter(stint => stint.end > now)
      .map(stint => (stint.machine, max(now, stint.start), stint.end))
  })
}

test "a shop that's made again at any moment keeps every date, and everyone's work" (seed: u32) {
  shop = either_sample(seed).with_part_promises(seed)
  schedule = shop_with(shop.plant, shop.orders, shop.now).schedule()

  // It's made again at each change, and a second to either side.
  stints = schedule.stints.flat_map(each => each)
  changes = [shop.now, end_of_time]
    + stints.flat_map(stint => [stint.start, stint.end])
    + schedule.runs.flat_map(runs => runs.filter_map(run => run.end))

  for now in Set.of(changes.flat_map(time => [max(shop.now, time - 1), time, time + 1])) {
    resumed =
      resumed_at(shop, schedule, now, has_started: now == shop.now or (Int(seed) + now) % 2 == 0)
    again = shop_with(resumed.plant, resumed.orders, now).schedule()
    expect stints_from(again, now) == stints_from(schedule, now)
    expect again.part_dates == schedule.part_dates.map(date => date.map(time => max(time, now)))
    expect again.finishes == schedule.finishes.map(finish => if finish is :at(time) {
      Finish.at(max(time, now))
    } else {
      finish
    })
  }
}
