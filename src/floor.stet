// The shop floor during one simulation. It keeps the rules about what may start, and leaves the
// choice of what does start to dispatch.stet. This file has its state and those rules, and floor/
// has what's done with it.

part floor/opening, floor/clock, floor/starting, floor/ovens, floor/finishing, floor/holding
part proofs/naming, proofs/stuck, proofs/tracking

import ./checks { has_valid_lots, has_valid_shifts, is_valid_shop }
import ./dates { Dates, Finish }
import ./lots { Lots, Source }
import ./machines { Labor, Machine, Portion, Run, Station }
import ./operators { Timesheet, is_on_shift }
import ./orders { Order, Step, Task, is_real }
import ./plant { Plant }
import ./proofs/counting {
  are_all_split_off, are_counted, are_due, differ_only_at, runs_of, undelivered,
}
import ./proofs/history
import ./proofs/opening
import ./proofs/placing
import ./proofs/staffing { are_staffed, stints_of }
import ./proofs/totals
import ./rules {
  belongs_on, fits_in, has_one_recipe, is_set_up, recipe_of, space_of, starts, tool_before,
}
import ./running { PlacedLot }
import ./stock {
  arrived, begun, delivered, ended, forever, has_done, has_parts, is_part_never_ready,
  is_part_ready_at, is_ready_at, is_stuck_at, needing, pieces_in,
}
import ./under_way {
  can_be_running, go_together, has_running_lot, is_possible, is_tended, is_under_way,
  named_operators_stay, need_for, opens_with_its_lots, placed_lots_of, placed_on,
}

data Delivery { time: Int, order: Size, next_step: Size }

pub type Floor {
  pub readonly plant: read Plant,
  pub readonly orders: [Order],
  // The time that the simulation began at.
  pub readonly opened_at: ProofOnly<Int>,
  pub readonly now: Int,
  pub readonly stations: List<Station>,
  pub readonly timesheets: List<Timesheet>,
  // These three have an entry for each order.
  pub readonly lots: List<Lots>,
  pub readonly finished_at: List<Int?>,
  pub readonly part_finished_at: List<Int?>,
  // Those that are still to come, with the earliest last.
  deliveries: List<Delivery>,
  // The tasks that pieces reached when the clock last moved.
  pub readonly arrivals: List<Task> = [],
  // Only an offer's trunks have one, as floor/holding.stet explains.
  hold: Hold? = none,
}
  claim is_valid_shop(@plant, @orders, @now)
  claim @stations.size == @plant.machines.size
    and every i, station in @stations { station.machine == @plant.machines[i] }
  claim @timesheets.size == @plant.operators.size
    and every i, timesheet in @timesheets { timesheet.operator == @plant.operators[i] }
  claim every delivery in @deliveries { delivery.time >= 0 and delivery.order < @orders.size }
  claim every later in 0..@deliveries.size {
    every sooner in later..@deliveries.size { @deliveries[sooner].time <= @deliveries[later].time }
  }
  claim every task in @arrivals { is_real(task, @orders) }
  claim if @hold is some(hold) { hold.order < @orders.size and hold.pieces >= 0 }
  // Each order has exactly the pieces that were ordered.
  claim @lots.size == @orders.size and every i, lots in @lots {
    lots.total == @orders[i].pieces and lots.waiting.size == @orders[i].steps.size + 1
  }
  claim every lots in @lots {
    every lot in lots.away {
      if lot.source is :machine(machine) { machine < @stations.size }
    }
  }
  // An order is called finished just when every piece is.
  claim @finished_at.size == @orders.size and every i, time in @finished_at {
    (time is not none) == (@lots[i].waiting[@orders[i].steps.size] == @orders[i].pieces)
  }
  // So is its promised part, just when enough of them are.
  claim @part_finished_at.size == @orders.size and every i, time in @part_finished_at {
    (time is not none)
      == (@orders[i].part_promise is some(part)
        and @lots[i].waiting[@orders[i].steps.size] >= part.pieces)
  }
  // The running lots go first on their machines.
  claim every i, station in @stations { opens_with_its_lots(station.runs, i, @orders, @opened_at) }
  // Nothing starts without an operator who has the skill.
  claim every i, station in @stations {
    every run in station.runs {
      is_under_way(run, i, @orders, @opened_at) or any timesheet in @timesheets {
        any stint in timesheet.stints { starts(stint, run, i, @plant, @orders) }
      }
    }
  }
  // An oven load never mixes recipes, and always fits.
  claim every i, station in @stations {
    every run in station.runs {
      belongs_on(i, run.portions, @orders)
        and has_one_recipe(run.portions, @orders)
        and fits_in(station.machine, run.portions, @orders)
    }
  }
  // No tool change is skipped, or made for nothing.
  claim every i, station in @stations {
    has_right_tools(
      station.machine,
      has_running_lot(i, @orders),
      station.runs,
      station.tool,
      @orders,
    )
  }
  // Every run gets the labor that it needs.
  claim are_staffed(@stations, stints_of(@timesheets), @plant, @orders, @opened_at)
  // The counters in `lots` agree with the deliveries and the runs. Private methods break this.
  claim every pub method {
    if (old self).is_tracked() { @is_tracked() }
  }
  claim every pub method {
    if (old self).has_kept_named() { @has_kept_named() }
  }

pub spec fn has_right_tools(
  machine: Machine,
  opens_with_a_lot: Bool,
  runs: [Run],
  tool: Int?,
  orders: [Order],
) -> Bool {
  opaque

  every index in 0..runs.size { is_set_up(machine, opens_with_a_lot, runs, index, orders) }
    and (machine.oven_capacity is not none or tool == tool_before(machine, runs, runs.size, orders))
}

pub fn Floor.step(self, task: Task) -> read Step {
  proved require is_real(task, @orders)

  @orders[task.order].steps[task.step]
}

// The pieces that a task may take now.
pub fn Floor.waiting(self, task: Task) -> Int {
  proved require is_real(task, @orders)

  pieces = @lots[task.order].waiting[task.step]
  pieces - min(@held_pieces(task), pieces)
}

pub fn Floor.has_more_coming(self, task: Task) -> Bool {
  proved require is_real(task, @orders)

  @held_pieces(task) > 0 or @lots[task.order].has_more_coming(task.step)
}

pub fn Floor.skill(self, task: Task) -> Int {
  proved require is_real(task, @orders)

  match @step(task).work {
    :cut(cut) => cut.skill
    :bake(bake) => @plant.recipes[bake.recipe].skill
  }
}

pub spec fn Floor.time_left(self) -> Int { forever - @now }

pub spec fn Floor.idle_count(self) -> Int { @stations.count(station => station.is_idle(@now)) }

pub fn Floor.free_operator(self, skill: Int) -> Size? {
  @timesheets.find_where(timesheet => timesheet.is_free_for(skill, @now))
}
