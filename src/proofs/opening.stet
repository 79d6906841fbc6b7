// Why the stations begin with just the running lots, and why those keep the rules for a run.

import ../checks { has_valid_lots, is_valid_shop }
import ../floor { has_right_tools }
import ../machines { Station }
import ../orders { Order }
import ../plant { Plant }
import ../rules { belongs_on, fits_in, has_one_recipe, recipe_of, space_of }
import ../stock { pieces_in }
import ../under_way {
  can_be_running, go_together, is_held, is_possible, jobs_of, jobs_on, need_for, portion_of,
  space_for, space_on,
}
import ./counting { have_only_running, running_on }
import ./placing { is_among }
import ./staffing { is_untouched }

// The station has its running lots on it, and has done nothing else.
pub spec fn is_opening(station: Station, machine: Int, orders: [Order], now: Int) -> Bool {
  station.loaded() == jobs_on(machine, orders).map(job => portion_of(job))
    and station.runs.size == if jobs_on(machine, orders).is_empty() { 0 } else { 1 }
    and every run in station.runs { run.start == now and run.portions == station.loaded() }
    and station.is_up_to(now)
}

pub spec fn keeps_the_rules(
  station: Station,
  machine: Int,
  plant: Plant,
  orders: [Order],
  now: Int,
) -> Bool {
  every run in station.runs {
    belongs_on(machine, run.portions, orders)
      and has_one_recipe(run.portions, orders)
      and fits_in(station.machine, run.portions, orders)
  }
    and has_right_tools(
      station.machine,
      is_held(machine, orders),
      station.runs,
      station.tool,
      orders,
    )
    and is_untouched(station, machine, plant, orders, now)
}

// The station is waiting for any labor that its lots have left.
pub spec fn awaits_labor(
  station: Station,
  machine: Int,
  plant: Plant,
  orders: [Order],
  now: Int,
) -> Bool {
  every job in jobs_on(machine, orders) {
    if need_for(job, plant, orders) is some(need) and need.seconds > 0 {
      station.needed_labor(now) is some(labor)
        and labor.skill == need.skill
        and labor.seconds == need.seconds
    }
  }
}

pub proof fn jobs_make_a_run(machine: Int, plant: Plant, orders: [Order], now: Int) {
  spec jobs = jobs_on(machine, orders)
  spec portions = jobs.map(job => portion_of(job))

  require is_valid_shop(plant, orders, now), can_be_running(orders, plant, now)
  require 0 <= machine < plant.machines.size, orders.size <= 1 << 56
  require every order in orders { order.steps.size <= 1 << 56 }

  claim every job in jobs {
    job.lot.machine == machine
      and is_among(job, orders)
      and is_possible(job.lot, orders[job.order], plant, now)
  }

  claim every job in jobs {
    need_for(job, plant, orders) == need_for(jobs[0], plant, orders)
  }

  claim belongs_on(machine, portions, orders)
  claim has_one_recipe(portions, orders)
  claim fits_in(plant.machines[machine], portions, orders)
  claim plant.machines[machine].oven_capacity is not none or jobs.size <= 1

  placing.jobs_are_among(orders)
  placing.jobs_are_sound(orders, plant)
  prove every job in jobs { jobs_of(orders).has(job) and job.lot.machine == machine }
  prove every job in jobs { portion_of(job).step == job.lot.step }
  prove every later in 0..jobs.size {
    every earlier in 0..later { go_together(jobs[later], jobs[earlier]) }
  }

  prove every job in jobs { recipe_of(portion_of(job), orders) == job.bake?.recipe }
  prove every job in jobs { job.bake?.recipe == jobs[0].bake?.recipe }
  prove every job in jobs { job.lot.seconds_left == jobs[0].lot.seconds_left }
  prove space_of(portions, orders) == jobs.sum(job => space_for(job))
  prove jobs.sum(job => space_for(job)) == space_on(machine, jobs_of(orders))
  prove jobs.size <= 1 or go_together(jobs[1], jobs[0])
}

spec fn job_pieces(orders: [Order], machine: Int, index: Int, step: Int) -> Int {
  jobs_of(orders)
    .sum(job => if job.order == index and job.lot.machine == machine and job.lot.step == step {
      job.lot.pieces
    } else {
      0
    })
}

proof fn jobs_add_up(orders: [Order], machine: Int, index: Int, step: Int) {
  require orders.size <= 1 << 56
  claim job_pieces(orders, machine, index, step)
    == if orders.get(index) is some(order) { running_on(order, machine, step) } else { 0 }

  if not orders.is_empty() { jobs_add_up(orders[..orders.size - 1], machine, index, step) }
}

pub proof fn only_running_at_first(stations: [Station], orders: [Order], index: Int, now: Int) {
  require 0 <= index < orders.size <= 1 << 56
  require every order in orders { has_valid_lots(order) and order.steps.size <= 1 << 56 }
  require every machine, station in stations { is_opening(station, machine, orders, now) }
  claim have_only_running(stations, index, orders[index])

  placing.jobs_are_among(orders)
  prove every job in jobs_of(orders) { portion_of(job).step == job.lot.step }
  prove every machine, station in stations {
    every step: Int {
      pieces_in(station.loaded(), index, step) == running_on(orders[index], machine, step)
    }
  } by {
    jobs_add_up(orders, machine, index, step)
  }
}
