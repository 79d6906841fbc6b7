// Why the stations begin with just the running lots, and why those keep the rules for a run.

import ../checks { has_valid_lots }
import ../machines { Station }
import ../orders { Order }
import ../stock { pieces_in }
import ../under_way { jobs_of, jobs_on, portion_of }
import ./counting { have_only_running, running_on }
import ./placing

// The station has its running lots on it, and has done nothing else.
pub spec fn is_opening(station: Station, machine: Int, orders: [Order], now: Int) -> Bool {
  station.loaded() == jobs_on(machine, orders).map(job => portion_of(job))
    and station.runs.size == if jobs_on(machine, orders).is_empty() { 0 } else { 1 }
    and every run in station.runs { run.start == now and run.portions == station.loaded() }
    and station.is_up_to(now)
}

spec fn job_pieces(orders: [Order], machine: Int, index: Int, step: Int) -> Int {
  jobs_of(orders)
    .sum(job => if job.order == index and job.lot.machine == machine and job.lot.step == step {
      job.lot.pieces
    } else {
      0
    })
}

proof fn jobs_add_up(orders: [Order], machine: Int, index: Int, step: Int) {
  require orders.size <= 1 << 56
  claim job_pieces(orders, machine, index, step)
    == if orders.get(index) is some(order) { running_on(order, machine, step) } else { 0 }

  if not orders.is_empty() { jobs_add_up(orders[..orders.size - 1], machine, index, step) }
}

pub proof fn only_running_at_first(stations: [Station], orders: [Order], index: Int, now: Int) {
  require 0 <= index < orders.size <= 1 << 56
  require every order in orders { has_valid_lots(order) and order.steps.size <= 1 << 56 }
  require every machine, station in stations { is_opening(station, machine, orders, now) }
  claim have_only_running(stations, index, orders[index])

  placing.jobs_are_among(orders)
  prove every job in jobs_of(orders) { portion_of(job).step == job.lot.step }
  prove every machine, station in stations {
    every step: Int {
      pieces_in(station.loaded(), index, step) == running_on(orders[index], machine, step)
    }
  } by {
    jobs_add_up(orders, machine, index, step)
  }
}
