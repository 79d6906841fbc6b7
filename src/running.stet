// The work that's under way at the shop's `now`: whether it could be, and how it holds its
// machines.

import ./checks { Fault, LotFault, Problem, max_time }
import ./machines { Labor, Portion, Station }
import ./orders { Order, RunningLot, Work }
import ./plant { Plant }

// A running lot, and the position of its order.
pub data Job { order: Size, lot: RunningLot }

// Returns every order's running lots, in the order that they were given.
pub fn jobs_in(orders: [Order]) -> List<Job> {
  var jobs = List<Job>()
  for index, order in orders {
    for lot in order.running { jobs.push(Job { order: index, lot }) }
  }

  jobs
}

// Refuses an order whose lots couldn't be running now, beside those of the open orders.
pub fn check_running(order: Order, open_orders: [Order], plant: Plant, now: Int) fails Problem {
  if order.running.is_empty() { return }

  var jobs = jobs_in(open_orders)
  for index, lot in order.running {
    job = Job { order: open_orders.size, lot }
    found = fault_alone(lot, order.steps[lot.step].work, plant, now) else fault_beside(job, jobs)
    if found is some(fault) { fail :bad_running_lot(LotFault { lot: index, fault }) }
    jobs.push(job)
  }
}

fn fault_alone(lot: RunningLot, work: Work, plant: Plant, now: Int) -> Fault? {
  machine = plant.machines[lot.machine]
  if machine.free_at > now { return :machine_not_free }
  match work {
    :cut(_) => if lot.seconds_left > max_time { return :bad_number }
    :bake(bake) => {
      recipe = plant.recipes[bake.recipe]
      if lot.seconds_left > recipe.load_seconds + recipe.bake_seconds { return :too_long_in_oven }
      if machine.oven_capacity is some(capacity) and lot.pieces > capacity / bake.space_per_piece {
        return :oven_overfull
      }
    }
  }

  none
}

fn fault_beside(job: Job, others: [Job]) -> Fault? {
  if others.any(other => other.lot.machine == job.lot.machine) { :machine_taken } else { none }
}

fn labor_left(lot: RunningLot, work: Work, plant: Plant) -> Labor {
  match work {
    :cut(cut) => Labor { skill: cut.skill, seconds: lot.seconds_left }
    :bake(bake) => {
      recipe = plant.recipes[bake.recipe]
      baking = min(lot.seconds_left, recipe.bake_seconds)
      Labor { skill: recipe.skill, seconds: lot.seconds_left - baking, unattended_seconds: baking }
    }
  }
}

// Returns a station for each machine, with its running lots on it.
pub fn opening_stations(plant: Plant, orders: [Order], now: Int) -> List<Station> {
  jobs = jobs_in(orders)
  List.filled_by(plant.machines.size, index => {
    opening_station(index, jobs.filter(job => job.lot.machine == index), plant, orders, now)
  })
}

fn opening_station(index: Size, jobs: [Job], plant: Plant, orders: [Order], now: Int) -> Station {
  machine = plant.machines[index]
  first = jobs.first() else return Station.new(machine)
  work = orders[first.order].steps[first.lot.step].work
  tool = if work is :cut(cut) { cut.tool } else { machine.tool }
  portions =
    jobs.map(job => Portion { order: job.order, step: job.lot.step, pieces: job.lot.pieces })
  Station.under_way(machine, now, portions, tool, labor_left(first.lot, work, plant))
}
