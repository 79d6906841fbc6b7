// Why checking each running lot against those before it is enough.

import ../checks { is_valid_order }
import ../orders { Order }
import ../plant { Plant }
import ../running { Job }
import ../under_way { are_compatible, go_together, job_of, jobs_of, space_for, space_on }

// The job is one of these orders' running lots.
pub spec fn is_among(job: Job, orders: [Order]) -> Bool {
  job.order < orders.size
    and orders[job.order].running.has(job.lot)
    and job == job_of(job.order, orders[job.order], job.lot)
}

pub proof fn jobs_are_among(orders: [Order]) {
  require orders.size <= 1 << 56
  claim every job in jobs_of(orders) { is_among(job, orders) }

  if not orders.is_empty() { jobs_are_among(orders[..orders.size - 1]) }
}

// The job has some pieces, and is a bake just if its machine is an oven.
pub spec fn is_sound(job: Job, plant: Plant) -> Bool {
  machine = plant.machines.get(job.lot.machine) else return false
  job.lot.pieces > 0
    and (job.bake is none) == (machine.oven_capacity is none)
    and if job.bake is some(bake) { bake.space_per_piece > 0 }
}

pub proof fn jobs_are_sound(orders: [Order], plant: Plant) {
  require every order in orders { is_valid_order(order, plant) }
  claim every job in jobs_of(orders) { is_sound(job, plant) }

  if not orders.is_empty() { jobs_are_sound(orders[..orders.size - 1], plant) }
}

pub spec fn can_join(job: Job, others: [Job], plant: Plant) -> Bool {
  every other in others { go_together(job, other) } and has_room(job, others, plant)
}

pub spec fn has_room(job: Job, others: [Job], plant: Plant) -> Bool {
  if plant.machines.get(job.lot.machine)?.oven_capacity is some(capacity) {
    space_on(job.lot.machine, others) + space_for(job) <= capacity
  }
}

pub proof fn after_joining(job: Job, others: [Job], plant: Plant) {
  require are_compatible(others, plant)
  claim are_compatible(others + [job], plant) == can_join(job, others, plant)
}

pub proof fn first_are_compatible(jobs: [Job], count: Int, plant: Plant) {
  require 0 <= count <= jobs.size, every job in jobs { is_sound(job, plant) }
  claim if are_compatible(jobs, plant) { are_compatible(jobs[..count], plant) }
}
