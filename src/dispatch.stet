// Runs the shop forward, choosing what to start each time that something changes.

import ./checks { is_valid_shop }
import ./floor { Floor, Task, is_real }
import ./orders { Order }
import ./plant { Plant }
import ./queue { Queue, bakes_by_recipe, full_lot, has_lot, is_ready }
import ./under_way { can_be_running }

// Returns the floor once every order is finished, or nothing more can be done.
pub fn run_forward(plant: Plant, orders: [Order], now: Int) -> Floor {
  proved require is_valid_shop(plant, orders, now) and can_be_running(orders, plant, now)
  claim terminates
  claim result.plant == plant
    and result.orders == orders
    and result.opened_at == now
    and result.is_over()
    and result.has_kept_named()

  var floor = Floor.new(plant, orders, now)
  var waiting = Queue.new(floor)
  bakes = bakes_by_recipe(floor)
  while not floor.is_finished() {
    // The clock only moves forward as long as the counters are right.
    invariant floor.is_tracked()
    invariant floor.has_kept_named()
    decreases floor.time_left()

    spec started_at = floor.now
    for task in floor.arrivals { waiting.add(task) }
    resume_runs(edit floor)
    while waiting.first_ready(floor) is some(task) {
      invariant floor.now == started_at and floor.is_tracked()
      decreases floor.idle_count()

      start_lot(edit floor, task, bakes)
    }

    if not floor.advance() { break }
  }

  floor
}

// A lot that was left at the end of a shift blocks its machine, so it goes ahead of new work.
fn resume_runs(edit floor: Floor) {
  claim if (old floor).is_tracked() { floor.is_tracked() }
  claim if (old floor).has_kept_named() { floor.has_kept_named() }

  for machine in 0..floor.stations.size {
    labor = floor.stations[machine].needed_labor(floor.now) else continue
    operator = floor.free_operator(labor.skill) else continue
    floor.attend(machine, operator)
  }
}

fn start_lot(edit floor: Floor, task: Task, bakes: [List<Task>]) {
  proved require is_ready(floor, task) and bakes.size == floor.plant.recipes.size
  proved require every tasks in bakes {
    every other in tasks { is_real(other, floor.orders) }
  }

  claim if (old floor).is_tracked() { floor.is_tracked() }
  claim if (old floor).has_kept_named() { floor.has_kept_named() }
  claim floor.idle_count() < (old floor).idle_count()

  machine = choose_machine(floor, task) else never
  operator = floor.free_operator(floor.skill(task)) else never
  match floor.step(task).work {
    :cut(_) => {
      pieces = min(floor.waiting(task), full_lot(floor, task, machine))
      floor.start_cut(task, pieces, machine, operator)
    }
    :bake(bake) => floor.start_bake(task, bakes[bake.recipe], machine, operator)
  }
}

// Prefers a machine that needs no tool change.
fn choose_machine(floor: Floor, task: Task) -> Size? {
  proved require is_ready(floor, task)
  claim result is not none
  claim if result is some(machine) {
    floor.waiting(task) > 0
      and floor.step(task).machines.has(machine)
      and machine < floor.stations.size
      and floor.stations[machine].is_idle(floor.now)
  }

  var first_usable: Size? = none
  for machine in floor.step(task).machines {
    station = floor.stations[machine]
    if not station.is_idle(floor.now) or not has_lot(floor, task, machine) { continue }
    if floor.step(task).work is :cut(cut) and station.tool == cut.tool { return machine }
    if first_usable is none { first_usable = machine }
  }

  first_usable
}
