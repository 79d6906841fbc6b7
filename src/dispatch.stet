// Simulates the shop, choosing what to start each time that something changes.

part proofs/stepping

import ./checks { is_valid_shop }
import ./dates { Deadline }
import ./floor { Floor }
import ./orders { Order, Task, is_real }
import ./plant { Plant }
import ./queue { Queue, are_the_tasks, bakes_by_recipe, full_lot, has_lot, in_order, is_ready }
import ./under_way { can_be_running }

// The shop on its way from `now` to the end of its work. A run is one lot's stay on a machine.
pub type Simulation { pub readonly floor: Floor, waiting: Queue, bakes: List<List<Task>> }
  // The clock only moves forward as long as the counters are right.
  claim @floor.is_tracked() and @floor.has_kept_named()
  claim @waiting.is_for(@floor.plant, @floor.orders)
  claim @bakes.size == @floor.plant.recipes.size and every tasks in @bakes {
    every task in tasks { is_real(task, @floor.orders) }
  }
  claim every method {
    @floor.plant == old @floor.plant
      and @floor.orders == old @floor.orders
      and @floor.opened_at == old @floor.opened_at
  }

// Returns the floor once every order is finished, or nothing more can be done.
pub fn simulate_shop(plant: Plant, orders: [Order], now: Int) -> Floor {
  proved require is_valid_shop(plant, orders, now) and can_be_running(orders, plant, now)
  claim terminates
  claim result.plant == plant
    and result.orders == orders
    and result.opened_at == now
    and result.is_over()
    and result.has_kept_named()
  claim identical(result, Simulation.new(plant, orders, now).outcome())

  var simulation = Simulation.new(plant, orders, now)
  _ = simulation.play_out([])
  simulation.floor
}

pub fn Simulation.new(plant: Plant, orders: [Order], now: Int) -> Simulation {
  proved require is_valid_shop(plant, orders, now) and can_be_running(orders, plant, now)
  claim result.floor.plant == plant
    and result.floor.orders == orders
    and result.floor.opened_at == now

  Simulation.of(Floor.new(plant, orders, now), in_order(orders))
}

// `tasks` is in the order of the queue.
pub fn Simulation.of(take floor: Floor, take tasks: List<Task>) -> Simulation {
  proved require floor.is_tracked()
    and floor.has_kept_named()
    and are_the_tasks(tasks, floor.orders)
  claim result.floor.plant == floor.plant
    and result.floor.orders == floor.orders
    and result.floor.opened_at == floor.opened_at

  bakes = bakes_by_recipe(floor, tasks)
  waiting = Queue.new(floor, tasks)
  Simulation { floor, waiting, bakes }
}

// Goes on until `time`, and returns a copy in which the material that's held is released then.
pub fn Simulation.branch_at(edit self, time: Int) -> Simulation {
  claim terminates
  claim result.floor.orders == @floor.orders

  @floor.expect_release(time)
  while @floor.now < time {
    decreases @floor.time_left()

    if not @step() { break }
  }

  var branch = copy self
  branch.floor.release_material()
  branch
}

// Goes to the end, and tells whether every deadline is met. It stops at the first that's missed, so
// list them from the earliest on.
pub fn Simulation.play_out(edit self, deadlines: [Deadline]) -> Bool {
  proved require every deadline in deadlines { deadline.order < @floor.orders.size }
  claim terminates
  claim if result { @floor.is_over() and identical(@floor, (old self).outcome()) }
  claim if result { deadlines.all(deadline => meets(@floor, deadline)) }
  claim result or any deadline in deadlines { not meets((old self).outcome(), deadline) }

  var checked = 0
  loop {
    invariant identical(@outcome(), (old self).outcome())
    invariant every deadline in deadlines[..checked] { meets(@floor, deadline) }
    decreases @floor.time_left()

    while deadlines.get(checked) is some(deadline) and deadline.time <= @floor.now {
      if not is_met(deadline, @floor) { return false }
      checked += 1
    }

    if not @step() { break }
  }

  deadlines[checked..].all(deadline => is_met(deadline, @floor))
}

fn is_met(deadline: Deadline, floor: Floor) -> Bool {
  proved require deadline.order < floor.orders.size
  claim result == meets(floor, deadline)

  dates = if deadline.shipment is :part { floor.part_finished_at } else { floor.finished_at }
  dates[deadline.order] is some(time) and time <= deadline.time
}

// Starts all the work that it can, and moves the clock on. Returns false if there's no more to do.
fn Simulation.step(edit self) -> Bool {
  claim if result { @floor.now > old @floor.now } else { @floor.is_over() }
  claim (old @floor).leads_to(@floor)

  if @floor.is_finished() { return false }

  for task in @floor.arrivals { @waiting.add(task) }
  resume_runs(edit @floor)
  while @waiting.first_ready(@floor) is some(task) {
    invariant @floor.now == old @floor.now and @floor.is_tracked()
    decreases @floor.idle_count()

    start_lot(edit @floor, task, @bakes)
  }

  @floor.advance()
}

// A lot that was left at the end of a shift blocks its machine, so it goes ahead of new work.
fn resume_runs(edit floor: Floor) {
  claim if (old floor).is_tracked() { floor.is_tracked() }
  claim if (old floor).has_kept_named() { floor.has_kept_named() }

  for machine in 0..floor.stations.size {
    labor = floor.stations[machine].needed_labor(floor.now) else continue
    operator = floor.free_operator(labor.skill) else continue
    floor.attend(machine, operator)
  }
}

fn start_lot(edit floor: Floor, task: Task, bakes: [List<Task>]) {
  proved require is_ready(floor, task) and bakes.size == floor.plant.recipes.size
  proved require every tasks in bakes {
    every other in tasks { is_real(other, floor.orders) }
  }

  claim if (old floor).is_tracked() { floor.is_tracked() }
  claim if (old floor).has_kept_named() { floor.has_kept_named() }
  claim floor.idle_count() < (old floor).idle_count()

  machine = choose_machine(floor, task) else never
  operator = floor.free_operator(floor.skill(task)) else never
  match floor.step(task).work {
    :cut(_) => {
      pieces = min(floor.waiting(task), full_lot(floor, task, machine))
      floor.start_cut(task, pieces, machine, operator)
    }
    :bake(bake) => floor.start_bake(task, bakes[bake.recipe], machine, operator)
  }
}

// Prefers a machine that needs no tool change.
fn choose_machine(floor: Floor, task: Task) -> Size? {
  proved require is_ready(floor, task)
  claim result is not none
  claim if result is some(machine) {
    floor.waiting(task) > 0
      and floor.step(task).machines.has(machine)
      and machine < floor.stations.size
      and floor.stations[machine].is_idle(floor.now)
  }

  var first_usable: Size? = none
  for machine in floor.step(task).machines {
    station = floor.stations[machine]
    if not station.is_idle(floor.now) or not has_lot(floor, task, machine) { continue }
    if floor.step(task).work is :cut(cut) and station.tool == cut.tool { return machine }
    if first_usable is none { first_usable = machine }
  }

  first_usable
}
