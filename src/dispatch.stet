// Runs the shop forward, choosing what to start each time that something changes.

import ./floor { Floor, Task }
import ./orders { Bake, Cut, Order }
import ./plant { Plant }

// Returns the floor once every order is finished, or nothing more can be done.
pub fn run_forward(plant: Plant, orders: [Order], now: Int) -> Floor {
  var floor = Floor.new(plant, orders, now)
  queue = tasks_by_priority(orders)
  while not floor.is_finished() {
    resume_runs(edit floor)
    for task in queue { start_lots(edit floor, task, queue) }
    if not floor.advance() { break }
  }

  floor
}

// Within an order the bakes go first, since an oven soon lets its operator go. Then the earlier
// cuts do, so that two steps on one machine don't swap tools for every lot.
fn tasks_by_priority(orders: [Order]) -> List<Task> {
  var tasks = List<Task>()
  for index, order in orders {
    for is_bake in [true, false] {
      for position, step in order.steps {
        if (step.work is :bake(_)) == is_bake { tasks.push(Task { order: index, step: position }) }
      }
    }
  }

  tasks.sort_with((a, b) => orders[a.order].priority > orders[b.order].priority)
  tasks
}

// A lot that was left at the end of a shift blocks its machine, so it goes ahead of new work.
fn resume_runs(edit floor: Floor) {
  for machine in 0..floor.stations.size {
    labor = floor.stations[machine].needed_labor(floor.now) else continue
    operator = free_operator(floor, labor.skill) else continue
    floor.attend(machine, operator)
  }
}

// Starts as many of a task's lots as there are machines and operators for.
fn start_lots(edit floor: Floor, task: Task, queue: [Task]) {
  while floor.waiting(task) > 0 {
    has_started = match floor.step(task).work {
      :cut(cut) => try_cut(edit floor, task, cut)
      :bake(bake) => try_bake(edit floor, task, bake, queue)
    }

    if not has_started { return }
  }
}

fn try_cut(edit floor: Floor, task: Task, cut: Cut) -> Bool {
  machine = idle_cutter(floor, task, cut.tool) else return false
  operator = free_operator(floor, cut.skill) else return false
  pieces = min(floor.waiting(task), lot_size(floor, task))
  if not has_gathered(floor, task, lot_size(floor, task)) { return false }
  floor.start_cut(task, pieces, machine, operator)
  true
}

fn try_bake(edit floor: Floor, task: Task, bake: Bake, queue: [Task]) -> Bool {
  oven = floor.step(task).machines.first_where(oven => can_fill(floor, task, bake, oven))
    else return false
  operator = free_operator(floor, floor.plant.recipes[bake.recipe].skill) else return false
  floor.start_bake(task, queue, oven, operator)
  true
}

fn can_fill(floor: Floor, task: Task, bake: Bake, oven: Size) -> Bool {
  if not floor.stations[oven].is_idle(floor.now) { return false }
  has_gathered(floor, task, min(lot_size(floor, task), floor.capacity(oven) / bake.space_per_piece))
}

fn lot_size(floor: Floor, task: Task) -> Int {
  floor.step(task).lot_size else floor.orders[task.order].pieces
}

// A lot waits until it's full, unless it's the last.
fn has_gathered(floor: Floor, task: Task, full_lot: Int) -> Bool {
  floor.waiting(task) >= full_lot or not floor.lots[task.order].has_more_coming(task.step)
}

// Prefers a machine that needs no tool change.
fn idle_cutter(floor: Floor, task: Task, tool: Int) -> Size? {
  var first_idle: Size? = none
  for machine in floor.step(task).machines {
    station = floor.stations[machine]
    if not station.is_idle(floor.now) { continue }
    if station.tool == tool { return machine }
    if first_idle is none { first_idle = machine }
  }

  first_idle
}

fn free_operator(floor: Floor, skill: Int) -> Size? {
  floor.timesheets.find_where(timesheet => timesheet.is_free_for(skill, floor.now))
}
