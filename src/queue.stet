// The work that's waiting, kept so that the next to start is found without looking at every order.

import ./floor { Floor, Task, is_real }
import ./orders { Order }
import ./plant { Plant }
import ./rules { skill_for }

data Entry { task: Task, priority: Int, is_bake: Bool }

// Work that needs the same machine and the same skill. If its first entry can't get them, no other
// can either.
data Lane { machine: Size, skill: Int }

// A task is added to its lanes whenever pieces reach it, which is the only way that it can come to
// have a lot. It's dropped from one when it's found at the front with no lot to offer.
pub type Queue { lanes: Map<Lane, Heap<Entry>> }

pub spec fn Queue.is_for(self, plant: Plant, orders: [Order]) -> Bool {
  every lane, entries in @lanes {
    lane.machine < plant.machines.size
      and every entry in entries.items() { belongs_in(lane, entry.task, plant, orders) }
  }
}

spec fn belongs_in(lane: Lane, task: Task, plant: Plant, orders: [Order]) -> Bool {
  if not is_real(task, orders) { return false }
  step = orders[task.order].steps[task.step]
  step.machines.has(lane.machine) and skill_for(step, plant) == lane.skill
}

// The task has a lot, an idle machine and a free operator.
pub spec fn is_ready(floor: Floor, task: Task) -> Bool {
  is_real(task, floor.orders)
    and floor.free_operator(floor.skill(task)) is not none
    and any machine in floor.step(task).machines {
      floor.stations[machine].is_idle(floor.now) and has_lot(floor, task, machine)
    }
}

pub fn Queue.new() -> Queue { Queue { lanes: Map() } }

pub fn Queue.add(edit self, floor: Floor, task: Task) {
  proved require is_real(task, floor.orders) and @is_for(floor.plant, floor.orders)
  claim @is_for(floor.plant, floor.orders)

  for machine in floor.step(task).machines {
    lane = Lane { machine, skill: floor.skill(task) }
    @lanes.get_or_insert(lane, Heap()).push(entry_for(floor.orders, task), goes_before)
  }
}

// Returns the first task in the queue that has a lot, a machine and an operator.
pub fn Queue.first_ready(edit self, floor: Floor) -> Task? {
  proved require @is_for(floor.plant, floor.orders)
  claim @is_for(floor.plant, floor.orders)
  claim if result is some(task) { is_ready(floor, task) }

  var first: Entry? = none
  for lane, edit entries in @lanes {
    if not floor.stations[lane.machine].is_idle(floor.now) { continue }
    while entries.peek() is some(entry) and not has_lot(floor, entry.task, lane.machine) {
      _ = entries.pop(goes_before)
    }

    entry = entries.peek() else continue
    if first is some(other) and not goes_before(entry, other) { continue }
    if floor.free_operator(lane.skill) is not none { first = entry }
  }

  first?.task
}

// Returns the tasks that have each recipe, in the order of the queue.
pub fn bakes_by_recipe(floor: Floor) -> List<List<Task>> {
  claim result.size == floor.plant.recipes.size
  claim every tasks in result {
    every task in tasks { is_real(task, floor.orders) }
  }

  var entries = List<Entry>()
  for index, order in floor.orders {
    for step in 0..order.steps.size {
      entries.push(entry_for(floor.orders, Task { order: index, step }))
    }
  }

  entries.sort_with(goes_before)

  var bakes = List.filled(floor.plant.recipes.size, List<Task>())
  for entry in entries {
    if floor.step(entry.task).work is :bake(bake) { bakes[bake.recipe].push(entry.task) }
  }

  bakes
}

fn entry_for(orders: [Order], task: Task) -> Entry {
  proved require is_real(task, orders)

  order = orders[task.order]
  Entry { task, priority: order.priority, is_bake: order.steps[task.step].work is :bake(_) }
}

// Within an order the bakes go first, since an oven soon lets its operator go. Then the earlier
// cuts do, so that two steps on one machine don't swap tools for every lot.
fn goes_before(a: Entry, b: Entry) -> Bool {
  if a.priority != b.priority { return a.priority > b.priority }
  (a.task.order, not a.is_bake, a.task.step) < (b.task.order, not b.is_bake, b.task.step)
}

// A lot waits until it's full, unless it's the last.
pub fn has_lot(floor: Floor, task: Task, machine: Size) -> Bool {
  proved require is_real(task, floor.orders) and floor.step(task).machines.has(machine)

  waiting = floor.waiting(task)
  if waiting == 0 { return false }
  waiting >= full_lot(floor, task, machine) or not floor.lots[task.order].has_more_coming(task.step)
}

pub fn full_lot(floor: Floor, task: Task, machine: Size) -> Int {
  proved require is_real(task, floor.orders) and floor.step(task).machines.has(machine)

  lot_size = floor.step(task).lot_size else floor.orders[task.order].pieces
  match floor.step(task).work {
    :cut(_) => lot_size
    :bake(bake) => min(lot_size, floor.capacity(machine) / bake.space_per_piece)
  }
}
