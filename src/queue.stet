// The work that's waiting, kept so that the next to start is found without looking at every order.

import ./floor { Floor, Task }
import ./orders { Order }

data Entry { task: Task, priority: Int, is_bake: Bool }

// Work that needs the same machine and the same skill. If its first entry can't get them, no other
// can either.
data Lane { machine: Size, skill: Int }

// A task is added to its lanes whenever pieces reach it, which is the only way that it can come to
// have a lot. It's dropped from one when it's found at the front with no lot to offer.
pub type Queue { lanes: Map<Lane, Heap<Entry>> }

pub fn Queue.new() -> Queue { Queue { lanes: Map() } }

pub fn Queue.add(edit self, floor: Floor, task: Task) {
  for machine in floor.step(task).machines {
    lane = Lane { machine, skill: floor.skill(task) }
    @lanes.get_or_insert(lane, Heap()).push(entry_for(floor.orders, task), goes_before)
  }
}

// Returns the first task in the queue that has a lot, a machine and an operator.
pub fn Queue.first_ready(edit self, floor: Floor) -> Task? {
  var first: Entry? = none
  for lane, edit entries in @lanes {
    if not floor.stations[lane.machine].is_idle(floor.now) { continue }
    while entries.peek() is some(entry) and not has_lot(floor, entry.task, lane.machine) {
      _ = entries.pop(goes_before)
    }

    entry = entries.peek() else continue
    if first is some(other) and not goes_before(entry, other) { continue }
    if floor.free_operator(lane.skill) is not none { first = entry }
  }

  first?.task
}

// Returns the tasks that have each recipe, in the order of the queue.
pub fn bakes_by_recipe(floor: Floor) -> List<List<Task>> {
  var bakes = List.filled(floor.plant.recipes.size, List<Task>())
  for index, order in floor.orders {
    for position, step in order.steps {
      if step.work is :bake(bake) {
        bakes[bake.recipe].push(Task { order: index, step: position })
      }
    }
  }

  for edit tasks in bakes {
    tasks.sort_with((a, b) => goes_before(entry_for(floor.orders, a), entry_for(floor.orders, b)))
  }

  bakes
}

fn entry_for(orders: [Order], task: Task) -> Entry {
  order = orders[task.order]
  Entry { task, priority: order.priority, is_bake: order.steps[task.step].work is :bake(_) }
}

// Within an order the bakes go first, since an oven soon lets its operator go. Then the earlier
// cuts do, so that two steps on one machine don't swap tools for every lot.
fn goes_before(a: Entry, b: Entry) -> Bool {
  if a.priority != b.priority { return a.priority > b.priority }
  (a.task.order, not a.is_bake, a.task.step) < (b.task.order, not b.is_bake, b.task.step)
}

// A lot waits until it's full, unless it's the last.
pub fn has_lot(floor: Floor, task: Task, machine: Size) -> Bool {
  waiting = floor.waiting(task)
  if waiting == 0 { return false }
  waiting >= full_lot(floor, task, machine) or not floor.lots[task.order].has_more_coming(task.step)
}

pub fn full_lot(floor: Floor, task: Task, machine: Size) -> Int {
  lot_size = floor.step(task).lot_size else floor.orders[task.order].pieces
  match floor.step(task).work {
    :cut(_) => lot_size
    :bake(bake) => min(lot_size, floor.capacity(machine) / bake.space_per_piece)
  }
}
