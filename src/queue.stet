// The work that's waiting, kept so that the next to start is found without looking at every order.

part proofs/queuing

import bitset { BitSet }
import ./floor { Floor }
import ./lane { Lane }
import ./orders { Order, Task, is_real }
import ./plant { Plant }
import ./rules { skill_for }

data Entry { task: Task, priority: Int, is_bake: Bool }

// Machines that are listed by the same tasks and hold the same amount, and so can share a lane.
// `ranks` has the task at each of that lane's places.
data Bank { machines: List<Size>, ranks: List<Size> }

// Where a task stands in one bank's lane.
data Spot { bank: Size, place: Size }

// A task's places are opened whenever pieces reach it, which is the only way that it can come to
// have a lot. One is closed when it's found at the front with no lot to offer.
pub type Queue {
  // Every task, in the order of the queue. Its position here is its rank.
  tasks: List<Task>,
  ranks: Map<Task, Size>,
  // For each rank, the operators who are qualified, and everywhere that the task stands.
  crews: List<BitSet>,
  spots: List<List<Spot>>,
  banks: List<Bank>,
  // For each bank. Nothing else changes as the shop runs.
  lanes: List<Lane>,
}
  claim @crews.size == @tasks.size and @spots.size == @tasks.size and @lanes.size == @banks.size
  claim every _, rank in @ranks { rank < @tasks.size }
  claim are_spots_in(@banks, @spots)
  claim every index, lane in @lanes { serves(lane, @banks[index].ranks, @crews) }

pub spec fn are_the_tasks(tasks: [Task], orders: [Order]) -> Bool {
  every task: Task { tasks.has(task) == is_real(task, orders) }
}

// The task has a lot, an idle machine and a free operator.
pub spec fn is_ready(floor: Floor, task: Task) -> Bool {
  is_real(task, floor.orders)
    and floor.free_operator(floor.skill(task)) is not none
    and any machine in floor.step(task).machines {
      floor.stations[machine].is_idle(floor.now) and has_lot(floor, task, machine)
    }
}

// `tasks` is in the order of the queue.
pub fn Queue.new(floor: Floor, take tasks: List<Task>) -> Queue {
  proved require are_the_tasks(tasks, floor.orders)
  claim result.is_for(floor.plant, floor.orders)

  var ranks = Map<Task, Size>()
  for rank, task in tasks { ranks[task] = rank }

  banks = banks_for(floor, tasks)
  crews = tasks.map(task => crew_for(floor, task))
  spots = spots_in(banks, tasks.size)
  lanes = banks.map(bank => Lane.new(bank.ranks.size))
  Queue { tasks, ranks, crews, spots, banks, lanes }
}

fn banks_for(floor: Floor, tasks: [Task]) -> List<Bank> {
  proved require every task in tasks { is_real(task, floor.orders) }
  claim every bank in result { is_sound(bank, tasks, floor.plant, floor.orders) }

  var alike = Map<(Int?, List<Size>), Bank>()
  for machine, ranks in ranks_by_machine(floor, tasks) {
    invariant every _, bank in alike { is_sound(bank, tasks, floor.plant, floor.orders) }
    invariant every key, bank in alike { key.1 == bank.ranks }

    key = (floor.plant.machines[machine].oven_capacity, ranks)
    alike.get_or_insert(key, Bank { machines: [], ranks }).machines.push(machine)
  }

  alike.values()
}

// Returns the ranks of the tasks that list each machine.
fn ranks_by_machine(floor: Floor, tasks: [Task]) -> List<List<Size>> {
  proved require every task in tasks { is_real(task, floor.orders) }
  claim result.size == floor.stations.size
  claim every machine, ranks in result { all_list(machine, ranks, tasks, floor.orders) }

  var listed_by = List.filled(floor.stations.size, List<Size>())
  for rank, task in tasks {
    for machine in floor.step(task).machines { listed_by[machine].push(rank) }
  }

  listed_by
}

fn spots_in(banks: [Bank], task_count: Size) -> List<List<Spot>> {
  proved require every bank in banks {
    every rank in bank.ranks { rank < task_count }
  }

  claim result.size == task_count and are_spots_in(banks, result)

  var spots = List.filled(task_count, List<Spot>())
  for index, bank in banks {
    for place, rank in bank.ranks { spots[rank].push(Spot { bank: index, place }) }
  }

  spots
}

fn crew_for(floor: Floor, task: Task) -> BitSet {
  proved require is_real(task, floor.orders)
  claim is_crew_for(result, task, floor.plant, floor.orders)

  skill = floor.skill(task)
  var crew = BitSet.new()
  for operator, timesheet in floor.timesheets {
    if timesheet.has_skill(skill) { crew.add(operator) }
  }

  crew
}

fn free_operators(floor: Floor) -> BitSet {
  claim are_free(result, floor)

  var free = BitSet.new()
  for operator, timesheet in floor.timesheets {
    if timesheet.is_free(floor.now) { free.add(operator) }
  }

  free
}

pub fn Queue.add(edit self, task: Task) {
  proved require @has(task)

  rank = @ranks.get(task) else never
  for spot in @spots[rank] { @lanes[spot.bank].open(spot.place, @crews[rank]) }
}

// Returns the first task in the queue that has a lot, a machine and an operator.
pub fn Queue.first_ready(edit self, floor: Floor) -> Task? {
  proved require @is_for(floor.plant, floor.orders)
  claim @is_for(floor.plant, floor.orders)
  claim if result is some(task) { is_ready(floor, task) }

  free = free_operators(floor)
  var first: Size? = none
  for index, edit lane in @lanes {
    rank = first_ready_in(edit lane, @banks[index], @tasks, @crews, floor, free) else continue
    if first is some(other) and other < rank { continue }
    first = rank
  }

  @tasks[try first]
}

// Returns the rank of the first task that one of `free` could start at a bank's machines.
fn first_ready_in(
  edit lane: Lane,
  bank: Bank,
  tasks: [Task],
  crews: [BitSet],
  floor: Floor,
  free: BitSet,
) -> Size? {
  proved require serves(lane, bank.ranks, crews) and are_free(free, floor)
  proved require is_sound(bank, tasks, floor.plant, floor.orders)
  proved require are_crews_for(crews, tasks, floor.plant, floor.orders)
  claim serves(lane, bank.ranks, crews)
  claim if result is some(rank) { rank < tasks.size and is_ready(floor, tasks[rank]) }

  machine = try bank.machines.first_where(each => floor.stations[each].is_idle(floor.now))
  while lane.first_for(free) is some(place) {
    invariant serves(lane, bank.ranks, crews)
    decreases lane.open_count()

    proof place_is_served(lane, bank.ranks, crews, place, free)
    rank = bank.ranks[place]
    proof can_start(floor, tasks[rank], machine, crews[rank], free)
    if has_lot(floor, tasks[rank], machine) { return rank }

    spec was = lane
    lane.close(place)
    proof still_serves(was, lane, bank.ranks, crews)
  }

  none
}

// Returns the tasks that have each recipe, in the order that they're given.
pub fn bakes_by_recipe(floor: Floor, tasks: [Task]) -> List<List<Task>> {
  proved require are_the_tasks(tasks, floor.orders)
  claim result.size == floor.plant.recipes.size
  claim every own in result {
    every task in own { is_real(task, floor.orders) }
  }

  var bakes = List.filled(floor.plant.recipes.size, List<Task>())
  for task in tasks {
    if floor.step(task).work is :bake(bake) { bakes[bake.recipe].push(task) }
  }

  bakes
}

// Returns every step of every order, in the order of the queue.
pub fn in_order(orders: [Order]) -> List<Task> {
  claim are_the_tasks(result, orders)

  var tasks = List<Task>()
  for index, order in orders {
    invariant every task: Task {
      tasks.has(task) == (is_real(task, orders) and task.order < index)
    }

    for step in 0..order.steps.size {
      invariant every task: Task {
        tasks.has(task) == (is_real(task, orders) and (task.order, task.step) < (index, step))
      }

      tasks.push(Task { order: index, step })
    }
  }

  var entries = tasks.map(task => entry_for(orders, task))
  entries.sort_with(goes_before)
  entries.map(entry => entry.task)
}

fn entry_for(orders: [Order], task: Task) -> Entry {
  proved require is_real(task, orders)

  order = orders[task.order]
  Entry { task, priority: order.priority, is_bake: order.steps[task.step].work is :bake(_) }
}

// Within an order the bakes go first, since an oven soon lets its operator go. Then the earlier
// cuts do, so that two steps on one machine don't swap tools for every lot.
fn goes_before(a: Entry, b: Entry) -> Bool {
  if a.priority != b.priority { return a.priority > b.priority }
  (a.task.order, not a.is_bake, a.task.step) < (b.task.order, not b.is_bake, b.task.step)
}

// A lot waits until it's full, unless it's the last.
pub fn has_lot(floor: Floor, task: Task, machine: Size) -> Bool {
  proved require is_real(task, floor.orders) and floor.step(task).machines.has(machine)

  waiting = floor.waiting(task)
  if waiting == 0 { return false }
  waiting >= full_lot(floor, task, machine) or not floor.has_more_coming(task)
}

pub fn full_lot(floor: Floor, task: Task, machine: Size) -> Int {
  proved require is_real(task, floor.orders) and floor.step(task).machines.has(machine)

  lot_size = floor.step(task).lot_size else floor.orders[task.order].pieces
  match floor.step(task).work {
    :cut(_) => lot_size
    :bake(bake) => min(lot_size, floor.capacity(machine) / bake.space_per_piece)
  }
}
