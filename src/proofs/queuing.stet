// Why a task that the queue picks really has a lot, a machine and an operator.

part of queue

spec fn are_spots_in(banks: [Bank], spots: [List<Spot>]) -> Bool {
  every rank, own in spots {
    every spot in own {
      spot.bank < banks.size
        and spot.place < banks[spot.bank].ranks.size
        and banks[spot.bank].ranks[spot.place] == rank
    }
  }
}

// The lane has a place for each task, which only ever waits for that task's crew.
spec fn serves(lane: Lane, ranks: [Size], crews: [BitSet]) -> Bool {
  opaque

  ranks.size <= lane.size and every place: Int, operator: Int {
    if lane.waits_for(place, operator) {
      place < ranks.size and ranks[place] < crews.size and crews[ranks[place]].has(operator)
    }
  }
}

pub spec fn Queue.is_for(self, plant: Plant, orders: [Order]) -> Bool {
  every task: Task {
    if is_real(task, orders) { @ranks.has(task) }
  }
    and are_crews_for(@crews, @tasks, plant, orders)
    and every bank in @banks { is_sound(bank, @tasks, plant, orders) }
}

pub spec fn Queue.has(self, task: Task) -> Bool { @ranks.has(task) }

spec fn are_crews_for(crews: [BitSet], tasks: [Task], plant: Plant, orders: [Order]) -> Bool {
  crews.size == tasks.size
    and every rank, task in tasks { is_crew_for(crews[rank], task, plant, orders) }
}

spec fn is_crew_for(crew: BitSet, task: Task, plant: Plant, orders: [Order]) -> Bool {
  is_real(task, orders) and every operator: Int {
    if crew.has(operator) {
      0 <= operator < plant.operators.size
        and skill_for(orders[task.order].steps[task.step], plant) is some(skill)
        and plant.operators[operator].skills.has(skill)
    }
  }
}

spec fn is_sound(bank: Bank, tasks: [Task], plant: Plant, orders: [Order]) -> Bool {
  every rank in bank.ranks { rank < tasks.size } and every machine in bank.machines {
    machine < plant.machines.size and all_list(machine, bank.ranks, tasks, orders)
  }
}

// The tasks that have these ranks all list the machine.
spec fn all_list(machine: Int, ranks: [Size], tasks: [Task], orders: [Order]) -> Bool {
  every rank in ranks {
    rank < tasks.size
      and is_real(tasks[rank], orders)
      and orders[tasks[rank].order].steps[tasks[rank].step].machines.has(machine)
  }
}

spec fn are_free(operators: BitSet, floor: Floor) -> Bool {
  every operator: Int {
    if operators.has(operator) {
      0 <= operator < floor.timesheets.size and floor.timesheets[operator].is_free(floor.now)
    }
  }
}

proof fn place_is_served(lane: Lane, ranks: [Size], crews: [BitSet], place: Size, free: BitSet) {
  require serves(lane, ranks, crews)
  require any operator: Int { free.has(operator) and lane.waits_for(place, operator) }
  claim place < ranks.size
    and ranks[place] < crews.size
    and any operator: Int { free.has(operator) and crews[ranks[place]].has(operator) }
}

proof fn still_serves(was: Lane, lane: Lane, ranks: [Size], crews: [BitSet]) {
  require serves(was, ranks, crews), lane.size == was.size
  require every place: Int, operator: Int {
    if lane.waits_for(place, operator) { was.waits_for(place, operator) }
  }

  claim serves(lane, ranks, crews)
}

proof fn can_start(floor: Floor, task: Task, machine: Size, crew: BitSet, free: BitSet) {
  require is_crew_for(crew, task, floor.plant, floor.orders), are_free(free, floor)
  require any operator: Int { free.has(operator) and crew.has(operator) }
  require floor.step(task).machines.has(machine), machine < floor.stations.size
  require floor.stations[machine].is_idle(floor.now)
  claim if has_lot(floor, task, machine) { is_ready(floor, task) }
}
