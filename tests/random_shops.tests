// Makes small, crowded shops from a seed, in which orders compete for everything.

import random { Rng }
import /src/machines { Machine }
import /src/operators { Operator, Shift }
import /src/orders { Bake, Cut, Lot, Order, PartPromise, Step }
import /src/plant { Plant, Recipe }

pub data Sample { now: Int, plant: Plant, orders: List<Order> }

// Nothing in a sample can happen as late as this.
pub const end_of_time = 700

const cutters = [0, 1, 2]
const ovens = [3, 4]

pub fn sample(seed: u32) -> Sample {
  var rng = random.new(seed)
  plant = Plant {
    machines: List.filled_by(5, index => machine(edit rng, ovens.has(index))),
    operators: List.filled_by(1 + rng.below(4), _ => operator(edit rng)),
    recipes: List.filled_by(2, _ => recipe(edit rng)),
  }

  order_count = 1 + rng.below(6)
  orders = List.filled_by(order_count, index => order(edit rng, 100 - index))
  Sample { now: rng.below(20), plant, orders }
}

// The same shop, with a part promise on most of its orders.
pub fn Sample.with_part_promises(self, seed: u32) -> Sample {
  var rng = random.new(seed +% 2), shop = copy self
  for edit each in shop.orders {
    if rng.below(4) == 0 { continue }
    each.part_promise = PartPromise { pieces: 1 + rng.below(each.pieces), date: rng.below(500) }
  }

  shop
}

// The same shop, in which every order gets a date, since someone who can do everything comes in
// once its own shifts are over.
pub fn Sample.with_a_last_shift(self) -> Sample {
  var shop = copy self
  last_shift = Shift { start: end_of_time, end: 100 * end_of_time }
  shop.plant.operators.push(Operator { skills: [0, 1], shifts: [last_shift] })
  shop
}

// The same shop, with every time moved on by `seconds`.
pub fn Sample.later_by(self, seconds: Int) -> Sample {
  var shop = copy self
  shop.now += seconds
  for edit each in shop.plant.machines { each.free_at += seconds }
  for edit each in shop.plant.operators {
    for edit shift in each.shifts {
      shift = Shift { start: shift.start + seconds, end: shift.end + seconds }
    }
  }

  for edit each in shop.orders {
    each.material_at += seconds
    each.promised = each.promised.map(date => date + seconds)
    if edit each.part_promise is some(part) { part.date += seconds }
    for edit lot in each.started { lot.ready_at += seconds }
  }

  shop
}

// The same shop, with machines that no step lists and unskilled operators ahead of its own.
pub fn Sample.behind_bystanders(self, count: Size) -> Sample {
  var shop = copy self
  unskilled = Operator { skills: [], shifts: [Shift { start: 0, end: end_of_time }] }
  shop.plant.operators = List.filled(count, unskilled) + @plant.operators
  shop.plant.machines = List.filled(count, Machine {}) + @plant.machines
  for edit each in shop.orders {
    for edit its in each.steps {
      for edit index in its.machines { index += count }
    }

    for edit lot in each.running {
      lot.machine += count
      lot.tended_by = lot.tended_by.map(index => index + count)
    }
  }

  shop
}

fn sometimes(edit rng: Rng) -> Bool { rng.below(3) == 0 }

fn maybe_late(edit rng: Rng) -> Int {
  if sometimes(edit rng) { rng.below(80) } else { 0 }
}

// At least one of the choices, in any order.
fn some_of(edit rng: Rng, choices: [Int]) -> List<Int> {
  var chosen = copy choices
  rng.shuffle(edit chosen)
  chosen.truncate(1 + rng.below(choices.size))
  chosen
}

fn machine(edit rng: Rng, is_oven: Bool) -> Machine {
  Machine {
    oven_capacity: if is_oven { 3 + rng.below(15) } else { none },
    tool: if sometimes(edit rng) { none } else { rng.below(3) },
    free_at: maybe_late(edit rng),
  }
}

// The shifts are unsorted, and may overlap or be empty.
fn operator(edit rng: Rng) -> Operator {
  shifts = List.filled_by(rng.below(16), _ => {
    start = rng.below(600)
    Shift { start, end: start + rng.below(70) }
  })

  Operator { skills: some_of(edit rng, [0, 1]), shifts }
}

fn recipe(edit rng: Rng) -> Recipe {
  Recipe { skill: rng.below(2), load_seconds: 1 + rng.below(3), bake_seconds: rng.below(25) }
}

fn order(edit rng: Rng, id: Int) -> Order {
  pieces = 1 + rng.below(12)
  steps = List.filled_by(1 + rng.below(4), _ => step(edit rng))
  started = List.filled_by(rng.below(3), _ => Lot {
    pieces: rng.below(pieces / 2 + 1),
    steps_done: rng.below(steps.size + 1),
    ready_at: maybe_late(edit rng),
  })

  Order {
    id,
    pieces,
    steps,
    priority: rng.below(3) - 1,
    promised: if sometimes(edit rng) { none } else { rng.below(500) },
    material_at: maybe_late(edit rng),
    started,
  }
}

fn step(edit rng: Rng) -> Step {
  lot_size: Int? = if sometimes(edit rng) { none } else { 1 + rng.below(6) }
  if sometimes(edit rng) {
    bake = Bake { recipe: rng.below(2), space_per_piece: 1 + rng.below(3) }
    return Step { machines: some_of(edit rng, ovens), work: :bake(bake), lot_size }
  }

  cut = Cut {
    skill: rng.below(2),
    tool: rng.below(3),
    tool_change_seconds: rng.below(8),
    seconds_per_piece: 1 + rng.below(3),
  }

  Step { machines: some_of(edit rng, cutters), work: :cut(cut), lot_size }
}
