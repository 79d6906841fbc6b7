// What may be on a machine at one time, and who may start it. Only claims use these.

import ./machines { Machine, Portion, Run }
import ./operators { Stint }
import ./orders { Order, Step, Work }
import ./plant { Plant }

// Each portion is some pieces of a real step, which lists this machine.
pub spec fn belongs_on(machine: Int, portions: [Portion], orders: [Order]) -> Bool {
  every portion in portions {
    portion.pieces > 0
      and portion.order < orders.size
      and portion.step < orders[portion.order].steps.size
      and orders[portion.order].steps[portion.step].machines.has(machine)
  }
}

// What's being done to some pieces that share a machine.
pub spec fn work_of(portions: [Portion], orders: [Order]) -> Work? {
  portion = try portions.first()
  (try (try orders.get(portion.order)).steps.get(portion.step)).work
}

// A cutter has one lot on it, and changes its tool just when that lot needs another. An oven has at
// least one, and changes nothing. If a running lot holds the machine, its tool is mounted already.
pub spec fn is_set_up(
  machine: Machine,
  opens_with_a_lot: Bool,
  runs: [Run],
  index: Int,
  orders: [Order],
) -> Bool {
  run = runs.get(index) else return false
  work = work_of(run.portions, orders) else return false
  match work {
    :cut(cut) => machine.oven_capacity is none
      and run.portions.size == 1
      and run.has_tool_change
        == (not (opens_with_a_lot and index == 0)
          and tool_before(machine, runs, index, orders) != cut.tool)
    :bake(_) => machine.oven_capacity is not none and not run.has_tool_change
  }
}

// The tool that the run before this one left on the machine.
pub spec fn tool_before(machine: Machine, runs: [Run], index: Int, orders: [Order]) -> Int? {
  previous = runs.get(index - 1) else return machine.tool
  if work_of(previous.portions, orders) is some(:cut(cut)) { cut.tool } else { machine.tool }
}

pub spec fn has_one_recipe(portions: [Portion], orders: [Order]) -> Bool {
  every a in portions {
    every b in portions { recipe_of(a, orders) == recipe_of(b, orders) }
  }
}

pub spec fn fits_in(machine: Machine, portions: [Portion], orders: [Order]) -> Bool {
  if machine.oven_capacity is some(capacity) { space_of(portions, orders) <= capacity }
}

// The stint begins with the run, at its machine, and uses the skill that all of its pieces need.
pub spec fn starts(stint: Stint, run: Run, machine: Int, plant: Plant, orders: [Order]) -> Bool {
  stint.machine == machine
    and stint.start == run.start
    and every portion in run.portions { skill_of(portion, plant, orders) == stint.skill }
}

spec fn skill_of(portion: Portion, plant: Plant, orders: [Order]) -> Int? {
  skill_for(try (try orders.get(portion.order)).steps.get(portion.step), plant)
}

pub spec fn skill_for(step: Step, plant: Plant) -> Int? {
  match step.work {
    :cut(cut) => cut.skill
    :bake(bake) => (try plant.recipes.get(bake.recipe)).skill
  }
}

pub spec fn recipe_of(portion: Portion, orders: [Order]) -> Int? {
  step = try (try orders.get(portion.order)).steps.get(portion.step)
  if step.work is :bake(bake) { bake.recipe } else { none }
}

pub spec fn space_of(portions: [Portion], orders: [Order]) -> Int {
  portions.sum(portion => portion.pieces * space_per_piece(portion, orders))
}

spec fn space_per_piece(portion: Portion, orders: [Order]) -> Int {
  order = orders.get(portion.order) else return 0
  step = order.steps.get(portion.step) else return 0
  if step.work is :bake(bake) { bake.space_per_piece } else { 0 }
}
