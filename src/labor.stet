// How much of its operators' time a run has to get. Only claims use these.

import ./machines { Portion, Run }
import ./operators { Stint }
import ./orders { Order, Work }
import ./plant { Plant }
import ./rules { work_of }
import ./under_way { is_under_way, placed_on }

// A run needs `seconds` from operators with a skill, and then `unattended_seconds` from nobody.
pub spec data Need { skill: Int, seconds: Int, unattended_seconds: Int }

pub spec fn need_of(run: Run, machine: Int, plant: Plant, orders: [Order], now: Int) -> Need? {
  if is_under_way(run, machine, orders, now) {
    seconds_left = placed_on(machine, orders)[0].lot.seconds_left
    return need_left(try work_of(run.portions, orders), seconds_left, plant)
  }

  whole_need(run.portions, run.has_tool_change, plant, orders)
}

spec fn whole_need(
  portions: [Portion],
  has_tool_change: Bool,
  plant: Plant,
  orders: [Order],
) -> Need? {
  match try work_of(portions, orders) {
    :cut(cut) => {
      change = if has_tool_change { cut.tool_change_seconds } else { 0 }
      cutting = portions[0].pieces * cut.seconds_per_piece
      Need { skill: cut.skill, seconds: change + cutting, unattended_seconds: 0 }
    }
    :bake(bake) => {
      recipe = try plant.recipes.get(bake.recipe)
      Need {
        skill: recipe.skill,
        seconds: recipe.load_seconds,
        unattended_seconds: recipe.bake_seconds,
      }
    }
  }
}

// What a lot that's on its machine still needs. Its last seconds in an oven are baking.
pub spec fn need_left(work: Work, seconds_left: Int, plant: Plant) -> Need? {
  match work {
    :cut(cut) => Need { skill: cut.skill, seconds: seconds_left, unattended_seconds: 0 }
    :bake(bake) => {
      recipe = try plant.recipes.get(bake.recipe)
      loading = max(0, seconds_left - recipe.bake_seconds)
      Need { skill: recipe.skill, seconds: loading, unattended_seconds: seconds_left - loading }
    }
  }
}

// Adds up the stints at a machine that use a skill, and lie between two times.
pub spec fn worked(stints: [List<Stint>], machine: Int, skill: Int, from: Int, until: Int?) -> Int {
  opaque

  stints.sum(own => own.sum(stint => seconds_in(stint, machine, skill, from, until)))
}

pub spec fn seconds_in(stint: Stint, machine: Int, skill: Int, from: Int, until: Int?) -> Int {
  if stint.machine != machine or stint.skill != skill or stint.start < from { return 0 }
  if until is some(time) and stint.end > time { 0 } else { stint.end - stint.start }
}

// A run ends once it has had all that it needs, and no sooner or later.
pub spec fn gets_its_labor(
  run: Run,
  machine: Int,
  stints: [List<Stint>],
  plant: Plant,
  orders: [Order],
  now: Int,
) -> Bool {
  need = need_of(run, machine, plant, orders, now) else return false
  end = run.end else return worked(stints, machine, need.skill, run.start, none) < need.seconds
  left_at = end - need.unattended_seconds
  if need.seconds == 0 { return left_at == run.start }  // The oven was loaded before `now`.
  worked(stints, machine, need.skill, run.start, left_at) == need.seconds
    and worked(stints, machine, need.skill, run.start, left_at - 1) < need.seconds
}

// No two operators are at one machine at once, so their seconds can't be counted twice.
pub spec fn never_overlap(stints: [List<Stint>]) -> Bool {
  opaque

  every second in 0..stints.size {
    every first in 0..second {
      every a in stints[first] {
        every b in stints[second] {
          a.machine != b.machine or a.end <= b.start or b.end <= a.start
        }
      }
    }
  }
}
