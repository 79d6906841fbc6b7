// Fills an oven with pieces that share a recipe, and starts it.

part of floor

// An oven load that's being put together.
data Load { oven: Size, recipe: Int, space_left: Int, portions: List<Portion> }

spec fn is_sound(load: Load, capacity: Int?, orders: [Order]) -> Bool {
  belongs_on(load.oven, load.portions, orders)
    and every portion in load.portions { recipe_of(portion, orders) == load.recipe }
    and load.space_left >= 0
    and capacity is some(total)
    and space_of(load.portions, orders) + load.space_left == total
}

// Starts an oven with as many of `lead`'s pieces as fit. Then any of `others` that have the same
// recipe fill the space that's left, in the order that they're listed.
pub fn Floor.start_bake(edit self, lead: Task, others: [Task], oven: Size, operator: Size) {
  proved require every task in others { is_real(task, @orders) }
  proved require is_real(lead, @orders) and @waiting(lead) > 0
  proved require @step(lead).machines.has(oven) and @stations[oven].is_idle(@now)
  proved require @step(lead).work is :bake(bake)
    and @timesheets[operator].is_free_for(@plant.recipes[bake.recipe].skill, @now)
  claim @idle_count() < (old self).idle_count()

  :bake(bake) = @step(lead).work else never
  var load = Load { oven, recipe: bake.recipe, space_left: @capacity(oven), portions: [] }
  proof counting.before_splits(@lots, oven)
  @add_to_load(edit load, lead, proof_only(old @lots))
  for task in others {
    invariant load.oven == oven and is_sound(load, @plant.machines[oven].oven_capacity, @orders)
    invariant are_all_split_off(old @lots, @lots, load.portions, oven)

    @add_to_load(edit load, task, proof_only(old @lots))
  }

  recipe = @plant.recipes[bake.recipe]
  labor = Labor {
    skill: recipe.skill,
    seconds: recipe.load_seconds,
    unattended_seconds: recipe.bake_seconds,
  }

  @stations[oven].begin(@now, load.portions, @stations[oven].tool, labor)
  spec loaded = @stations
  put_to_work(edit @timesheets[operator], edit @stations[oven], oven, @now)
  proof staffing.after_begin(old self, loaded, oven)
  proof staffing.after_stint(old self, loaded, @stations, @timesheets, oven, operator)
  proof named_stay(old self, self)
  proof if (old self).is_tracked() { tracked_after_start(old self, self, oven) }
}

pub fn Floor.capacity(self, oven: Size) -> Int {
  proved require oven < @plant.machines.size and @plant.machines[oven].oven_capacity is not none

  @plant.machines[oven].oven_capacity else never
}

// Adds as many of a task's waiting pieces as fit, if they belong in this load. `first` is what
// `lots` was before the load was begun.
fn Floor.add_to_load(edit self, edit load: Load, task: Task, first: ProofOnly<List<Lots>>) {
  proved require is_real(task, @orders) and load.oven < @plant.machines.size
  proved require is_sound(load, @plant.machines[load.oven].oven_capacity, @orders)
  proved require are_all_split_off(first, @lots, load.portions, load.oven)
  claim load.oven == old load.oven and are_all_split_off(first, @lots, load.portions, load.oven)
  claim is_sound(load, @plant.machines[load.oven].oven_capacity, @orders)

  :bake(bake) = @step(task).work else return
  if bake.recipe != load.recipe or not @step(task).machines.has(load.oven) { return }

  pieces = min(@waiting(task), load.space_left / bake.space_per_piece)
  if pieces == 0 { return }

  @lots[task.order].split_off(task.step, pieces, load.oven)
  portion = Portion { order: task.order, step: task.step, pieces }
  load.portions.push(portion)
  load.space_left -= pieces * bake.space_per_piece
  proof counting.after_split(first, old @lots, @lots, old load.portions, portion, load.oven)
}
