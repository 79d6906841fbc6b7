// Checks the rules in NOTES.md against the schedules of random shops, using only what a caller is
// given. It knows nothing about which work should go first.

import /shopsim { Schedule }
import /src/machines { Portion, Run }
import /src/orders { Order }
import ./builders { shop_with }
import ./random_shops { Sample, end_of_time, sample }
import ./running_shops { either_sample, running_sample }

fn schedule_of(shop: Sample) -> Schedule { shop_with(shop.plant, shop.orders, shop.now).schedule() }

fn pieces_in(run: Run, order: Size, step: Int) -> Int {
  run.portions.filter(each => each.order == order and each.step == step).sum(each => each.pieces)
}

// How many of an order's pieces have reached a step by `time`, including those that then left it.
fn arrived(shop: Sample, runs: [Run], index: Size, step: Size, time: Int) -> Int {
  order = shop.orders[index]
  unstarted =
    order.pieces - order.started.sum(lot => lot.pieces) - order.running.sum(lot => lot.pieces)
  material = if step == 0 and order.material_at <= time { unstarted } else { 0 }
  lots = order.started.filter(lot => lot.steps_done == step and lot.ready_at <= time)
  ended = runs.filter(run => run.end is some(end) and end <= time)
  running = order.running.filter(lot => lot.step == step).sum(lot => lot.pieces)
  material
    + lots.sum(lot => lot.pieces)
    + running
    + ended.sum(run => pieces_in(run, index, step - 1))
}

test "a step uses only pieces that have reached it, and an order ends with all of them" (
  seed: u32,
) {
  shop = either_sample(seed)
  schedule = schedule_of(shop)
  runs = schedule.runs.flat_map(each => each)
  for run in runs {
    expect run.start >= shop.now
    begun = runs.filter(other => other.start <= run.start)
    for portion in run.portions {
      taken = begun.sum(other => pieces_in(other, portion.order, portion.step))
      expect taken <= arrived(shop, runs, portion.order, portion.step, run.start)
    }
  }

  for index, order in shop.orders {
    finished = arrived(shop, runs, index, order.steps.size, end_of_time)
    match schedule.finishes[index] {
      :at(time) => {
        expect finished == order.pieces
        expect arrived(shop, runs, index, order.steps.size, time) == order.pieces
        expect time == shop.now or arrived(shop, runs, index, order.steps.size, time - 1) < finished
      }
      :stuck_at(_) => expect finished < order.pieces
    }
  }
}

test "no machine or operator does two things at once, or works when it can't" (seed: u32) {
  shop = either_sample(seed)
  schedule = schedule_of(shop)
  for index, runs in schedule.runs {
    var free_at = shop.plant.machines[index].free_at
    for run in runs {
      expect run.start >= free_at
      free_at = run.end else end_of_time
    }
  }

  for index, stints in schedule.stints {
    operator = shop.plant.operators[index]
    for i, stint in stints {
      expect i == 0 or stints[i - 1].end <= stint.start
      expect operator.skills.has(stint.skill)
      expect stint.start < stint.end
      for time in stint.start..stint.end {
        expect operator.shifts.any(shift => shift.start <= time < shift.end)
      }
    }
  }
}

test "each run is on the right machine, and gets all the labor that it needs" (seed: u32) {
  shop = either_sample(seed)
  schedule = schedule_of(shop)
  all_stints = schedule.stints.flat_map(each => each).sorted_by(stint => stint.start)
  for machine, runs in schedule.runs {
    var tool = shop.plant.machines[machine].tool
    running =
      shop.orders.flat_map(order => order.running).first_where(lot => lot.machine == machine)
    for index, run in runs {
      seconds_left = if index == 0 { running?.seconds_left } else { none }
      steps = run.portions.map(portion => shop.orders[portion.order].steps[portion.step])
      expect steps.all(step => step.machines.has(machine))

      (skill, labor, unattended) = match steps[0].work {
        :cut(cut) => {
          if seconds_left is not none { tool = cut.tool }
          expect steps.size == 1 and run.has_tool_change == (tool != cut.tool)
          tool = cut.tool
          change = if run.has_tool_change { cut.tool_change_seconds } else { 0 }
          (
            cut.skill,
            seconds_left else (change + run.portions[0].pieces * cut.seconds_per_piece),
            0,
          )
        }
        :bake(bake) => {
          var space = 0
          for i, step in steps {
            expect step.work is :bake(other) and other.recipe == bake.recipe
            if step.work is :bake(other) { space += run.portions[i].pieces * other.space_per_piece }
          }

          expect shop.plant.machines[machine].oven_capacity is some(capacity) and space <= capacity
          recipe = shop.plant.recipes[bake.recipe]
          seconds = seconds_left else (recipe.load_seconds + recipe.bake_seconds)
          loading = max(0, seconds - recipe.bake_seconds)
          (recipe.skill, loading, seconds - loading)
        }
      }

      stints = all_stints.filter(stint => {
        stint.machine == machine and run.start <= stint.start < (run.end else end_of_time)
      })

      if labor == 0 {
        expect stints.is_empty() and run.end == run.start + unattended
        continue
      }

      expect seconds_left is not none or stints[0].start == run.start
      expect stints.all(stint => stint.skill == skill)
      for i in 1..stints.size { expect stints[i - 1].end <= stints[i].start }

      worked = stints.sum(stint => stint.end - stint.start)
      if run.end is some(end) {
        expect worked == labor and end == stints[stints.size - 1].end + unattended
      } else {
        expect worked < labor
      }
    }
  }
}

test "the running lots are their machine's first run, and a named operator stays at it" (
  seed: u32,
) {
  shop = running_sample(seed)
  schedule = schedule_of(shop)
  var portions = List.filled(shop.plant.machines.size, List<Portion>())
  for index, order in shop.orders {
    for lot in order.running {
      portions[lot.machine].push(Portion { order: index, step: lot.step, pieces: lot.pieces })
    }
  }

  for lot in shop.orders.flat_map(order => order.running) {
    run = schedule.runs[lot.machine][0]
    expect run.start == shop.now and run.portions == portions[lot.machine]

    named = lot.tended_by else continue
    stint = schedule.stints[named][0]
    expect stint.machine == lot.machine and stint.start == shop.now
    if shop.plant.operators[named].shifts.any(shift => shift.start <= stint.end < shift.end) {
      expect run.end == shop.now + lot.seconds_left
    }
  }
}

test "a quote changes nothing, and is what then happens if the order is accepted" (seed: u32) {
  Sample { now, plant, orders } = either_sample(seed)
  open_orders = orders[..orders.size - 1]
  proposed = orders[orders.size - 1]

  var shop = shop_with(plant, open_orders, now)
  before = shop.schedule()
  quote = shop.quote(proposed)
  expect shop.schedule() == before

  promised: Int? = if quote.finish is :at(time) { time } else { none }
  shop.add_order(Order { ..proposed, promised })
  after = shop.schedule().finishes
  expect after.last() == quote.finish

  var delayed = List<Int>(), slipping = List<Int>(), undated = List<Int>()
  for i, order in open_orders {
    :at(was) = before.finishes[i] else {
      undated.push(order.id)
      continue
    }

    becomes = if after[i] is :at(time) { time } else { end_of_time }
    if becomes > was { delayed.push(order.id) }
    if order.promised is some(date) and was <= date < becomes { slipping.push(order.id) }
  }

  expect quote.delays.map(delay => delay.id) == delayed and quote.undated == undated
  expect quote.delays.filter(delay => delay.promise == :slips).map(delay => delay.id) == slipping
}

test "the random shops have finished and stuck orders, shared loads and tool changes" {
  schedules = List.filled_by(100, seed => schedule_of(sample(u32(seed))))
  finishes = schedules.flat_map(schedule => schedule.finishes)
  runs = schedules.flat_map(schedule => schedule.runs.flat_map(each => each))
  expect finishes.count(finish => finish is :at(_)) > 150
  expect finishes.count(finish => finish is :stuck_at(_)) > 30
  expect runs.count(run => run.portions.size > 1) > 30
  expect runs.count(run => run.has_tool_change) > 200
}
