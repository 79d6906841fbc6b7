// Puts running lots in the random shops. Which ones could be there is decided by a plain rule
// that's written from NOTES.md, and the library has to refuse just the others.

import random { Rng }
import /src/operators { Shift }
import /src/orders { RunningLot, Work }
import ./asking { refusal }
import ./builders { shop_with }
import ./random_shops { Sample, sample }

// Gives a test a shop with no running lots, and then the same one with some.
pub fn either_sample(seed: u32) -> Sample { each(sample(seed), running_sample(seed)) }

pub fn running_sample(seed: u32) -> Sample {
  var rng = random.new(~seed)
  var shop = sample(seed)
  for edit operator in shop.plant.operators {
    start = rng.below(shop.now + 2)
    operator.shifts.push(Shift { start, end: start + rng.below(50) })
  }

  for _ in 0..rng.below(60) {
    tried = with_any_lot(edit rng, shop, rng.below(shop.orders.size))
    if is_possible(tried) { shop = tried }
  }

  shop
}

// Each running lot, with its step's work.
fn lots_in(shop: Sample) -> List<(RunningLot, Work)> {
  shop.orders.flat_map(order => order.running.map(lot => (lot, order.steps[lot.step].work)))
}

// Adds a lot to an order. It often copies another on its machine, or few would share an oven.
fn with_any_lot(edit rng: Rng, shop: Sample, index: Size) -> Sample {
  steps = shop.orders[index].steps
  step = rng.below(steps.size)
  machine = steps[step].machines[rng.below(steps[step].machines.size)]
  operator: Int? = if rng.below(2) == 0 { none } else { rng.below(shop.plant.operators.size) }
  var lot = RunningLot {
    pieces: 1 + rng.below(4),
    step,
    machine,
    seconds_left: 1 + rng.below(30),
    tended_by: operator,
  }

  if steps[step].work is :bake(bake) and rng.below(2) == 0 {
    lot.seconds_left = shop.plant.recipes[bake.recipe].bake_seconds + 1 + rng.below(3)
  }

  for (other, _) in lots_in(shop) {
    if other.machine != machine { continue }
    if rng.below(4) > 0 { lot.seconds_left = other.seconds_left }
    if rng.below(4) > 0 { lot.tended_by = other.tended_by }
  }

  var changed = copy shop
  changed.orders[index].running.push(lot)
  changed.orders[index].pieces += lot.pieces
  changed
}

fn is_possible(shop: Sample) -> Bool {
  lots = lots_in(shop)
  lots.all(((lot, work)) => {
    machine = shop.plant.machines[lot.machine]
    if machine.free_at > shop.now { return false }

    together = lots.filter(each => each.0.machine == lot.machine)
    skill = match work {
      :cut(cut) => {
        if together.size > 1 { return false }
        cut.skill
      }
      :bake(bake) => {
        recipe = shop.plant.recipes[bake.recipe]
        var space = 0
        for (other, other_work) in together {
          :bake(its) = other_work else return false
          if its.recipe != bake.recipe { return false }
          if (other.seconds_left, other.tended_by) != (lot.seconds_left, lot.tended_by) {
            return false
          }

          space += other.pieces * its.space_per_piece
        }

        if space > (machine.oven_capacity else 0) { return false }
        if lot.seconds_left > recipe.load_seconds + recipe.bake_seconds { return false }
        if lot.tended_by is not none and lot.seconds_left <= recipe.bake_seconds { return false }
        recipe.skill
      }
    }

    named = lot.tended_by else return true
    operator = shop.plant.operators[named]
    operator.skills.has(skill)
      and operator.shifts.any(shift => shift.start <= shop.now < shift.end)
      and lots.all(each => each.0.tended_by != named or each.0.machine == lot.machine)
  })
}

test "a running lot is refused just when it couldn't be there, and is named" (seed: u32) {
  var rng = random.new(seed)
  before = running_sample(seed)
  last = before.orders.size - 1
  shop = shop_with(before.plant, before.orders[..last], before.now)
  for _ in 0..10 {
    tried = with_any_lot(edit rng, before, last)
    problem = refusal(shop, tried.orders[last])
    if is_possible(tried) {
      expect problem is none
    } else {
      expect problem is some(:bad_running_lot(bad)) and bad.lot == before.orders[last].running.size
    }
  }
}

test "the random shops have lots on cutters, shared ovens, and named operators at both" {
  shops = List.filled_by(100, seed => lots_in(running_sample(u32(seed))))
  lots = shops.flat_map(each => each)
  expect lots.count(((lot, work)) => work is :cut(_) and lot.tended_by is none) > 30
  expect lots.count(((lot, work)) => work is :cut(_) and lot.tended_by is not none) > 15
  expect lots.count(((lot, work)) => work is :bake(_) and lot.tended_by is not none) > 10
  expect shops.count(each => Set.of(each.map(((lot, _)) => lot.machine)).size < each.size) > 20
}
