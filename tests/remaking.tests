// A `started` lot holds no machine or operator, so callers that give no `running` lots block those
// out by hand. This does that partway through a schedule, to show that it still works.

import /shopsim { Schedule }
import /src/floor { Finish }
import /src/machines { Run }
import /src/operators { Shift, Stint }
import /src/orders { Lot, Order }
import ./builders { finishes, shop_with }
import ./random_shops { Sample, sample }

// The shop as its caller would describe it at `now`, if the floor had kept to the schedule.
fn remade_at(shop: Sample, schedule: Schedule, now: Int) -> Sample {
  var remade = Sample { ..shop, now }
  for edit order in remade.orders {
    pieces = order.pieces - order.started.sum(lot => lot.pieces)
    order.started.push(Lot { pieces, steps_done: 0, ready_at: order.material_at })
  }

  var begun = List<(Size, Run)>()
  for machine, runs in schedule.runs {
    for run in runs.filter(each => each.start < now) { begun.push((machine, run)) }
  }

  for (machine, run) in begun.sorted_by(each => each.1.start) {
    end = run.end else panic("every run ends")
    remade.plant.machines[machine].free_at = end
    for portion in run.portions {
      edit order = remade.orders[portion.order]
      take_pieces(edit order, portion.step, portion.pieces, run.start)
      order.started.push(Lot {
        pieces: portion.pieces,
        steps_done: portion.step + 1,
        ready_at: end,
      })

      if order.steps[portion.step].work is :cut(cut) {
        remade.plant.machines[machine].tool = cut.tool
      }
    }

    for operator, stints in schedule.stints {
      for stint in stints.filter(
        each => each.machine == machine and run.start <= each.start < end
      ) {
        edit shifts = remade.plant.operators[operator].shifts
        shifts = shifts.flat_map(shift => without(shift, stint))
      }
    }
  }

  remade
}

pub fn take_pieces(edit order: Order, step: Size, pieces: Int, time: Int) {
  var left = pieces
  for edit lot in order.started {
    if lot.steps_done != step or lot.ready_at > time { continue }
    taken = min(left, lot.pieces)
    lot.pieces -= taken
    left -= taken
  }
}

fn without(shift: Shift, stint: Stint) -> List<Shift> {
  before = Shift { start: shift.start, end: min(shift.end, stint.start) }
  after = Shift { start: max(shift.start, stint.end), end: shift.end }
  [before, after].filter(part => part.start < part.end)
}

test "a shop that's made again with started lots keeps every order's date" (seed: u32, wait: u8) {
  // A run that outlasts the shifts would have no time to give as its lot's `ready_at`.
  shop = sample(seed).with_a_last_shift()
  schedule = shop_with(shop.plant, shop.orders, shop.now).schedule()
  now = shop.now + Int(wait)
  remade = remade_at(shop, schedule, now)
  expect finishes(remade.plant, remade.orders, now)
    == schedule.finishes.map(finish => if finish is :at(time) {
      Finish.at(max(time, now))
    } else {
      finish
    })
}
