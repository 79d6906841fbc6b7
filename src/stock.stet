// Where an order's pieces are at any time, going only by its deliveries and a schedule's runs. Only
// claims use these.

import ./machines { Portion, Run }
import ./orders { Order }

// No run begins or ends after this.
pub const forever = Int.max_value()

pub spec fn pieces_in(portions: [Portion], order: Int, step: Int) -> Int {
  portions.sum(each => if each.order == order and each.step == step { each.pieces } else { 0 })
}

// The pieces that are on a machine for a step at the shop's `now`.
pub spec fn running_at(order: Order, step: Int) -> Int {
  order.running.sum(lot => if lot.step == step { lot.pieces } else { 0 })
}

// The pieces that have been delivered to a step by `time`, as material or started lots. The running
// lots had reached theirs already.
pub spec fn delivered(order: Order, step: Int, time: Int) -> Int {
  unstarted =
    order.pieces - order.started.sum(lot => lot.pieces) - order.running.sum(lot => lot.pieces)
  material = if step == 0 and order.material_at <= time { unstarted } else { 0 }
  material
    + running_at(order, step)
    + order.started.sum(lot => if lot.steps_done == step and lot.ready_at <= time {
      lot.pieces
    } else {
      0
    })
}

// The pieces that have gone onto a machine for a step by `time`.
pub spec fn begun(runs: [List<Run>], order: Int, step: Int, time: Int) -> Int {
  opaque

  runs.sum(own => begun_on(own, order, step, time))
}

pub spec fn begun_on(runs: [Run], order: Int, step: Int, time: Int) -> Int {
  runs.sum(run => if run.start <= time { pieces_in(run.portions, order, step) } else { 0 })
}

// The pieces that have come off a machine, with a step done, by `time`.
pub spec fn ended(runs: [List<Run>], order: Int, step: Int, time: Int) -> Int {
  opaque

  runs.sum(own => ended_on(own, order, step, time))
}

pub spec fn ended_on(runs: [Run], order: Int, step: Int, time: Int) -> Int {
  runs.sum(run => if run.end is some(end) and end <= time {
    pieces_in(run.portions, order, step)
  } else {
    0
  })
}

// The pieces that have reached a step by `time`, including those that have left it again. The step
// after the last is where the finished ones gather.
pub spec fn arrived(runs: [List<Run>], orders: [Order], order: Int, step: Int, time: Int) -> Int {
  details = orders.get(order) else return 0
  delivered(details, step, time) + ended(runs, order, step - 1, time)
}

// No step has taken more pieces by `time` than have reached it.
pub spec fn has_parts(runs: [List<Run>], orders: [Order], time: Int) -> Bool {
  opaque

  every order in 0..orders.size {
    every step in 0..orders[order].steps.size {
      begun(runs, order, step, time) <= arrived(runs, orders, order, step, time)
    }
  }
}

// `time` is the first second, from `now` on, when all of an order's pieces are finished.
pub spec fn is_ready_at(
  runs: [List<Run>],
  orders: [Order],
  order: Int,
  now: Int,
  time: Int,
) -> Bool {
  details = orders.get(order) else return false
  now <= time
    and arrived(runs, orders, order, details.steps.size, time) == details.pieces
    and (time == now or arrived(runs, orders, order, details.steps.size, time - 1) < details.pieces)
}

// `time` is the first second, from `now` on, when an order's promised part is finished.
pub spec fn is_part_ready_at(
  runs: [List<Run>],
  orders: [Order],
  order: Int,
  now: Int,
  time: Int,
) -> Bool {
  details = orders.get(order) else return false
  part = details.part_promise else return false
  now <= time
    and arrived(runs, orders, order, details.steps.size, time) >= part.pieces
    and (time == now or arrived(runs, orders, order, details.steps.size, time - 1) < part.pieces)
}

// An order has no promised part, or too few of its pieces are ever finished.
pub spec fn is_part_never_ready(runs: [List<Run>], orders: [Order], order: Int) -> Bool {
  details = orders.get(order) else return false
  part = details.part_promise else return true
  arrived(runs, orders, order, details.steps.size, forever) < part.pieces
}

// The pieces that have to go through a step, which are all but those that are past it already.
pub spec fn needing(order: Order, step: Int) -> Int {
  order.pieces
    - order.started.sum(lot => if lot.steps_done > step { lot.pieces } else { 0 })
    - order.running.sum(lot => if lot.step > step { lot.pieces } else { 0 })
}

// No step is ever run on more pieces than need it.
pub spec fn makes_nothing_up(runs: [List<Run>], orders: [Order]) -> Bool {
  every order, details in orders {
    every step in 0..details.steps.size {
      begun(runs, order, step, forever) <= needing(details, step)
    }
  }
}

// By `time`, each of an order's first `steps` has been done to exactly the pieces that need it.
pub spec fn has_done(
  runs: [List<Run>],
  orders: [Order],
  order: Int,
  steps: Int,
  time: Int,
) -> Bool {
  details = orders.get(order) else return false
  every step in 0..steps { ended(runs, order, step, time) == needing(details, step) }
}

// `step` is the first of an order's steps that's never done to all the pieces that need it.
pub spec fn is_stuck_at(runs: [List<Run>], orders: [Order], order: Int, step: Int) -> Bool {
  details = orders.get(order) else return false
  step < details.steps.size
    and has_done(runs, orders, order, step, forever)
    and ended(runs, order, step, forever) < needing(details, step)
}
