// Why a plan can be simulated without checking its order again, what its release means for its
// date, and why counting its finished pieces can't overflow.

import ../checks { has_valid_lots, max_time }
import ../machines { Run }
import ../orders { Order }
import ../plant { Plant }
import ../ranking { needs_material }
import ../stock { arrived, ended, ended_on, has_parts }
import ../under_way { can_be_running }
import ./totals { are_real }

// An order's priority, promise and material time have no bearing on its running lots.
pub proof fn still_fits(plant: Plant, orders: [Order], now: Int, order: Order, planned: Order) {
  require can_be_running(orders + [order], plant, now)
  require planned.steps == order.steps, planned.running == order.running
  claim can_be_running(orders + [planned], plant, now)
}

pub proof fn waits_for_material(runs: [List<Run>], orders: [Order], order: Int, time: Int) {
  require are_real(runs), has_parts(runs, orders, time), 0 <= order < orders.size
  require has_valid_lots(orders[order]), orders[order].material_at <= max_time

  spec last = orders[order].steps.size

  require last > 0, arrived(runs, orders, order, last, time) == orders[order].pieces

  claim if needs_material(orders[order]) { orders[order].material_at <= time }

  totals.none_skipped(runs, orders, order, 0, time)
  totals.ended_were_begun(runs, order, 0, time)
  totals.ended_were_begun(runs, order, -1, time)
}

pub proof fn finish_at_most_all(runs: [List<Run>], orders: [Order], order: Int, time: Int) {
  require are_real(runs), has_parts(runs, orders, time), 0 <= order < orders.size
  require has_valid_lots(orders[order]), orders[order].material_at <= max_time

  spec last = orders[order].steps.size

  require last > 0

  claim arrived(runs, orders, order, last, time) <= orders[order].pieces

  totals.none_made_up(runs, orders, order, last - 1, time)
  totals.ended_were_begun(runs, order, last - 1, time)
}

pub proof fn none_negative(runs: [List<Run>], order: Int, step: Int, time: Int) {
  require are_real(runs)
  claim every own in runs { ended_on(own, order, step, time) >= 0 }
  claim ended(runs, order, step, time) == runs.sum(own => ended_on(own, order, step, time))
}

pub proof fn part_of_ended(runs: [List<Run>], index: Int, order: Int, step: Int, time: Int) {
  require are_real(runs), 0 <= index < runs.size
  claim runs[..index].sum(own => ended_on(own, order, step, time))
      + ended_on(runs[index], order, step, time)
    <= ended(runs, order, step, time)

  none_negative(runs, order, step, time)
}
