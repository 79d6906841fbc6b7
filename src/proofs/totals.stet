// Why each step handles exactly the pieces that need it, given that none takes pieces that aren't
// there. Only the schedule comes into this.

import ../checks { has_valid_lots, max_time }
import ../dates { Finish }
import ../machines { Run }
import ../orders { Order }
import ../stock {
  arrived, begun, delivered, ended, forever, has_done, has_parts, is_ready_at, makes_nothing_up,
  needing, pieces_in,
}
import ./history { have_pieces }

// Every run has some pieces, and takes some time.
pub spec fn are_real(runs: [List<Run>]) -> Bool {
  every own in runs {
    have_pieces(own) and every run in own {
      if run.end is some(end) { run.start < end }
    }
  }
}

pub proof fn ended_were_begun(runs: [List<Run>], order: Int, step: Int, time: Int) {
  require are_real(runs)
  claim ended(runs, order, step, time) <= begun(runs, order, step, time)
  claim step >= 0 or ended(runs, order, step, time) == 0

  prove every own in runs {
    every run in own { pieces_in(run.portions, order, step) >= 0 }
  }
}

// A step is needed by the pieces that needed the one before, and by those that are delivered to it.
pub proof fn needing_grows(order: Order, step: Int, time: Int) {
  require has_valid_lots(order), order.material_at <= max_time, step >= 0

  spec added = needing(order, step) - if step == 0 { 0 } else { needing(order, step - 1) }
  claim delivered(order, step, time) <= added
  claim time < max_time or delivered(order, step, time) == added
}

pub proof fn none_made_up(runs: [List<Run>], orders: [Order], order: Int, step: Int, time: Int) {
  require are_real(runs), has_parts(runs, orders, time), 0 <= order < orders.size
  require has_valid_lots(orders[order]), orders[order].material_at <= max_time
  require 0 <= step < orders[order].steps.size
  decreases step
  claim begun(runs, order, step, time) <= needing(orders[order], step)

  ended_were_begun(runs, order, step - 1, time)
  if step > 0 { none_made_up(runs, orders, order, step - 1, time) }
}

pub proof fn none_skipped(runs: [List<Run>], orders: [Order], order: Int, step: Int, time: Int) {
  require are_real(runs), has_parts(runs, orders, time), 0 <= order < orders.size
  require has_valid_lots(orders[order]), orders[order].material_at <= max_time

  spec last = orders[order].steps.size

  require 0 <= step < last, arrived(runs, orders, order, last, time) == orders[order].pieces
  decreases last - step

  claim ended(runs, order, step, time) == needing(orders[order], step)

  needing_grows(orders[order], step + 1, time)
  if step + 1 < last {
    none_skipped(runs, orders, order, step + 1, time)
    ended_were_begun(runs, order, step + 1, time)
  }

  none_made_up(runs, orders, order, step, time)
  ended_were_begun(runs, order, step, time)
}

pub proof fn counts_are_exact(runs: [List<Run>], orders: [Order], finishes: [Finish], now: Int) {
  require are_real(runs), finishes.size == orders.size, now >= 0
  require every order in orders { has_valid_lots(order) and order.material_at <= max_time }
  require every time in 0..=forever { has_parts(runs, orders, time) }
  require every order, finish in finishes {
    if finish is :at(time) { is_ready_at(runs, orders, order, now, time) }
  }

  claim makes_nothing_up(runs, orders)
  claim every order, finish in finishes {
    if finish is :at(time) {
      has_done(runs, orders, order, orders[order].steps.size, time)
    }
  }

  prove every order in 0..orders.size {
    every step in 0..orders[order].steps.size {
      begun(runs, order, step, forever) <= needing(orders[order], step)
    }
  } by {
    none_made_up(runs, orders, order, step, forever)
  }

  prove every order, finish in finishes {
    if finish is :at(time) {
      has_done(runs, orders, order, orders[order].steps.size, time)
    }
  } by {
    if finish is :at(time) {
      prove every step in 0..orders[order].steps.size {
        ended(runs, order, step, time) == needing(orders[order], step)
      } by {
        none_skipped(runs, orders, order, step, time)
      }
    }
  }
}
