// Works out how much of an order could be shipped by a date.
//
// The floor finds a part date from its counter of finished pieces, as the clock moves. That's no
// use here, since an offer asks once the simulation is over, and the counter keeps no history. So
// this adds up the runs, which costs a quote nothing. Both counts are proved to be `stock.arrived`.

import ./checks { has_valid_lots }
import ./floor { Floor, parts_are_there }
import ./machines { Run }
import ./orders { Order }
import ./proofs/counting { runs_of }
import ./proofs/history { have_pieces }
import ./proofs/planning
import ./stock { arrived, delivered, ended_on }

// Counts an order's pieces that are finished by `time`. Those that were done already are finished
// `now`, as a whole order would be.
pub fn pieces_by(floor: Floor, order: Size, now: Int, time: Int) -> Int {
  proved require floor.is_tracked() and order < floor.orders.size and now >= 0
  claim result
    == if time < now {
      0
    } else {
      arrived(runs_of(floor.stations), floor.orders, order, floor.orders[order].steps.size, time)
    }

  if time < now { return 0 }

  spec runs = runs_of(floor.stations)
  details = floor.orders[order]
  last = details.steps.size - 1
  proof parts_are_there(floor)
  proof planning.finish_at_most_all(runs, floor.orders, order, time)
  proof planning.none_negative(runs, order, last, time)
  already = pieces_delivered(details, time)

  var pieces = 0
  for index, station in floor.stations {
    invariant pieces == runs[..index].sum(own => ended_on(own, order, last, time))

    proof planning.part_of_ended(runs, index, order, last, time)
    pieces += pieces_off(station.runs, order, last, time)
  }

  already + pieces
}

fn pieces_delivered(order: Order, time: Int) -> Int {
  proved require has_valid_lots(order) and order.steps.size > 0
  claim result == delivered(order, order.steps.size, time) and result >= 0

  var pieces = 0
  for lot in order.started {
    if lot.steps_done == order.steps.size and lot.ready_at <= time { pieces += lot.pieces }
  }

  pieces
}

fn pieces_off(runs: [Run], order: Size, step: Int, time: Int) -> Int {
  proved require have_pieces(runs) and ended_on(runs, order, step, time) <= Int.max_value()
  claim result == ended_on(runs, order, step, time)

  var pieces = 0
  for run in runs {
    end = run.end else continue
    if end > time { continue }
    for portion in run.portions {
      if portion.order == order and portion.step == step { pieces += portion.pieces }
    }
  }

  pieces
}
