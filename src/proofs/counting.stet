// Why an order's counters in `Lots` agree with its deliveries and with the runs on the machines.

import ../checks { has_valid_lots, max_time }
import ../lots { AwayLot, Lots }
import ../machines { Portion, Run, Station }
import ../orders { Lot, Order, RunningLot }
import ../stock { delivered, pieces_in, running_at }

pub spec fn runs_of(stations: [Station]) -> [List<Run>] { stations.map(station => station.runs) }

pub spec fn undelivered(lots: Lots) -> [AwayLot] {
  lots.away.filter(lot => lot.source is :delivery(_))
}

pub spec fn due_after(away: [AwayLot], step: Int, time: Int) -> Int {
  away.sum(lot => if lot.next_step == step and lot.source is :delivery(due) and due > time {
    lot.pieces
  } else {
    0
  })
}

pub spec fn total_on(runs: [Run], order: Int, step: Int) -> Int {
  runs.sum(run => pieces_in(run.portions, order, step))
}

// What a machine has put in front of a step, less what it has taken from there.
pub spec fn added_by(station: Station, order: Int, step: Int) -> Int {
  opaque

  total_on(station.runs, order, step - 1)
    - pieces_in(station.loaded(), order, step - 1)
    - total_on(station.runs, order, step)
}

pub spec fn added(stations: [Station], order: Int, step: Int) -> Int {
  opaque

  stations.sum(station => added_by(station, order, step))
}

// `lots` are those of the order at `index`. What's waiting for a step, or is yet to be delivered
// there, is all that it's ever given and all that the machines have added. What's away on a machine
// is what that machine has loaded.
pub spec fn are_counted(
  lots: Lots,
  index: Int,
  order: Order,
  stations: [Station],
  now: Int,
) -> Bool {
  opaque

  every step, pieces in lots.waiting {
    pieces + due_after(undelivered(lots), step, -1)
      == delivered(order, step, max_time) + added(stations, index, step)
  }
    and every step in 0..lots.waiting.size {
      every machine, station in stations {
        lots.coming(:machine(machine), step) == pieces_in(station.loaded(), index, step - 1)
      }
    }
    and are_due(undelivered(lots), order, now)
}

// No delivery has been received before its time.
pub spec fn are_due(away: [AwayLot], order: Order, now: Int) -> Bool {
  opaque

  every step in 0..=order.steps.size {
    every time: Int {
      if time >= now {
        due_after(away, step, time)
          == delivered(order, step, max_time) - delivered(order, step, time)
      }
    }
  }
}

pub spec fn away_lot(lot: Lot) -> AwayLot {
  AwayLot {
    next_step: Size.of(lot.steps_done) else 0,
    pieces: lot.pieces,
    source: :delivery(lot.ready_at),
  }
}

pub spec fn loaded_lot(lot: RunningLot) -> AwayLot {
  AwayLot {
    next_step: Size.of(lot.step + 1) else 0,
    pieces: lot.pieces,
    source: :machine(Size.of(lot.machine) else 0),
  }
}

pub spec fn running_on(order: Order, machine: Int, step: Int) -> Int {
  order.running.sum(lot => if lot.machine == machine and lot.step == step { lot.pieces } else { 0 })
}

// What an order has away on each machine is its running lots.
pub spec fn are_away_running(lots: Lots, order: Order) -> Bool {
  opaque

  every step in 0..=order.steps.size {
    every machine: Size {
      lots.coming(:machine(machine), step) == running_on(order, machine, step - 1)
    }
  }
}

// The machines have had nothing of an order but its running lots, and still have those.
pub spec fn have_only_running(stations: [Station], index: Int, order: Order) -> Bool {
  every machine, station in stations {
    every step: Int {
      pieces_in(station.loaded(), index, step) == running_on(order, machine, step)
        and total_on(station.runs, index, step) == running_on(order, machine, step)
    }
  }
}

pub spec fn are_on_machines(order: Order, machine_count: Int) -> Bool {
  every lot in order.running { 0 <= lot.machine < machine_count }
}

pub proof fn due_at_first(lots: Lots, order: Order) {
  spec away = lots.away

  require has_valid_lots(order), order.material_at <= max_time
  require are_on_machines(order, 1 << 56), order.steps.size < 1 << 56
  require away.last() is some(last)
    and away
      == order.started.map(lot => away_lot(lot))
        + order.running.map(lot => loaded_lot(lot))
        + [last]
    and last.next_step == 0
    and last.pieces
      == order.pieces - order.started.sum(lot => lot.pieces) - order.running.sum(lot => lot.pieces)
    and last.source == :delivery(order.material_at)

  claim are_due(away, order, -1)
  claim are_away_running(lots, order)

  started = order.started.map(lot => away_lot(lot))
  running = order.running.map(lot => loaded_lot(lot))
  last = away[away.size - 1]
  prove every step: Int, time: Int { due_after(running, step, time) == 0 }
  prove every step: Int, time: Int {
    due_after(away, step, time) == due_after(started + [last], step, time)
  }

  prove every step in 0..=order.steps.size {
    every time: Int {
      due_after(started + [last], step, time)
        == delivered(order, step, max_time) - delivered(order, step, time)
    }
  }

  prove every step in 0..=order.steps.size {
    every time: Int {
      due_after(away, step, time) == delivered(order, step, max_time) - delivered(order, step, time)
    }
  }
}

proof fn added_at_first(stations: [Station], index: Int, order: Order, step: Int) {
  require have_only_running(stations, index, order)
  claim added(stations, index, step)
      + order.running.sum(lot => if 0 <= lot.machine < stations.size and lot.step == step {
        lot.pieces
      } else {
        0
      })
    == 0

  if stations.last() is some(last) {
    added_at_first(stations[..stations.size - 1], index, order, step)
    prove added_by(last, index, step) == -running_on(order, stations.size - 1, step)
  }
}

pub proof fn at_first(lots: Lots, index: Int, order: Order, stations: [Station], now: Int) {
  require lots.waiting.size == order.steps.size + 1, now >= -1
  require every pieces in lots.waiting { pieces == 0 }
  require are_due(lots.away, order, -1), are_away_running(lots, order)
  require order.material_at >= 0 and every lot in order.started { lot.ready_at >= 0 }
  require have_only_running(stations, index, order),
    are_on_machines(order, stations.size),
    stations.size <= 1 << 56
  claim are_counted(lots, index, order, stations, now)

  prove every step in 0..lots.waiting.size {
    added(stations, index, step) == -running_at(order, step)
  } by {
    added_at_first(stations, index, order, step)
  }
}

pub proof fn later(lots: Lots, index: Int, order: Order, stations: [Station], was: Int, now: Int) {
  require are_counted(lots, index, order, stations, was), was <= now
  claim are_counted(lots, index, order, stations, now)
}

pub spec fn differ_only_at(were: [Station], stations: [Station], machine: Int) -> Bool {
  0 <= machine < were.size
    and stations.size == were.size
    and every i in 0..were.size { i == machine or stations[i] == were[i] }
}

proof fn added_after(were: [Station], stations: [Station], machine: Int, order: Int, step: Int) {
  require differ_only_at(were, stations, machine)
  claim added(stations, order, step)
    == added(were, order, step)
      - added_by(were[machine], order, step)
      + added_by(stations[machine], order, step)
}

pub proof fn after_delivery(
  was: Lots,
  lots: Lots,
  due: Int,
  index: Int,
  order: Order,
  stations: [Station],
  now: Int,
) {
  require are_counted(was, index, order, stations, now)
  require lots.has_regrouped(was, :delivery(due)), 0 <= due <= now
  claim are_counted(lots, index, order, stations, now)

  prove every step in 0..=order.steps.size {
    every time: Int {
      if time >= now {
        due_after(undelivered(lots), step, time) == due_after(undelivered(was), step, time)
      }
    }
  }
}

proof fn undelivered_without(away: [AwayLot], machine: Size) {
  claim away
      .filter(lot => lot.source != :machine(machine))
      .filter(lot => lot.source is :delivery(_))
    == away.filter(lot => lot.source is :delivery(_))
}

// A machine is emptied, and the order regroups what it had there, unless that's nothing.
pub proof fn after_unload(
  was: Lots,
  lots: Lots,
  index: Int,
  order: Order,
  were: [Station],
  stations: [Station],
  machine: Size,
  now: Int,
) {
  require are_counted(was, index, order, were, now), differ_only_at(were, stations, machine)
  require stations[machine].runs == were[machine].runs, stations[machine].loaded().is_empty()
  require if were[machine].loaded().any(portion => portion.order == index) {
    lots.has_regrouped(was, :machine(machine))
  } else {
    lots == was
  }

  claim are_counted(lots, index, order, stations, now)
  claim undelivered(lots) == undelivered(was)

  undelivered_without(was.away, machine)
  prove undelivered(lots) == undelivered(was)
  prove every step in 0..lots.waiting.size {
    added(stations, index, step)
      == added(were, index, step) + pieces_in(were[machine].loaded(), index, step - 1)
  } by {
    added_after(were, stations, machine, index, step)
  }

  if were[machine].loaded().any(portion => portion.order == index) {
    prove every step in 0..lots.waiting.size {
      every other in 0..stations.size {
        lots.coming(:machine(other), step)
          == if other == machine { 0 } else { was.coming(:machine(other), step) }
      }
    }
  } else {
    prove every step in 0..lots.waiting.size {
      pieces_in(were[machine].loaded(), index, step - 1) == 0
    }
  }
}

// Just the order's share of `portions` has gone from in front of its steps to a machine.
pub spec fn are_split_off(
  was: Lots,
  lots: Lots,
  index: Int,
  portions: [Portion],
  machine: Int,
) -> Bool {
  opaque

  undelivered(lots) == undelivered(was)
    and lots.waiting.size == was.waiting.size
    and every step, pieces in lots.waiting {
      pieces == was.waiting[step] - pieces_in(portions, index, step)
    }
    and every step in 0..lots.waiting.size {
      every other: Size {
        lots.coming(:machine(other), step)
          == was.coming(:machine(other), step)
            + if other == machine { pieces_in(portions, index, step - 1) } else { 0 }
      }
    }
}

pub spec fn are_all_split_off(
  were: [Lots],
  lots: [Lots],
  portions: [Portion],
  machine: Int,
) -> Bool {
  lots.size == were.size and every index in 0..lots.size {
    are_split_off(were[index], lots[index], index, portions, machine)
  }
}

pub proof fn before_splits(lots: [Lots], machine: Int) {
  claim are_all_split_off(lots, lots, [], machine)
}

// One portion has been split off.
pub spec fn is_split(before: [Lots], after: [Lots], portion: Portion, machine: Size) -> Bool {
  was = before.get(portion.order) else return false
  lots = after.get(portion.order) else return false
  after.size == before.size
    and every i in 0..before.size { i == portion.order or after[i] == before[i] }
    and lots.has_split_off(was, portion.step, portion.pieces, machine)
}

pub proof fn after_split(
  first: [Lots],
  before: [Lots],
  after: [Lots],
  portions: [Portion],
  portion: Portion,
  machine: Size,
) {
  require are_all_split_off(first, before, portions, machine),
    is_split(before, after, portion, machine)
  claim are_all_split_off(first, after, portions + [portion], machine)

  prove undelivered(after[portion.order]) == undelivered(before[portion.order])
  prove are_split_off(
    first[portion.order],
    after[portion.order],
    portion.order,
    portions + [portion],
    machine,
  )
}

pub proof fn after_start(
  was: Lots,
  lots: Lots,
  index: Int,
  order: Order,
  were: [Station],
  stations: [Station],
  machine: Size,
  run: Run,
  now: Int,
) {
  require are_counted(was, index, order, were, now), differ_only_at(were, stations, machine)
  require stations[machine].runs == were[machine].runs + [run]
  require were[machine].loaded().is_empty(), stations[machine].loaded() == run.portions
  require are_split_off(was, lots, index, run.portions, machine)
  claim are_counted(lots, index, order, stations, now)

  prove every step in 0..lots.waiting.size {
    added(stations, index, step) == added(were, index, step) - pieces_in(run.portions, index, step)
  } by {
    added_after(were, stations, machine, index, step)
  }
}

// Booking labor moves no pieces.
pub proof fn after_booking(
  lots: Lots,
  index: Int,
  order: Order,
  were: [Station],
  stations: [Station],
  machine: Int,
  start: Int,
  end: Int,
  now: Int,
) {
  require are_counted(lots, index, order, were, now), differ_only_at(were, stations, machine)
  require stations[machine].has_booked(were[machine], start, end)
  claim are_counted(lots, index, order, stations, now)

  prove every step in 0..lots.waiting.size {
    added(stations, index, step) == added(were, index, step)
  } by {
    added_after(were, stations, machine, index, step)
  }
}
