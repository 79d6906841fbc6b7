// Why the step that an order is said to be stuck at is the first one that it doesn't complete.

part of floor

// Every order is finished, or nothing more will be delivered or come off a machine.
pub spec fn Floor.is_over(self) -> Bool {
  @is_tracked() and (@is_finished() or @is_quiet_until(forever))
}

proof fn left_on(station: Station, order: Int, step: Int, now: Int) {
  require station.is_up_to(now), now <= forever, not station.is_due(forever)
  claim stock.begun_on(station.runs, order, step, forever)
    == stock.ended_on(station.runs, order, step, forever) + pieces_in(station.loaded(), order, step)
}

// In the end, the pieces that reached a step and didn't get through it are waiting or loaded.
proof fn left_at(floor: Floor, order: Int, step: Int) {
  spec runs = runs_of(floor.stations)
  spec lots = floor.lots[order]

  require floor.is_counted(), floor.is_quiet_until(forever)
  require 0 <= order < floor.orders.size, 0 <= step < floor.orders[order].steps.size
  require not lots.has_more_coming(step) or step == 0

  claim ended(runs, order, step, forever) <= arrived(runs, floor.orders, order, step, forever)
  claim lots.has_more_coming(step + 1)
    == (ended(runs, order, step, forever) < arrived(runs, floor.orders, order, step, forever))

  waiting_is_shown(floor, order, step, forever)
  prove every station in floor.stations {
    stock.begun_on(station.runs, order, step, forever)
      == stock.ended_on(station.runs, order, step, forever)
        + pieces_in(station.loaded(), order, step)
  } by {
    left_on(station, order, step, floor.now)
  }

  loaded = floor.stations.sum(station => pieces_in(station.loaded(), order, step))
  prove begun(runs, order, step, forever) == ended(runs, order, step, forever) + loaded
  away_is_loaded(floor, order, step)
  away_is_loaded(floor, order, -1)
  prove every station in floor.stations { pieces_in(station.loaded(), order, -1) == 0 }
}

proof fn away_is_loaded(floor: Floor, order: Int, step: Int) {
  spec lots = floor.lots[order]
  spec loaded = floor.stations.sum(station => pieces_in(station.loaded(), order, step))

  require floor.is_counted(), floor.is_quiet_until(forever)
  require 0 <= order < floor.orders.size, -1 <= step < floor.orders[order].steps.size

  claim loaded >= 0
    and (loaded > 0) == any lot in lots.away { lot.pieces > 0 and lot.next_step == step + 1 }

  prove undelivered(lots).is_empty()
  prove every machine, station in floor.stations {
    lots.coming(:machine(machine), step + 1) == pieces_in(station.loaded(), order, step)
  }

  prove every station in floor.stations { pieces_in(station.loaded(), order, step) >= 0 }
  if lots.away.first_where(lot => lot.pieces > 0 and lot.next_step == step + 1) is some(lot) {
    if lot.source is :machine(machine) {
      prove pieces_in(floor.stations[machine].loaded(), order, step) > 0
    }
  }
}

proof fn is_stuck_at_first_with_pieces(floor: Floor, order: Int, step: Int) {
  spec runs = runs_of(floor.stations)
  spec lots = floor.lots[order]

  require floor.is_counted(), floor.is_quiet_until(forever)
  require 0 <= order < floor.orders.size, 0 <= step < floor.orders[order].steps.size
  require not lots.has_more_coming(step) or step == 0
  decreases step

  claim has_done(runs, floor.orders, order, step, forever)
  claim ended(runs, order, step, forever) <= needing(floor.orders[order], step)
  claim lots.has_more_coming(step + 1)
    == (ended(runs, order, step, forever) < needing(floor.orders[order], step))

  left_at(floor, order, step)
  totals.needing_grows(floor.orders[order], step, forever)
  if step > 0 {
    is_stuck_at_first_with_pieces(floor, order, step - 1)
  } else {
    totals.ended_were_begun(runs, order, -1, forever)
  }
}

// A part that has no date when the simulation is over would never get one.
proof fn undated_parts_are_never_ready(floor: Floor) {
  require floor.is_over()
  claim every order, date in floor.part_finished_at {
    if date is none {
      is_part_never_ready(runs_of(floor.stations), floor.orders, order)
    }
  }

  if floor.is_finished() { return }
  prove every order, date in floor.part_finished_at {
    if date is none {
      is_part_never_ready(runs_of(floor.stations), floor.orders, order)
    }
  } by {
    finished_are_shown(floor, order, forever)
  }
}
