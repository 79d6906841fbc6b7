// Why the counters tell what a caller would work out from the runs, and why the past stays as it
// was.

import ../checks { max_time }
import ../lots { Lots }
import ../machines { Run, Station }
import ../orders { Order }
import ../stock { arrived, begun, begun_on, delivered, ended, ended_on, forever }
import ./counting { added, added_by, are_counted, due_after, runs_of, undelivered }

pub spec fn have_pieces(runs: [Run]) -> Bool {
  every run in runs {
    every portion in run.portions { portion.pieces > 0 }
  }
}

proof fn added_on(station: Station, order: Int, step: Int, now: Int, time: Int) {
  spec shown =
    ended_on(station.runs, order, step - 1, time) - begun_on(station.runs, order, step, time)

  require station.is_up_to(now), now <= time, have_pieces(station.runs)

  claim added_by(station, order, step) <= shown
  claim station.is_due(time) or added_by(station, order, step) == shown
}

proof fn added_on_all(stations: [Station], order: Int, step: Int, now: Int, time: Int) {
  spec shown =
    ended(runs_of(stations), order, step - 1, time) - begun(runs_of(stations), order, step, time)

  require now <= time,
    every station in stations { station.is_up_to(now) and have_pieces(station.runs) }

  claim added(stations, order, step) <= shown
  claim if every station in stations { not station.is_due(time) } {
    added(stations, order, step) == shown
  }

  if stations.last() is some(last) {
    earlier = stations[..stations.size - 1]
    added_on_all(earlier, order, step, now, time)
    added_on(last, order, step, now, time)
  }
}

// The runs show at least the pieces that are waiting, and no more until something else comes.
pub proof fn waiting_is_shown(
  lots: Lots,
  orders: [Order],
  index: Int,
  stations: [Station],
  step: Int,
  now: Int,
  time: Int,
) {
  spec shown = arrived(runs_of(stations), orders, index, step, time)
    - begun(runs_of(stations), index, step, time)

  require 0 <= index < orders.size,
    0 <= step < lots.waiting.size,
    lots.waiting.size == orders[index].steps.size + 1
  require 0 <= now <= time <= forever, are_counted(lots, index, orders[index], stations, now)
  require every station in stations { station.is_up_to(now) and have_pieces(station.runs) }

  claim lots.waiting[step] <= shown
  claim if every station in stations { not station.is_due(time) }
      and every lot in undelivered(lots) { lot.source is :delivery(due) and due > time } {
    lots.waiting[step] == shown
  }

  added_on_all(stations, index, step, now, time)
  prove due_after(undelivered(lots), step, time)
    == delivered(orders[index], step, max_time) - delivered(orders[index], step, time)
}

pub proof fn none_before(runs: [List<Run>], order: Int, step: Int, time: Int) {
  require every own in runs {
    every run in own {
      run.start > time and not (run.end is some(end) and end <= time)
    }
  }

  claim begun(runs, order, step, time) == 0 and ended(runs, order, step, time) == 0
}

// Two schedules agree on what began before `now`, and on what had ended by then.
pub spec fn have_one_past(before: [List<Run>], after: [List<Run>], now: Int) -> Bool {
  opaque

  every order: Int {
    every step: Int {
      every time: Int {
        (time >= now or begun(after, order, step, time) == begun(before, order, step, time))
          and (time > now or ended(after, order, step, time) == ended(before, order, step, time))
      }
    }
  }
}

// A machine has begun a run now, or its latest run has been given more labor.
pub spec fn goes_on(was: [Run], runs: [Run], now: Int) -> Bool {
  last = runs.last() else return false
  earlier = runs[..runs.size - 1]
  not (last.end is some(end) and end <= now)
    and ((was == earlier and last.start == now) or was == earlier + [Run { ..last, end: none }])
}

pub proof fn past_is_kept(were: [Station], stations: [Station], machine: Int, now: Int) {
  require counting.differ_only_at(were, stations, machine),
    goes_on(were[machine].runs, stations[machine].runs, now)
  claim have_one_past(runs_of(were), runs_of(stations), now)

  before = runs_of(were)
  after = runs_of(stations)
  prove after == before.with_item_at(machine, stations[machine].runs)
  prove every order: Int {
    every step: Int {
      every time: Int {
        (time >= now or begun(after, order, step, time) == begun(before, order, step, time))
          and (time > now or ended(after, order, step, time) == ended(before, order, step, time))
      }
    }
  } by {
    same_counts(before, machine, stations[machine].runs, order, step, now, time)
  }
}

proof fn same_counts(
  before: [List<Run>],
  machine: Int,
  runs: [Run],
  order: Int,
  step: Int,
  now: Int,
  time: Int,
) {
  require 0 <= machine < before.size, goes_on(before[machine], runs, now)

  spec after = before.with_item_at(machine, runs)
  claim time >= now or begun(after, order, step, time) == begun(before, order, step, time)
  claim time > now or ended(after, order, step, time) == ended(before, order, step, time)
}
