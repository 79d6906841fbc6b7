// Why every run gets its labor: what has been booked and what's still owed add up to what it needs.

import ../floor { Floor }
import ../labor { gets_its_labor, need_of, never_overlap, seconds_in, worked }
import ../machines { Labor, Run, Station }
import ../operators { Stint, Timesheet }
import ../orders { Order }
import ../plant { Plant }

pub spec fn stints_of(timesheets: [Timesheet]) -> [List<Stint>] {
  timesheets.map(timesheet => timesheet.stints)
}

pub spec fn are_staffed(
  stations: [Station],
  stints: [List<Stint>],
  plant: Plant,
  orders: [Order],
  opened_at: Int,
) -> Bool {
  never_overlap(stints) and every i, station in stations {
    is_staffed(
      i,
      station.runs,
      station.owed(),
      station.busy_until,
      stints,
      plant,
      orders,
      opened_at,
    )
  }
}

// No stint at the machine is still to come after `busy_until`, so a new one can't overlap them.
spec fn is_staffed(
  machine: Int,
  runs: [Run],
  owed: Labor?,
  busy_until: Int,
  stints: [List<Stint>],
  plant: Plant,
  orders: [Order],
  opened_at: Int,
) -> Bool {
  opaque

  are_over_by(stints, machine, busy_until)
    and every run in runs {
      gets_its_labor(run, machine, stints, plant, orders, opened_at)
    }
    and if owed is some(labor) {
      runs.last() is some(run) and is_owed(labor, run, machine, stints, plant, orders, opened_at)
    }
}

spec fn are_over_by(stints: [List<Stint>], machine: Int, time: Int) -> Bool {
  every own in stints {
    every stint in own {
      if stint.machine == machine { stint.start < stint.end <= time }
    }
  }
}

spec fn is_owed(
  labor: Labor,
  run: Run,
  machine: Int,
  stints: [List<Stint>],
  plant: Plant,
  orders: [Order],
  opened_at: Int,
) -> Bool {
  need_of(run, machine, plant, orders, opened_at) is some(need)
    and need.skill == labor.skill
    and need.unattended_seconds == labor.unattended_seconds
    and need.seconds == worked(stints, machine, need.skill, run.start, none) + labor.seconds
}

// Nobody has worked on the station's run, if it has one, so it's owed all that it needs.
pub spec fn is_untouched(
  station: Station,
  machine: Int,
  plant: Plant,
  orders: [Order],
  opened_at: Int,
) -> Bool {
  station.runs.size <= 1 and every run in station.runs {
    need_of(run, machine, plant, orders, opened_at) is some(need)
      and if station.owed() is some(labor) {
        need.skill == labor.skill
          and need.seconds == labor.seconds
          and need.unattended_seconds == labor.unattended_seconds
      } else {
        need.seconds == 0 and run.end == run.start + need.unattended_seconds
      }
  }
}

pub proof fn at_first(
  stations: [Station],
  stints: [List<Stint>],
  plant: Plant,
  orders: [Order],
  opened_at: Int,
) {
  require every own in stints { own.is_empty() }
  require every i, station in stations { is_untouched(station, i, plant, orders, opened_at) }
  claim are_staffed(stations, stints, plant, orders, opened_at)
}

// A run that has just begun is owed all that it needs.
pub proof fn after_begin(floor: Floor, after: [Station], machine: Int) {
  spec before = floor.stations
  spec stints = stints_of(floor.timesheets)
  spec plant = floor.plant
  spec orders = floor.orders
  spec opened_at = floor.opened_at

  require 0 <= machine < before.size, after.size == before.size
  require every i in 0..before.size { i == machine or after[i] == before[i] }
  require after[machine].runs.last() is some(run)
    and after[machine].runs == before[machine].runs + [run]
    and run.start >= before[machine].busy_until
    and after[machine].owed() is some(labor)
    and need_of(run, machine, plant, orders, opened_at) is some(need)
    and need.skill == labor.skill
    and need.seconds == labor.seconds
    and need.unattended_seconds == labor.unattended_seconds

  claim are_staffed(after, stints, plant, orders, opened_at)

  if after[machine].runs.last() is some(run) and after[machine].owed() is some(labor) {
    worked_after_the_last(stints, machine, labor.skill, run.start)
  }
}

proof fn worked_after_the_last(stints: [List<Stint>], machine: Int, skill: Int, time: Int) {
  require are_over_by(stints, machine, time)
  claim worked(stints, machine, skill, time, none) == 0
}

proof fn worked_so_far(stints: [List<Stint>], machine: Int, skill: Int, from: Int, until: Int) {
  require are_over_by(stints, machine, until)
  claim worked(stints, machine, skill, from, until) == worked(stints, machine, skill, from, none)
  claim worked(stints, machine, skill, from, none) >= 0
}

spec fn adds_stint(
  before: [List<Stint>],
  after: [List<Stint>],
  operator: Int,
  stint: Stint,
) -> Bool {
  0 <= operator < before.size
    and after.size == before.size
    and after[operator] == before[operator] + [stint]
    and every i in 0..before.size { i == operator or after[i] == before[i] }
}

proof fn worked_with(
  before: [List<Stint>],
  after: [List<Stint>],
  operator: Int,
  stint: Stint,
  machine: Int,
  skill: Int,
  from: Int,
  until: Int?,
) {
  require adds_stint(before, after, operator, stint)
  claim worked(after, machine, skill, from, until)
    == worked(before, machine, skill, from, until) + seconds_in(stint, machine, skill, from, until)
}

// A stint makes no difference to another machine's run, or to one that has ended.
proof fn labor_is_kept(
  before: [List<Stint>],
  after: [List<Stint>],
  operator: Int,
  stint: Stint,
  run: Run,
  machine: Int,
  plant: Plant,
  orders: [Order],
  opened_at: Int,
) {
  require adds_stint(before, after, operator, stint),
    gets_its_labor(run, machine, before, plant, orders, opened_at)
  require every recipe in plant.recipes { recipe.bake_seconds >= 0 }
  require stint.machine != machine or (run.end is some(end) and end < stint.end)
  claim gets_its_labor(run, machine, after, plant, orders, opened_at)

  if need_of(run, machine, plant, orders, opened_at) is some(need) {
    if run.end is some(end) {
      left_at = end - need.unattended_seconds
      worked_with(before, after, operator, stint, machine, need.skill, run.start, left_at)
      worked_with(before, after, operator, stint, machine, need.skill, run.start, left_at - 1)
    }
  }
}

proof fn staffed_elsewhere(
  station: Station,
  machine: Int,
  before: [List<Stint>],
  after: [List<Stint>],
  operator: Int,
  stint: Stint,
  plant: Plant,
  orders: [Order],
  opened_at: Int,
) {
  require adds_stint(before, after, operator, stint), stint.machine != machine
  require every recipe in plant.recipes { recipe.bake_seconds >= 0 }
  require is_staffed(
    machine,
    station.runs,
    station.owed(),
    station.busy_until,
    before,
    plant,
    orders,
    opened_at,
  )
  claim is_staffed(
    machine,
    station.runs,
    station.owed(),
    station.busy_until,
    after,
    plant,
    orders,
    opened_at,
  )

  prove every run in station.runs {
    gets_its_labor(run, machine, after, plant, orders, opened_at)
  } by {
    labor_is_kept(before, after, operator, stint, run, machine, plant, orders, opened_at)
  }
}

proof fn staffed_here(
  was: Station,
  station: Station,
  before: [List<Stint>],
  after: [List<Stint>],
  operator: Int,
  stint: Stint,
  plant: Plant,
  orders: [Order],
  opened_at: Int,
) {
  spec machine = stint.machine

  require adds_stint(before, after, operator, stint)
  require station.has_booked(was, stint.start, stint.end) and was.owed()?.skill == stint.skill
  require every recipe in plant.recipes { recipe.bake_seconds >= 0 }
  require is_staffed(
    machine,
    was.runs,
    was.owed(),
    was.busy_until,
    before,
    plant,
    orders,
    opened_at,
  )

  claim is_staffed(
    machine,
    station.runs,
    station.owed(),
    station.busy_until,
    after,
    plant,
    orders,
    opened_at,
  )

  last = was.runs.size - 1
  prove every i in 0..last {
    gets_its_labor(station.runs[i], machine, after, plant, orders, opened_at)
  } by {
    labor_is_kept(before, after, operator, stint, was.runs[i], machine, plant, orders, opened_at)
  }

  start = was.runs[last].start
  worked_so_far(before, machine, stint.skill, start, stint.end)
  worked_so_far(before, machine, stint.skill, start, stint.end - 1)
  worked_with(before, after, operator, stint, machine, stint.skill, start, none)
  worked_with(before, after, operator, stint, machine, stint.skill, start, stint.end)
  worked_with(before, after, operator, stint, machine, stint.skill, start, stint.end - 1)
}

// What a stint adds to the time that's been worked, it takes off what's owed.
pub proof fn after_stint(
  floor: Floor,
  were: [Station],
  stations: [Station],
  timesheets: [Timesheet],
  machine: Int,
  operator: Int,
) {
  spec earlier = floor.timesheets
  spec plant = floor.plant
  spec orders = floor.orders
  spec opened_at = floor.opened_at

  require 0 <= machine < were.size, stations.size == were.size
  require every i in 0..were.size { i == machine or stations[i] == were[i] }
  require 0 <= operator < earlier.size, timesheets.size == earlier.size
  require every i in 0..earlier.size { i == operator or timesheets[i] == earlier[i] }
  require timesheets[operator].stints.last() is some(stint)
    and timesheets[operator].stints == earlier[operator].stints + [stint]
    and stint.machine == machine
    and stint.skill == were[machine].owed()?.skill
    and stations[machine].has_booked(were[machine], stint.start, stint.end)
  require are_staffed(were, stints_of(earlier), plant, orders, opened_at)

  claim are_staffed(stations, stints_of(timesheets), plant, orders, opened_at)

  before = stints_of(earlier)
  after = stints_of(timesheets)
  stint = after[operator][before[operator].size]
  staffed_here(
    were[machine],
    stations[machine],
    before,
    after,
    operator,
    stint,
    plant,
    orders,
    opened_at,
  )
  prove every i, station in stations {
    if i != machine {
      is_staffed(
        i,
        station.runs,
        station.owed(),
        station.busy_until,
        after,
        plant,
        orders,
        opened_at,
      )
    }
  } by {
    staffed_elsewhere(station, i, before, after, operator, stint, plant, orders, opened_at)
  }
}
