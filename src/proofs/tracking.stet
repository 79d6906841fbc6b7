// Why the floor's counters always say where the pieces really are.

part of floor

// This holds between calls of the floor's public methods.
pub spec fn Floor.is_tracked(self) -> Bool {
  opaque

  @is_counted() and @is_quiet_until(@now) and @has_sound_past()
}

// Until now, no step has been short of parts, and each date that's been given is right.
spec fn Floor.has_sound_past(self) -> Bool {
  every time in 0..@now { has_parts(runs_of(@stations), @orders, time) }
    and @opened_at <= @now
    and every station in @stations {
      every run in station.runs { run.start >= @opened_at }
    }
    and every order, finish in @finished_at {
      if finish is some(time) {
        time <= @now and is_ready_at(runs_of(@stations), @orders, order, @opened_at, time)
      }
    }
    and every order, date in @part_finished_at {
      if date is some(time) {
        time <= @now
          and is_part_ready_at(runs_of(@stations), @orders, order, @opened_at, time)
          and if @finished_at[order] is some(finish) { time <= finish }
      }
    }
}

// The counters add up, though some lots may be due and not yet received.
spec fn Floor.is_counted(self) -> Bool {
  every i, lots in @lots { are_counted(lots, i, @orders[i], @stations, @now) }
    and every station in @stations { station.is_up_to(@now) }
    and are_expected(@lots, @deliveries)
}

// Each lot that's yet to come is on the list of deliveries.
spec fn are_expected(lots: [Lots], deliveries: [Delivery]) -> Bool {
  opaque

  every i, own in lots {
    every lot in undelivered(own) {
      lot.source is :delivery(time) and is_listed(deliveries, i, time)
    }
  }
}

// Nothing is left to unload or receive by `time`.
spec fn Floor.is_quiet_until(self, time: Int) -> Bool {
  every station in @stations { not station.is_due(time) }
    and every delivery in @deliveries { delivery.time > time }
}

proof fn tracked_after_start(was: Floor, floor: Floor, machine: Size) {
  require differ_only_at(was.stations, floor.stations, machine),
    was.stations[machine].is_idle(was.now)
  require floor.orders == was.orders, floor.now == was.now, floor.deliveries == was.deliveries
  require floor.stations[machine].runs.last() is some(run)
    and floor.stations[machine].runs == was.stations[machine].runs + [run]
    and floor.stations[machine].loaded() == run.portions
    and run.start == floor.now
    and are_all_split_off(was.lots, floor.lots, run.portions, machine)
  require floor.stations[machine].is_up_to(floor.now),
    floor.stations[machine].busy_until > floor.now
  require floor.opened_at == was.opened_at, floor.finished_at == was.finished_at
  require floor.part_finished_at == was.part_finished_at
  claim if was.is_tracked() { floor.is_tracked() }

  if not was.is_tracked() { return }
  history.past_is_kept(was.stations, floor.stations, machine, floor.now)
  past_stays_sound(was, floor)
  run = floor.stations[machine].runs[was.stations[machine].runs.size]
  prove every i, lots in floor.lots {
    are_counted(lots, i, floor.orders[i], floor.stations, floor.now)
  } by {
    counting.after_start(
      was.lots[i],
      lots,
      i,
      floor.orders[i],
      was.stations,
      floor.stations,
      machine,
      run,
      floor.now,
    )
  }

  prove every i, lots in floor.lots { undelivered(lots) == undelivered(was.lots[i]) }
}

proof fn tracked_after_booking(was: Floor, floor: Floor, machine: Size, end: Int) {
  require differ_only_at(was.stations, floor.stations, machine)
  require floor.stations[machine].has_booked(was.stations[machine], was.now, end)
  require floor.orders == was.orders,
    floor.now == was.now,
    floor.deliveries == was.deliveries,
    floor.lots == was.lots
  require floor.opened_at == was.opened_at, floor.finished_at == was.finished_at
  require floor.part_finished_at == was.part_finished_at
  claim if was.is_tracked() { floor.is_tracked() }

  if not was.is_tracked() { return }
  history.past_is_kept(was.stations, floor.stations, machine, floor.now)
  past_stays_sound(was, floor)
  prove every i, lots in floor.lots {
    are_counted(lots, i, floor.orders[i], floor.stations, floor.now)
  } by {
    counting.after_booking(
      lots,
      i,
      floor.orders[i],
      was.stations,
      floor.stations,
      machine,
      was.now,
      end,
      floor.now,
    )
  }
}

// The orders that have any of `portions` have regrouped what they had on the machine.
spec fn are_regrouped(were: [Lots], lots: [Lots], portions: [Portion], machine: Size) -> Bool {
  lots.size == were.size and every i, own in lots {
    if portions.any(portion => portion.order == i) {
      own.has_regrouped(were[i], :machine(machine))
    } else {
      own == were[i]
    }
  }
}

proof fn regrouped_again(
  first: [Lots],
  before: [Lots],
  after: [Lots],
  portions: [Portion],
  at: Int,
  machine: Size,
) {
  require 0 <= at < portions.size, are_regrouped(first, before, portions[..at], machine)
  require regroups(before, after, portions[at].order, :machine(machine))
  claim are_regrouped(first, after, portions[..at + 1], machine)

  order = portions[at].order
  if portions[..at].any(portion => portion.order == order) {
    prove after[order].away == before[order].away
  }
}

spec fn regroups(before: [Lots], after: [Lots], order: Int, source: Source) -> Bool {
  0 <= order < before.size
    and after.size == before.size
    and after[order].has_regrouped(before[order], source)
    and every i in 0..before.size { i == order or after[i] == before[i] }
}

proof fn counted_after_unload(was: Floor, floor: Floor, machine: Size) {
  require differ_only_at(was.stations, floor.stations, machine)
  require floor.stations[machine].runs == was.stations[machine].runs,
    floor.stations[machine].loaded().is_empty()
  require are_regrouped(was.lots, floor.lots, was.stations[machine].loaded(), machine)
  require floor.orders == was.orders, floor.now == was.now, floor.deliveries == was.deliveries
  require floor.stations[machine].is_up_to(floor.now), was.is_counted()
  claim floor.is_counted()

  prove every i, lots in floor.lots {
    are_counted(lots, i, floor.orders[i], floor.stations, floor.now)
      and undelivered(lots) == undelivered(was.lots[i])
  } by {
    counting.after_unload(
      was.lots[i],
      lots,
      i,
      floor.orders[i],
      was.stations,
      floor.stations,
      machine,
      floor.now,
    )
  }
}

proof fn counted_after_delivery(was: Floor, floor: Floor, delivery: Delivery) {
  require was.deliveries == floor.deliveries + [delivery], delivery.time <= was.now
  require regroups(was.lots, floor.lots, delivery.order, :delivery(delivery.time))
  require floor.orders == was.orders, floor.now == was.now, floor.stations == was.stations
  claim if was.is_counted() { floor.is_counted() }

  if not was.is_counted() { return }
  i = delivery.order
  counting.after_delivery(
    was.lots[i],
    floor.lots[i],
    delivery.time,
    i,
    floor.orders[i],
    floor.stations,
    floor.now,
  )
  prove every lot in undelivered(floor.lots[i]) {
    undelivered(was.lots[i]).has(lot) and lot.source != :delivery(delivery.time)
  }

  prove are_expected(floor.lots, floor.deliveries)
}

proof fn past_stays_sound(was: Floor, floor: Floor) {
  require was.has_sound_past(),
    history.have_one_past(runs_of(was.stations), runs_of(floor.stations), was.now)
  require floor.orders == was.orders, floor.now == was.now
  require floor.opened_at == was.opened_at, floor.finished_at == was.finished_at
  require floor.part_finished_at == was.part_finished_at
  require every station in floor.stations {
    every run in station.runs { run.start >= floor.opened_at }
  }

  claim floor.has_sound_past()
}

proof fn waiting_is_shown(floor: Floor, order: Int, step: Int, time: Int) {
  spec runs = runs_of(floor.stations)
  spec shown = arrived(runs, floor.orders, order, step, time) - begun(runs, order, step, time)

  require floor.is_counted(), floor.now <= time <= forever
  require 0 <= order < floor.orders.size, 0 <= step <= floor.orders[order].steps.size

  claim floor.lots[order].waiting[step] <= shown
  claim if floor.is_quiet_until(time) { floor.lots[order].waiting[step] == shown }

  history.waiting_is_shown(
    floor.lots[order],
    floor.orders,
    order,
    floor.stations,
    step,
    floor.now,
    time,
  )
}

// No counter is negative, so no step is short of parts from now on either.
pub proof fn parts_are_there(floor: Floor) {
  require floor.is_tracked()
  claim every time in 0..=forever { has_parts(runs_of(floor.stations), floor.orders, time) }

  prove every time in floor.now..=forever {
    has_parts(runs_of(floor.stations), floor.orders, time)
  } by {
    prove every order in 0..floor.orders.size {
      every step in 0..floor.orders[order].steps.size {
        begun(runs_of(floor.stations), order, step, time)
          <= arrived(runs_of(floor.stations), floor.orders, order, step, time)
      }
    } by {
      waiting_is_shown(floor, order, step, time)
    }
  }
}

proof fn tracked_at_first(floor: Floor) {
  require every station in floor.stations {
    every run in station.runs { run.start == floor.now }
  }

  require floor.is_counted(), floor.is_quiet_until(floor.now), floor.opened_at == floor.now
  require every finish in floor.finished_at { finish is none or finish == floor.now }
  require every date in floor.part_finished_at { date is none or date == floor.now }
  claim floor.has_sound_past()

  prove every order, finish in floor.finished_at {
    finish is none
      or is_ready_at(runs_of(floor.stations), floor.orders, order, floor.now, floor.now)
  } by {
    finished_are_shown(floor, order, floor.now)
  }

  prove every order, date in floor.part_finished_at {
    date is none
      or is_part_ready_at(runs_of(floor.stations), floor.orders, order, floor.now, floor.now)
  }

  runs = runs_of(floor.stations)
  prove every time in 0..floor.now { has_parts(runs, floor.orders, time) } by {
    prove every order in 0..floor.orders.size {
      every step in 0..floor.orders[order].steps.size {
        begun(runs, order, step, time) == 0
          and ended(runs, order, step - 1, time) == 0
          and delivered(floor.orders[order], step, time) >= 0
      }
    } by {
      history.none_before(runs, order, step, time)
      history.none_before(runs, order, step - 1, time)
    }
  }
}

proof fn finished_are_shown(floor: Floor, order: Int, time: Int) {
  require floor.is_counted(), floor.now <= time <= forever, floor.is_quiet_until(time)
  require 0 <= order < floor.orders.size

  spec last = floor.orders[order].steps.size
  claim arrived(runs_of(floor.stations), floor.orders, order, last, time)
    == floor.lots[order].waiting[last]

  waiting_is_shown(floor, order, last, time)

  prove every own in runs_of(floor.stations) { stock.begun_on(own, order, last, time) == 0 }
}

// Any order that has been given a date since was given `now`.
spec fn are_dated(before: [Int?], after: [Int?], now: Int) -> Bool {
  after.size == before.size
    and every i, finish in after { finish == before[i] or (before[i] is none and finish == now) }
}

// The clock skips nothing, so an order that's now finished wasn't a second ago.
proof fn tracked_after_advance(was: Floor, floor: Floor) {
  require was.is_tracked(), was.now < floor.now, was.is_quiet_until(floor.now - 1)
  require floor.is_counted(), floor.is_quiet_until(floor.now)
  require floor.orders == was.orders, floor.opened_at == was.opened_at
  require runs_of(floor.stations) == runs_of(was.stations),
    are_dated(was.finished_at, floor.finished_at, floor.now)
  require are_dated(was.part_finished_at, floor.part_finished_at, floor.now)
  claim floor.is_tracked()

  parts_are_there(was)
  prove every i, station in floor.stations { station.runs == runs_of(was.stations)[i] }
  prove every order, finish in floor.finished_at {
    if finish != was.finished_at[order] {
      is_ready_at(runs_of(floor.stations), floor.orders, order, floor.opened_at, floor.now)
    }
  } by {
    finished_are_shown(was, order, floor.now - 1)
  }

  prove every order, date in floor.part_finished_at {
    if date != was.part_finished_at[order] {
      is_part_ready_at(runs_of(floor.stations), floor.orders, order, floor.opened_at, floor.now)
    }
  } by {
    finished_are_shown(was, order, floor.now - 1)
  }
}

// The later floor has kept each date that was given, and any that it has added is after `now`.
pub spec fn Floor.leads_to(self, later: Floor) -> Bool {
  @now <= later.now
    and are_dated_after(@finished_at, later.finished_at, @now)
    and are_dated_after(@part_finished_at, later.part_finished_at, @now)
}

spec fn are_dated_after(before: [Int?], after: [Int?], now: Int) -> Bool {
  after.size == before.size and every i, date in after {
    date == before[i] or (before[i] is none and date is some(time) and time > now)
  }
}
