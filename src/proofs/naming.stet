// Why each named operator can be booked for their lot, and why that stays their first stint.

part of floor

pub spec fn Floor.has_kept_named(self) -> Bool {
  named_operators_stay(stints_of(@timesheets), @plant, @orders, @opened_at)
}

spec fn Floor.has_kept(self, placed: PlacedLot) -> Bool {
  is_tended(placed, stints_of(@timesheets), @plant, @orders, @opened_at)
}

// If the lot names an operator, they're yet to be booked, and can be.
spec fn Floor.awaits_operator(self, placed: PlacedLot) -> Bool {
  operator = placed.lot.tended_by else return true
  timesheet = @timesheets.get(operator) else return false
  station = @stations.get(placed.lot.machine) else return false
  labor = station.needed_labor(@now) else return false
  need_for(placed, @plant, @orders) is some(need)
    and need.seconds == labor.seconds
    and timesheet.stints.is_empty()
    and timesheet.is_free_for(labor.skill, @now)
}

// One operator has gone to one machine, for all of its labor or the rest of their shift.
pub spec fn Floor.has_booked(self, was: Floor, machine: Int, operator: Int) -> Bool {
  before = was.timesheets.get(operator) else return false
  timesheet = @timesheets.get(operator) else return false
  stint = timesheet.stints.last() else return false
  differ_only_at(was.stations, @stations, machine)
    and @timesheets == was.timesheets.with_item_at(operator, timesheet)
    and timesheet.stints == before.stints + [stint]
    and stint.machine == machine
    and stint.start == was.now
    and was.stations[machine].owed() is some(labor)
    and (stint.end == was.now + labor.seconds
      or not is_on_shift(timesheet.operator.shifts, stint.end))
}

proof fn named_are_awaited(opened: Floor, floor: Floor) {
  spec plant = floor.plant
  spec orders = floor.orders
  spec now = floor.now

  require opened.plant == plant, opened.orders == orders, can_be_running(orders, plant, now)
  require every i, station in opened.stations {
    opening.awaits_labor(station, i, plant, orders, now)
  }

  require every i, station in opened.stations {
    if station.owed() is not none { floor.stations[i] == station }
  }

  require every timesheet in floor.timesheets {
    timesheet.stints.is_empty()
      and if is_on_shift(timesheet.operator.shifts, now) { timesheet.is_free(now) }
  }

  claim every placed in placed_lots_of(orders) { floor.awaits_operator(placed) }

  placing.placed_are_among(orders)
  prove every placed in placed_lots_of(orders) { floor.awaits_operator(placed) } by {
    prove is_possible(placed.lot, orders[placed.order], plant, now)
    prove placed_on(placed.lot.machine, orders).has(placed)
  }
}

proof fn named_after_booking(was: Floor, floor: Floor, placed: PlacedLot, operator: Int) {
  require floor.plant == was.plant, floor.orders == was.orders, floor.now == was.now
  require floor.opened_at == was.opened_at, was.opened_at == was.now
  require can_be_running(was.orders, was.plant, was.now), placed_lots_of(was.orders).has(placed)
  require placed.lot.tended_by == operator, was.awaits_operator(placed)
  require floor.has_booked(was, placed.lot.machine, operator)

  claim floor.has_kept(placed)
  claim every each in placed_lots_of(was.orders) {
    if was.has_kept(each) { floor.has_kept(each) }
  }

  claim every each in placed_lots_of(was.orders) {
    if was.awaits_operator(each) { floor.awaits_operator(each) or floor.has_kept(each) }
  }

  prove every each in placed_lots_of(was.orders) { each == placed or go_together(each, placed) }
}

proof fn named_stay(was: Floor, floor: Floor) {
  require floor.plant == was.plant, floor.orders == was.orders, floor.opened_at == was.opened_at
  require every i, timesheet in was.timesheets {
    timesheet.stints.is_empty() or floor.timesheets[i].stints.first() == timesheet.stints.first()
  }

  claim if was.has_kept_named() { floor.has_kept_named() }
}
