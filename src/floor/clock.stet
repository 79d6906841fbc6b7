// Moves the clock on, and with it the pieces that are delivered or come off a machine.

part of floor

// Moves the clock to the next time that anything changes. Returns false if nothing ever will.
pub fn Floor.advance(edit self) -> Bool {
  claim if (old self).is_tracked() {
    if result { @now > old @now } else { @is_over() }
  }

  claim if (old self).is_tracked() { (old self).leads_to(self) }

  next = @next_change() else return false
  @advance_to(@release_before(next) else next)
  proof if (old self).is_tracked() { tracked_after_advance(old self, self) }
  true
}

fn Floor.next_change(self) -> Int? {
  claim if @is_quiet_until(@now) and result is some(time) { time > @now }

  // The clock never jumps past a delivery, or the end of a run.
  claim every delivery in @deliveries { comes_by(result, delivery.time) }
  claim every station in @stations {
    station.busy_until <= @now or comes_by(result, station.busy_until)
  }

  var next: Int? = @deliveries.last()?.time
  for station in @stations { next = earlier(next, station.next_change(@now)) }
  for timesheet in @timesheets { next = earlier(next, timesheet.next_change(@now)) }
  next
}

spec fn comes_by(next: Int?, deadline: Int) -> Bool { next is some(time) and time <= deadline }

fn earlier(a: Int?, b: Int?) -> Int? {
  if a is some(first) and b is some(second) { min(first, second) } else { a else b }
}

fn Floor.advance_to(edit self, now: Int) {
  proved require now >= 0
  claim are_dated(old @finished_at, @finished_at, now)
  claim are_dated(old @part_finished_at, @part_finished_at, now)
  claim @now == now and runs_of(@stations) == runs_of(old @stations)
  claim stints_of(@timesheets) == stints_of(old @timesheets)
  claim every i, timesheet in old @timesheets {
    if timesheet.is_due_in(now) { @timesheets[i].is_free(now) }
  }

  claim every i, station in old @stations {
    if station.owed() is not none { @stations[i] == station }
  }

  claim if (old self).is_counted() and old @now <= now { @is_counted() and @is_quiet_until(now) }

  spec was_counted = @is_counted() and @now <= now
  @now = now
  @arrivals.clear()
  for edit timesheet in @timesheets { timesheet.advance(now) }

  prove if was_counted {
    every i, lots in @lots { are_counted(lots, i, @orders[i], @stations, now) }
  } by {
    prove every i, lots in @lots { are_counted(lots, i, @orders[i], @stations, now) } by {
      counting.later(lots, i, @orders[i], @stations, old @now, now)
    }
  }

  for machine in 0..@stations.size {
    invariant if was_counted { @is_counted() }
    invariant every i in 0..machine { not @stations[i].is_due(now) }

    @unload(machine)
  }

  while @deliveries.last() is some(delivery) and delivery.time <= now {
    invariant if was_counted { @is_counted() }

    spec was = self
    _ = @deliveries.pop()
    @receive(delivery.order, delivery.next_step, :delivery(delivery.time))
    proof counted_after_delivery(was, self, delivery)
  }
}

// If a machine's run has ended, moves its pieces on.
fn Floor.unload(edit self, machine: Size) {
  proved require machine < @stations.size
  claim differ_only_at(old @stations, @stations, machine) and not @stations[machine].is_due(@now)
  claim runs_of(@stations) == runs_of(old @stations)
    and are_dated(old @finished_at, @finished_at, @now)
    and are_dated(old @part_finished_at, @part_finished_at, @now)
  claim if (old @stations)[machine].owed() is not none {
    @stations[machine] == (old @stations)[machine]
  }

  claim if (old self).is_counted() { @is_counted() }

  portions = @stations[machine].unload(@now)
  for index, portion in portions {
    invariant are_regrouped(old @lots, @lots, portions[..index], machine)

    spec before = @lots
    @receive(portion.order, portion.step + 1, :machine(machine))
    proof regrouped_again(old @lots, before, @lots, portions, index, machine)
  }

  proof if (old self).is_counted() and (old @stations)[machine].is_due(@now) {
    counted_after_unload(old self, self, machine)
  }
}

fn Floor.receive(edit self, order: Size, next_step: Size, source: Source) {
  proved require order < @orders.size
  claim regroups(old @lots, @lots, order, source)
    and are_dated(old @finished_at, @finished_at, @now)
    and are_dated(old @part_finished_at, @part_finished_at, @now)

  @lots[order].regroup(source)
  if next_step < @orders[order].steps.size { @arrivals.push(Task { order, step: next_step }) }
  if @finished_at[order] is none and @lots[order].is_finished() { @finished_at[order] = @now }

  // The part's size is known from the start, so the counter shows when it's reached. An offer asks
  // the reverse, how many by a time, which shipment.stet has to work out from the runs.
  if @orders[order].part_promise is some(part)
      and @part_finished_at[order] is none
      and @lots[order].finished_pieces() >= part.pieces {
    @part_finished_at[order] = @now
  }
}
