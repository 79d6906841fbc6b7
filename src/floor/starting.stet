// Starts a cut, and puts operators to work.

part of floor

// Starts cutting a lot, after a tool change if the machine needs one.
pub fn Floor.start_cut(edit self, task: Task, pieces: Int, machine: Size, operator: Size) {
  proved require is_real(task, @orders) and 0 < pieces <= @waiting(task)
  proved require @step(task).machines.has(machine) and @stations[machine].is_idle(@now)
  proved require @step(task).work is :cut(cut)
    and @timesheets[operator].is_free_for(cut.skill, @now)
  claim @idle_count() < (old self).idle_count()

  :cut(cut) = @step(task).work else never
  change_seconds = if @stations[machine].tool == cut.tool { 0 } else { cut.tool_change_seconds }
  labor = Labor { skill: cut.skill, seconds: change_seconds + pieces * cut.seconds_per_piece }
  portion = Portion { order: task.order, step: task.step, pieces }

  @lots[task.order].split_off(task.step, pieces, machine)
  @stations[machine].begin(@now, [portion], cut.tool, labor)
  spec loaded = @stations
  put_to_work(edit @timesheets[operator], edit @stations[machine], machine, @now)
  proof staffing.after_begin(old self, loaded, machine)
  proof staffing.after_stint(old self, loaded, @stations, @timesheets, machine, operator)
  proof named_stay(old self, self)
  proof counting.after_split(old @lots, old @lots, @lots, [], portion, machine)
  proof if (old self).is_tracked() { tracked_after_start(old self, self, machine) }
}

// Has an operator work on a machine's run, until its labor is done or their shift ends.
pub fn Floor.attend(edit self, machine: Size, operator: Size) {
  proved require @stations[machine].needed_labor(@now) is some(needed)
    and @timesheets[operator].is_free_for(needed.skill, @now)
  claim @has_booked(old self, machine, operator)

  put_to_work(edit @timesheets[operator], edit @stations[machine], machine, @now)
  proof staffing.after_stint(old self, old @stations, @stations, @timesheets, machine, operator)
  spec stint = @timesheets[operator].stints[(old @timesheets)[operator].stints.size]
  proof tracked_after_booking(old self, self, machine, stint.end)
}

fn put_to_work(edit timesheet: Timesheet, edit station: Station, machine: Size, now: Int) {
  proved require now >= 0 and has_valid_shifts(timesheet.operator)
  proved require station.needed_labor(now) is some(needed)
    and timesheet.is_free_for(needed.skill, now)
  claim timesheet.stints.last() is some(stint)
    and timesheet.stints == old timesheet.stints + [stint]
    and stint.machine == machine
    and stint.skill == (old station).owed()?.skill
    and stint.start == now
    and station.has_booked(old station, now, stint.end)
    and (station.owed() is none or not is_on_shift(timesheet.operator.shifts, stint.end))

  labor = station.needed_labor(now) else never
  end = timesheet.work(machine, labor.skill, now, labor.seconds)
  station.book_labor(now, end)
}
