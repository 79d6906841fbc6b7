// The people who run the machines, and the timesheet that each one fills as the shop runs.

// A stretch of time when an operator is at work. It includes `start` and not `end`.
pub data Shift { start: Int, end: Int }

pub data Operator {
  // The skills that this operator is qualified in. The caller numbers them as it likes.
  skills: List<Int>,
  // Every shift to plan with. They may overlap, and may be in any order. Leave out the breaks.
  shifts: List<Shift>,
}

// An unbroken stretch of one operator's work at one machine.
pub data Stint { machine: Size, skill: Int, start: Int, end: Int }

spec fn covers(shifts: [Shift], start: Int, end: Int) -> Bool {
  every time in start..end { is_on_shift(shifts, time) }
}

pub spec fn is_on_shift(shifts: [Shift], time: Int) -> Bool {
  any shift in shifts { shift.start <= time < shift.end }
}

pub spec fn may_work(operator: Operator, stint: Stint) -> Bool {
  operator.skills.has(stint.skill)
    and stint.start < stint.end
    and covers(operator.shifts, stint.start, stint.end)
}

pub spec fn are_one_at_a_time(stints: [Stint]) -> Bool {
  every later in 0..stints.size {
    every earlier in 0..later { stints[earlier].end <= stints[later].start }
  }
}

pub type Timesheet {
  pub readonly operator: read Operator,
  pub readonly stints: List<Stint>,
  // The operator's skills, of which there may be one for each step of each part.
  skills: Set<Int>,
  // The shifts that haven't ended, with the earliest last.
  remaining_shifts: List<Shift>,
}
  // An operator works only while on shift, and only at what they're qualified for.
  claim every stint in @stints { may_work(@operator, stint) }
  // An operator does one thing at a time.
  claim are_one_at_a_time(@stints)
  claim every skill: Int { @skills.has(skill) == @operator.skills.has(skill) }
  claim every shift in @remaining_shifts { covers(@operator.shifts, shift.start, shift.end) }
  claim every shift in @remaining_shifts { ends_with_a_break(@operator.shifts, shift) }
  claim every later in 0..@remaining_shifts.size {
    every sooner in later..@remaining_shifts.size {
      @remaining_shifts[sooner].start <= @remaining_shifts[later].start
    }
  }

spec fn ends_with_a_break(shifts: [Shift], stretch: Shift) -> Bool {
  stretch.start >= stretch.end or not is_on_shift(shifts, stretch.end)
}

// The operator has done nothing yet, and has a shift at `time`.
pub spec fn Timesheet.is_due_in(self, time: Int) -> Bool {
  @stints.is_empty() and is_on_shift(@remaining_shifts, time)
}

pub fn Timesheet.new(operator: Operator) -> Timesheet {
  claim every time: Int {
    if is_on_shift(operator.shifts, time) { result.is_due_in(time) }
  }

  Timesheet {
    operator,
    stints: [],
    skills: Set.of(operator.skills),
    remaining_shifts: joined(operator.shifts).reversed(),
  }
}

// Sorts shifts, and joins those that touch, so that nobody leaves a lot where overtime begins.
fn joined(shifts: [Shift]) -> List<Shift> {
  claim every shift in result { covers(shifts, shift.start, shift.end) }

  claim every shift in shifts { lies_in(shift, result) }
  claim are_apart(result)
  claim every shift in result { ends_with_a_break(shifts, shift) }

  var stretches = List<Shift>()
  sorted = shifts.sorted_by(shift => shift.start)
  for index, shift in sorted {
    invariant every each in sorted[..index] { lies_in(each, stretches) }
    invariant every stretch in stretches {
      every each in sorted[index..] { stretch.start <= each.start }
    }

    if stretches.last() is some(last) and shift.start <= last.end {
      stretches[stretches.size - 1].end = max(last.end, shift.end)
    } else {
      stretches.push(shift)
    }
  }

  stretches
}

spec fn lies_in(shift: Shift, stretches: [Shift]) -> Bool {
  any stretch in stretches { stretch.start <= shift.start and shift.end <= stretch.end }
}

spec fn are_apart(stretches: [Shift]) -> Bool {
  every later in 0..stretches.size {
    every earlier in 0..later {
      stretches[earlier].start <= stretches[later].start
        and stretches[earlier].end < stretches[later].start
    }
  }
}

// Forgets the shifts that are over. Call this whenever the clock has moved.
pub fn Timesheet.advance(edit self, now: Int) {
  claim if (old self).is_due_in(now) { @is_free(now) }

  while @remaining_shifts.last() is some(shift) and shift.end <= now { _ = @remaining_shifts.pop() }
}

pub fn Timesheet.is_free(self, now: Int) -> Bool {
  shift = @remaining_shifts.last() else return false
  if @stints.last() is some(stint) and now < stint.end { return false }
  shift.start <= now < shift.end
}

pub fn Timesheet.has_skill(self, skill: Int) -> Bool {
  claim result == @operator.skills.has(skill)

  @skills.has(skill)
}

pub fn Timesheet.is_free_for(self, skill: Int, now: Int) -> Bool {
  @is_free(now) and @has_skill(skill)
}

// Works for `seconds`, or until the shift ends if that's sooner. Returns when the work stops.
pub fn Timesheet.work(edit self, machine: Size, skill: Int, now: Int, seconds: Int) -> Int {
  proved require @is_free_for(skill, now), now >= 0, seconds > 0
  claim now < result <= now + seconds
  claim result == now + seconds or not is_on_shift(@operator.shifts, result)
  claim @stints == old @stints + [Stint { machine, skill, start: now, end: result }]

  shift = @remaining_shifts.last() else never
  end = now + min(seconds, shift.end - now)
  @stints.push(Stint { machine, skill, start: now, end })
  end
}

// Returns the next time that this operator could become free.
pub fn Timesheet.next_change(self, now: Int) -> Int? {
  claim if result is some(time) { time > now }

  if @stints.last() is some(stint) and now < stint.end { return stint.end }
  shift = try @remaining_shifts.last()
  if now < shift.start { shift.start } else if now < shift.end { shift.end } else { none }
}
