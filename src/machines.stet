// The shop's machines, and the station that follows each one's work as the shop runs.

pub data Machine {
  // How much an oven holds, in any unit of space. A machine that has none is a cutter.
  oven_capacity: Int? = none,
  // The tooling that's mounted on a cutter now, if any. The caller numbers its tools as it likes.
  tool: Int? = none,
  // When the machine can first be used. Any earlier time, such as 0, means that it's free now.
  free_at: Int = 0,
}

// Some pieces of one order, at one of its steps. Orders count from 0, as they were added.
pub data Portion { order: Size, step: Size, pieces: Int }

// One lot's stay on a cutter, or one oven load. One that's under way starts at the shop's `now`.
pub data Run {
  start: Int,
  // When the pieces come off. It's none if the shifts ran out first.
  end: Int?,
  has_tool_change: Bool,
  portions: List<Portion>,
}

// What a run still needs from an operator, and how long it then goes on by itself.
pub data Labor { skill: Int, seconds: Int, unattended_seconds: Size = 0 }

// A run is `finishing` once all of its labor has been booked.
type Phase = idle | needs(Labor) | finishing

pub type Station {
  pub readonly machine: Machine,
  pub readonly tool: Int?,
  pub readonly runs: List<Run>,
  phase: Phase,
  pub readonly busy_until: Int,
}
  // A machine does one thing at a time, and nothing before it's free.
  claim are_one_at_a_time(@runs)
  claim every run in @runs { @machine.free_at <= run.start <= @busy_until }
  claim every run in @runs {
    if run.end is some(end) { run.start < end }
  }
  claim @machine.free_at <= @busy_until
  claim if @phase is :needs(labor) {
    @runs.size > 0 and @runs[@runs.size - 1].end is none and labor.seconds > 0
  } else {
    every run in @runs { has_ended(run, @busy_until) }
  }
  claim if @phase is :finishing { @runs.last() is some(run) and run.end == @busy_until }

pub spec fn are_one_at_a_time(runs: [Run]) -> Bool {
  every later in 0..runs.size {
    every earlier in 0..later { has_ended(runs[earlier], runs[later].start) }
  }
}

spec fn has_ended(run: Run, time: Int) -> Bool { run.end is some(end) and end <= time }

// The labor that the latest run needs, and that hasn't been booked.
pub spec fn Station.owed(self) -> Labor? {
  if @phase is :needs(labor) { labor } else { none }
}

// The pieces that are on the machine.
pub spec fn Station.loaded(self) -> [Portion] {
  if @phase is not :idle and @runs.last() is some(run) { run.portions } else { [] }
}

// The latest run ends by `time`, and hasn't been unloaded.
pub spec fn Station.is_due(self, time: Int) -> Bool { @phase is :finishing and @busy_until <= time }

// Nothing has been loaded or unloaded ahead of its time.
pub spec fn Station.is_up_to(self, now: Int) -> Bool {
  every run in @runs {
    run.start <= now and (@phase is not :idle or has_ended(run, now))
  }
}

// The work from `start` to `end` came off what was owed, and the run ends only if that was all.
pub spec fn Station.has_booked(self, was: Station, start: Int, end: Int) -> Bool {
  labor = was.owed() else return false
  last = was.runs.size - 1
  seconds_left = labor.seconds - (end - start)
  was.busy_until <= start < end
    and @phase is not :idle
    and @runs.size == was.runs.size
    and @runs[..last] == was.runs[..last]
    and @runs[last] == Run { ..was.runs[last], end: @runs[last].end }
    and if @owed() is some(rest) {
      rest == Labor { ..labor, seconds: rest.seconds }
        and rest.seconds == seconds_left
        and @busy_until == end
    } else {
      seconds_left == 0
        and @runs[last].end == @busy_until
        and @busy_until == end + labor.unattended_seconds
    }
}

pub fn Station.new(machine: Machine) -> Station {
  Station { machine, tool: machine.tool, runs: [], phase: :idle, busy_until: machine.free_at }
}

// Makes a station whose pieces are on it already, with `tool` mounted and `labor` still to do.
pub fn Station.under_way(
  machine: Machine,
  now: Int,
  take portions: List<Portion>,
  tool: Int?,
  labor: Labor,
) -> Station {
  proved require machine.free_at <= now and now + labor.unattended_seconds <= Int.max_value()
  proved require labor.seconds > 0 or labor.unattended_seconds > 0

  run = Run { start: now, end: none, has_tool_change: false, portions }
  if labor.seconds > 0 {
    return Station { machine, tool, runs: [run], phase: :needs(labor), busy_until: now }
  }

  end = now + labor.unattended_seconds
  Station { machine, tool, runs: [Run { ..run, end }], phase: :finishing, busy_until: end }
}

pub fn Station.is_idle(self, now: Int) -> Bool { @phase is :idle and @busy_until <= now }

// Puts pieces on the machine, and mounts `tool`. They stay until their labor has been booked.
pub fn Station.begin(edit self, now: Int, take portions: List<Portion>, tool: Int?, labor: Labor) {
  proved require @is_idle(now), labor.seconds > 0

  @runs.push(Run { start: now, end: none, has_tool_change: tool != @tool, portions })
  @tool = tool
  @phase = :needs(labor)
  @busy_until = now
}

// Returns the labor that the run is waiting for, unless someone is working on it.
pub fn Station.needed_labor(self, now: Int) -> Labor? {
  if @phase is :needs(labor) and @busy_until <= now { labor } else { none }
}

// Records that an operator works on the run from `now` until `end`.
pub fn Station.book_labor(edit self, now: Int, end: Size) {
  require @needed_labor(now) is some(needed) and 0 <= now < end and end - now <= needed.seconds
  claim @has_booked(old self, now, end)

  :needs(labor) = @phase else never
  if end - now < labor.seconds {
    @phase = :needs(Labor { ..labor, seconds: labor.seconds - (end - now) })
    @busy_until = end
    return
  }

  @phase = :finishing
  @busy_until = end + labor.unattended_seconds
  @runs[@runs.size - 1].end = @busy_until
}

// If a run has just ended, frees the machine and returns what was on it.
pub fn Station.unload(edit self, now: Int) -> List<Portion> {
  if @phase is not :finishing or now < @busy_until { return [] }
  @phase = :idle
  run = @runs.last() else never
  run.portions
}

// Returns the next time that this machine will be free, or will need another operator.
pub fn Station.next_change(self, now: Int) -> Int? {
  claim if result is some(time) { time > now }

  if now < @busy_until { @busy_until } else { none }
}
