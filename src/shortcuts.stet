// Rules plans out without running each one from start to end. The plans have to come in order of
// release, and then of priority, so that each would lose a tie with any before it.

import ./dispatch { Deadline }
import ./floor { Floor }
import ./offers { Plan, Request }

pub type Shortcuts {
  request: read Request,
  // The open orders' priorities, from the lowest up.
  priorities: List<Int>,
  // For each place in the queue, the latest release that would only repeat a run that was made.
  repeats_until: Map<Size, Int>,
}

pub fn Shortcuts.new(request: Request) -> Shortcuts {
  priorities = request.orders.map(order => order.priority).sorted()
  Shortcuts { request, priorities, repeats_until: Map() }
}

// Returns how many open orders the new one goes ahead of, which is all that its priority decides.
fn Shortcuts.place(self, plan: Plan) -> Size {
  @priorities.partition_point(priority => priority < plan.priority)
}

// Tells whether a plan would go just as an earlier one did, for as long as that one was run.
pub fn Shortcuts.is_repeat(self, plan: Plan) -> Bool {
  @repeats_until.get(@place(plan)) is some(release) and plan.release <= release
}

// Notes how far a plan was run. Its material made no difference until it was first used, and so
// might as well have been released then, or at any time if it never was.
pub fn Shortcuts.note(edit self, plan: Plan, floor: Floor) {
  proved require @request.is_valid()

  var first_use = Int.max_value()
  if @request.order.unstarted_pieces() > 0 {
    for station in floor.stations {
      since = station.runs.partition_point(run => run.start < plan.release)
      run = station.runs[since..].first_where(each => {
        each.portions.any(portion => portion.order == @request.orders.size and portion.step == 0)
      }) else continue

      first_use = min(first_use, run.start)
    }
  }

  @repeats_until[@place(plan)] = first_use
}

// Returns what a plan has to meet to be safe, with the new order finished by `latest`.
pub fn deadlines_for(request: Request, latest: Int) -> List<Deadline> {
  proved require request.is_valid()
  claim every deadline in result { deadline.order <= request.orders.size }

  margin = request.terms.margin
  new_order = request.orders.size
  var deadlines: List<Deadline> = [Deadline { time: latest, order: new_order }]
  if request.order.part_promise is some(part) {
    deadlines.push(Deadline { time: part.date - margin, order: new_order, is_for_part: true })
  }

  for i, order in request.orders {
    if request.before.finishes[i] is :at(was) {
      time = if order.promised is some(date) { max(was, date - margin) } else { Int.max_value() }
      deadlines.push(Deadline { time, order: i })
    }

    if order.part_promise is some(part) and request.before.part_dates[i] is some(was) {
      deadlines.push(Deadline { time: max(was, part.date - margin), order: i, is_for_part: true })
    }
  }

  deadlines.sort_by_int(deadline => deadline.time)
  deadlines
}
