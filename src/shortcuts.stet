// Rules plans out without simulating each one from the start. That these couldn't have won is only
// tested. The plans have to come in order of release, and then of priority, so that each would lose
// a tie with any before it.
//
// A trunk is a simulation in which the new order's material is held. A branch is a copy of it at
// one release, which goes on from there with the material.

import ./checks { is_time, is_valid_shop, max_time }
import ./dates { Deadline }
import ./dispatch { Simulation }
import ./floor { Floor }
import ./offers { Plan, Request }
import ./orders { Order }
import ./queue
import ./under_way { can_be_running }

// A plan that passes on a branch has to be simulated again from the start, so branches only pay in
// a long list. This many releases are tried without them.
const unbranched_releases = 5

// Each trunk takes most of a quote's memory. Any further places in the queue do without.
const most_trunks = 8

pub type Shortcuts {
  pub readonly request: read Request,
  // The open orders, and then the new one with its material here.
  orders: [Order],
  // The releases after this are tried on a branch first.
  branches_after: Int,
  // One for each place in the queue.
  trunks: Map<Size, Simulation>,
  // The open orders' priorities, from the lowest up.
  priorities: List<Int>,
  // For each place in the queue, the latest release that would only repeat an earlier simulation.
  repeats_until: Map<Size, Int>,
}
  claim @request.is_valid() and @orders.size == @request.orders.size + 1
  claim is_valid_shop(@request.plant, @orders, @request.now)
    and can_be_running(@orders, @request.plant, @request.now)
  claim every i, order in @request.orders + [@request.order] { @orders[i].steps == order.steps }
  claim every _, trunk in @trunks { trunk.floor.orders == @orders }

pub fn Shortcuts.new(request: Request, orders: [Order], releases: [Int]) -> Shortcuts {
  proved require request.is_valid()
    and request.is_planned(orders, Plan { priority: request.order.priority, release: request.now })
  proved require is_valid_shop(request.plant, orders, request.now)
    and can_be_running(orders, request.plant, request.now)
  claim identical(result.request, request)

  Shortcuts {
    request,
    orders,
    branches_after: releases.get(unbranched_releases - 1) else max_time,
    trunks: Map(),
    priorities: request.orders.map(order => order.priority).sorted(),
    repeats_until: Map(),
  }
}

// Returns how many open orders the new one goes ahead of, which is all that its priority decides.
fn Shortcuts.place(self, plan: Plan) -> Size {
  @priorities.partition_point(priority => priority < plan.priority)
}

// Tells whether a plan would go just as an earlier one did, for as far as that was simulated.
pub fn Shortcuts.is_repeat(self, plan: Plan) -> Bool {
  @repeats_until.get(@place(plan)) is some(release) and plan.release <= release
}

// Tells whether a plan is seen to miss a deadline when it's simulated from its release on.
pub fn Shortcuts.fails_on_branch(edit self, plan: Plan, deadlines: [Deadline]) -> Bool {
  proved require is_time(plan.release)
  proved require every deadline in deadlines { deadline.order <= @request.orders.size }

  if plan.release <= @branches_after { return false }

  place = @place(plan)
  if not @trunks.has(place) and @trunks.size < most_trunks {
    var floor = Floor.new(@request.plant, @orders, @request.now)
    floor.hold_material(@request.orders.size)
    @trunks[place] = Simulation.of(floor, queue.in_order(@request.orders_under(plan)))
  }

  edit trunk = @trunks.get(place) else return false
  var branch = trunk.branch_at(plan.release)
  is_in_time = branch.play_out(deadlines)
  @mark_repeats(plan, branch.floor)
  not is_in_time
}

// Decides which later plans count as repeats of one that was just simulated: those that take its
// place in the queue, and are released by the time that its material was first used. That made no
// difference until then, so it might as well have been released then, or at any time if it wasn't.
pub fn Shortcuts.mark_repeats(edit self, plan: Plan, floor: Floor) {
  var first_use = Int.max_value()
  if @request.order.unstarted_pieces() > 0 {
    for station in floor.stations {
      since = station.runs.partition_point(run => run.start < plan.release)
      run = station.runs[since..].first_where(each => {
        each.portions.any(portion => portion.order == @request.orders.size and portion.step == 0)
      }) else continue

      first_use = min(first_use, run.start)
    }
  }

  @repeats_until[@place(plan)] = first_use
}
