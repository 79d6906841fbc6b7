// Finds the plan to offer. It goes through the releases from the earliest, and at each through the
// priorities from the lowest, as shortcuts.stet needs. A plan is simulated only for as long as it
// could still be safe and beat the best so far.

import ./checks { is_time, max_time }
import ./dates { Deadline }
import ./dispatch { Simulation }
import ./harm { is_met_by }
import ./offers { Plan, Request, Terms, Trial }
import ./ranking { are_valid_terms, beats }
import ./shortcuts { Shortcuts }

pub data Choice {
  // The safe plan that ranks first, or if none is safe, the lowest priority at the last release.
  best: Trial,
  // The plans that were ruled out by a shortcut that's only tested.
  passed_over: ProofOnly<List<Plan>>,
}

type Search {
  request: read Request,
  shortcuts: Shortcuts,
  // The safe plan that ranks first so far.
  best: Trial? = none,
  passed_over: ProofOnly<List<Plan>> = proof_only([]),
}
  claim @request.is_valid() and identical(@shortcuts.request, @request)
  claim if @best is some(trial) {
    @request.is_possible(trial) and trial.safe_finish is not none
  }
  // A plan that has been weighed needn't be again.
  claim every method {
    identical(@request, old @request) and every plan: Plan {
      if (old self).has_weighed(plan) { @has_weighed(plan) }
    }
  }

// Unless it was passed over, the plan doesn't beat the best so far.
spec fn Search.has_weighed(self, plan: Plan) -> Bool {
  is_time(plan.release)
    and if @request.plain_trial(plan) returns trial {
      @passed_over.has(plan) or not beats(trial, @best, @request.terms)
    }
}

spec fn Search.has_weighed_each(self, priorities: [Int], release: Int) -> Bool {
  every priority in priorities { @has_weighed(Plan { priority, release }) }
}

spec fn Search.allows_each(self, priorities: [Int], release: Int) -> Bool {
  every priority in priorities { @request.allows(Plan { priority, release }) }
}

pub fn choose(request: Request) -> Choice {
  proved require request.is_valid()
  claim request.is_possible(result.best)
  claim every plan: Plan {
    if request.allows(plan) {
      if request.plain_trial(plan) returns trial {
        result.passed_over.has(plan) or not beats(trial, result.best, request.terms)
      }
    }
  }

  claim result.best.safe_finish is not none or every plan: Plan {
    if request.allows(plan) {
      result.best.plan.priority <= plan.priority and result.best.plan.release >= plan.release
    }
  }

  (priorities, releases) = plans_for(request)
  with_material =
    request.orders_under(Plan { priority: request.order.priority, release: request.now })
  var search = Search { request, shortcuts: Shortcuts.new(request, with_material, releases) }
  last = releases.size - 1
  for index in 0..last {
    invariant every release in releases[..index] { search.has_weighed_each(priorities, release) }

    search.weigh_each(priorities, releases[index])
  }

  best = search.conclude(priorities, releases[last])
  Choice { best, passed_over: search.passed_over }
}

// Returns the priorities and the releases that make up the plans, each from the lowest up.
fn plans_for(request: Request) -> (List<Int>, List<Int>) {
  proved require request.is_valid()
  claim result.0.size > 0 and every priority in result.0 { result.0[0] <= priority }
  claim result.1.size > 0 and every release in result.1 { release <= result.1[result.1.size - 1] }
  claim every plan: Plan {
    request.allows(plan) == (result.0.has(plan.priority) and result.1.has(plan.release))
  }

  first = max(request.now, request.order.material_at)
  later = request.terms.releases.filter(time => time > first)
  (distinct(request.terms.priorities), distinct([first] + later))
}

// Returns each number once, from the lowest up.
fn distinct(numbers: [Int]) -> List<Int> {
  claim every number: Int { result.has(number) == numbers.has(number) }
  claim result.is_empty() == numbers.is_empty()
  claim every later in 0..result.size {
    every earlier in 0..later { result[earlier] <= result[later] }
  }

  var sorted = numbers.sorted()
  sorted.dedup()
  sorted
}

// Weighs the plans at the last release, and returns the best of all. If none is safe, it returns
// the lowest priority at this release instead.
fn Search.conclude(edit self, priorities: [Int], release: Int) -> Trial {
  proved require priorities.size > 0 and @allows_each(priorities, release)
  claim @has_weighed_each(priorities, release) and @request.is_possible(result)
  claim if @best is some(best) {
    result == best
  } else {
    result.safe_finish is none and result.plan == Plan { priority: priorities[0], release }
  }

  if @best is not none {
    @weigh_each(priorities, release)
    return @best else never
  }

  // This plan's whole quote may be needed. Giving it no deadlines saves simulating it twice.
  fallback = @simulate_within(Plan { priority: priorities[0], release }, []) else never
  if fallback.safe_finish is not none { @best = fallback }
  @weigh_each(priorities[1..], release)
  @best else fallback
}

fn Search.weigh_each(edit self, priorities: [Int], release: Int) {
  proved require @allows_each(priorities, release)
  claim @has_weighed_each(priorities, release)
  claim old @best is none or @best is not none

  for priority in priorities { @weigh(Plan { priority, release }) }
}

// Makes `plan` the best, unless it's dropped in one of five ways. The cheapest come first.
fn Search.weigh(edit self, plan: Plan) {
  proved require @request.allows(plan)
  claim @has_weighed(plan)
  claim old @best is none or @best is not none

  // Proved: a lower priority meets the wanted date, so no finish would be early enough.
  latest = latest_to_win(plan, @best, @request.terms) else return

  // Proved: pieces that wait for the release can't be finished before it.
  if plan.release > latest and @request.order.unstarted_pieces() > 0 { return }

  // Only tested: it would go just as an earlier plan did, and so fail as that did or lose the tie.
  if @shortcuts.is_repeat(plan) { return @pass_over(plan) }

  var deadlines = @request.deadlines(latest)
  deadlines.sort_by_int(deadline => deadline.time)

  // Only tested: a branch goes as the plan would from the start, so the plan would miss one too.
  if @shortcuts.fails_on_branch(plan, deadlines) { return @pass_over(plan) }

  // Proved: a plan is safe and beats the best just if it meets every deadline.
  trial = @simulate_within(plan, deadlines) else return
  @best = trial
}

fn Search.pass_over(edit self, plan: Plan) { @passed_over = proof_only(@passed_over + [plan]) }

// How late the order could be finished under `plan`, and still be offered ahead of `best`. It's
// none if it couldn't be, however soon that is. This is all that the search knows of ranking.
fn latest_to_win(plan: Plan, best: Trial?, terms: Terms) -> Int? {
  proved require are_valid_terms(terms)
  proved require if best is some(trial) {
    trial.safe_finish is some(finish) and 0 <= finish <= max_time - terms.margin
  }

  leader = best else return max_time - terms.margin
  finish = leader.safe_finish else never

  // Of the plans that meet the wanted date, the lowest priority wins.
  if terms.wanted is some(date) and finish + terms.margin <= date {
    if plan.priority > leader.plan.priority { return none }
    if plan.priority < leader.plan.priority { return date - terms.margin }
  }

  // Otherwise the earliest finish does, then the lowest priority, then the earliest release.
  wins_a_tie = (plan.priority, plan.release) < (leader.plan.priority, leader.plan.release)
  if wins_a_tie { finish } else { finish - 1 }
}

// Simulates a plan from the start, but gives up once it has missed a deadline.
fn Search.simulate_within(edit self, plan: Plan, deadlines: [Deadline]) -> Trial? {
  proved require is_time(plan.release)
  proved require every deadline in deadlines { deadline.order <= @request.orders.size }
  claim @best == old @best and @passed_over == old @passed_over
  claim result is not none or not deadlines.is_empty()
  claim if result is some(trial) {
    trial.plan == plan
      and @request.is_sound(trial)
      and every deadline in deadlines { is_met_by(trial.dates, deadline) }
  }

  claim if @request.plain_trial(plan) returns plain {
    if result is some(trial) {
      trial == plain
    } else {
      any deadline in deadlines { not is_met_by(plain.dates, deadline) }
    }
  }

  orders = @request.orders_under(plan)
  var simulation = Simulation.new(@request.plant, orders, @request.now)
  is_in_time = simulation.play_out(deadlines)
  @shortcuts.mark_repeats(plan, simulation.floor)
  if is_in_time { @request.judge(plan, simulation.floor) } else { none }
}
