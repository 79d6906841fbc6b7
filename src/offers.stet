// Tries an order at each priority and release that the caller allows, and picks the plan to offer.

import ./checks { Problem, is_time, is_valid_order, is_valid_shop, max_time }
import ./dates { Dates, Deadline }
import ./dispatch { Simulation }
import ./floor { Floor, parts_are_there }
import ./harm { date_in, is_done_by, is_met_by, keeps, promise_of, spares }
import ./orders { Order }
import ./plant { Plant }
import ./promises
import ./proofs/counting { runs_of }
import ./proofs/planning
import ./ranking { are_valid_terms, is_allowed, is_safe, needs_material }
import ./shipment
import ./shortcuts { Shortcuts }
import ./under_way { can_be_running }

// What an offer may choose from. Order and repeats in the lists don't matter.
pub data Terms {
  // The priorities that the order may have, in place of its own. There has to be at least one.
  priorities: List<Int>,
  // When its material may be released to the floor. The first release is always now, or when the
  // material arrives if that's later, and earlier times count as that one.
  releases: List<Int> = [],
  // The seconds to keep in hand before every promise.
  margin: Int = 0,
  // The date that the customer wants, if they gave one.
  wanted: Int? = none,
}

// The release becomes the order's material time.
pub data Plan { priority: Int, release: Int }

// What happens if the shop takes the order under one plan.
pub data Trial {
  plan: Plan,
  // For each open order, and then the new one.
  dates: Dates,
  // When the new order is finished, if the plan is safe.
  safe_finish: Int?,
  // How many of its pieces are finished by the wanted date less the margin, if a date is wanted.
  pieces_by_wanted: Int?,
}

pub data Choice {
  best: Trial,
  // The plans that were ruled out by a shortcut that's only tested.
  passed_over: ProofOnly<List<Plan>>,
}

spec fn is_in_range(trial: Trial) -> Bool {
  is_time(trial.plan.release) and if trial.safe_finish is some(finish) { is_time(finish) }
}

// A shop, and the order that it's asked to make an offer for.
pub data Request {
  plant: read Plant,
  orders: [Order],
  now: Int,
  // The open orders' dates without the new one.
  before: read Dates,
  order: read Order,
  terms: read Terms,
}

pub spec fn Request.is_valid(self) -> Bool {
  is_valid_shop(@plant, @orders, @now)
    and is_time(@now)
    and is_valid_order(@order, @plant)
    and can_be_running(@orders + [@order], @plant, @now)
    and @before.are_for(@orders.size)
    and are_valid_terms(@terms)
}

spec fn Request.is_sound(self, trial: Trial) -> Bool {
  is_in_range(trial)
    and trial.dates.are_for(@orders.size + 1)
    and (trial.safe_finish is not none)
      == is_safe(@orders, @order, @before, trial.dates, @terms.margin)
    and if trial.safe_finish is some(finish) {
      trial.dates.finishes[@orders.size] == :at(finish)
        and if needs_material(@order) { finish >= trial.plan.release }
    }
}

pub fn check_terms(terms: Terms) fails Problem {
  claim succeeds == are_valid_terms(terms)

  if terms.priorities.is_empty() { fail :no_priorities }
  if not is_time(terms.margin) { fail :bad_margin }
  if terms.releases.find_where(time => not is_time(time)) is some(index) {
    fail :bad_release(index)
  }

  if terms.wanted is some(date) and not is_time(date) { fail :bad_wanted_date }
}

// Finds the safe plan that ranks first, or if none is safe, the lowest priority at the last
// release.
pub fn Request.choose(self) -> Choice {
  proved require @is_valid()
  claim @is_possible(result.best)
  claim every plan: Plan {
    if is_allowed(plan, @order, @terms, @now) {
      if @try_plan(plan) returns trial { result.has_weighed(trial, @terms) }
    }
  }

  claim result.best.safe_finish is not none or every plan: Plan {
    if is_allowed(plan, @order, @terms, @now) {
      result.best.plan.priority <= plan.priority and result.best.plan.release >= plan.release
    }
  }

  first = max(@now, @order.material_at)
  releases = distinct([first] + @terms.releases.filter(time => time > first))
  priorities = distinct(@terms.priorities)
  last_resort = Plan { priority: priorities[0], release: releases[releases.size - 1] }
  prove every plan: Plan {
    is_allowed(plan, @order, @terms, @now)
      == (priorities.has(plan.priority) and releases.has(plan.release))
  }

  prove every release in releases { release <= last_resort.release }
  prove every priority in priorities { priority >= last_resort.priority }

  with_material = @orders_under(Plan { priority: @order.priority, release: @now })
  var shortcuts = Shortcuts.new(self, with_material, releases)
  opening =
    @attempt(Plan { priority: priorities[0], release: first }, [], edit shortcuts) else never
  var choice = Choice { best: opening, passed_over: proof_only([]) }
  for r, release in releases {
    invariant @is_possible(choice.best)
    invariant every plan: Plan {
      if is_allowed(plan, @order, @terms, @now) and releases[..r].has(plan.release) {
        if @try_plan(plan) returns trial { choice.has_weighed(trial, @terms) }
      }
    }

    invariant r < releases.size or rank(choice.best, @terms) <= rank_if_unsafe(last_resort)

    for p, priority in priorities {
      invariant @is_possible(choice.best)
      invariant every plan: Plan {
        if is_allowed(plan, @order, @terms, @now)
            and (releases[..r].has(plan.release)
              or (plan.release == release and priorities[..p].has(plan.priority))) {
          if @try_plan(plan) returns trial { choice.has_weighed(trial, @terms) }
        }
      }

      invariant r + 1 < releases.size
        or p == 0
        or rank(choice.best, @terms) <= rank_if_unsafe(last_resort)

      plan = Plan { priority, release }
      if plan != choice.best.plan {
        @weigh(plan, plan == last_resort, edit choice, edit shortcuts)
      }
    }
  }

  choice
}

// The trial is of a plan that the caller allows.
spec fn Request.is_possible(self, trial: Trial) -> Bool {
  is_allowed(trial.plan, @order, @terms, @now)
    and @is_sound(trial)
    and if @try_plan(trial.plan) returns plain { trial == plain }
}

// Unless its plan was passed over, the trial isn't a safe one that ranks ahead of the best.
spec fn Choice.has_weighed(self, trial: Trial, terms: Terms) -> Bool {
  @passed_over.has(trial.plan)
    or trial.safe_finish is none
    or (is_in_range(@best)
      and is_in_range(trial)
      and is_time(terms.margin)
      and rank(@best, terms) <= rank(trial, terms))
}

// Makes `plan` the best if it ranks ahead. The last resort is the one to show if none is safe.
fn Request.weigh(
  self,
  plan: Plan,
  is_last_resort: Bool,
  edit choice: Choice,
  edit shortcuts: Shortcuts,
) {
  proved require @is_valid()
    and is_allowed(plan, @order, @terms, @now)
    and @is_possible(choice.best)
  proved require identical(shortcuts.request, self)
  claim @is_possible(choice.best)
    and if @try_plan(plan) returns trial { choice.has_weighed(trial, @terms) }
  claim rank(choice.best, @terms) <= rank((old choice).best, @terms)
  claim every other in (old choice).passed_over { choice.passed_over.has(other) }
  claim if is_last_resort { rank(choice.best, @terms) <= rank_if_unsafe(plan) }

  var deadlines = List<Deadline>()
  if not is_last_resort or choice.best.safe_finish is not none {
    latest = latest_finish(plan, choice.best, @terms) else return
    if plan.release > latest and @order.unstarted_pieces() > 0 { return }
    if shortcuts.is_repeat(plan) { return choice.pass_over(plan) }
    deadlines = @deadlines(latest)
    deadlines.sort_by_int(deadline => deadline.time)
    if shortcuts.fails_on_branch(plan, deadlines) { return choice.pass_over(plan) }
  }

  trial = @attempt(plan, deadlines, edit shortcuts) else return
  if rank(trial, @terms) < rank(choice.best, @terms) { choice.best = trial }
}

fn Choice.pass_over(edit self, plan: Plan) { @passed_over = proof_only(@passed_over + [plan]) }

// How late the order could be finished under `plan`, for that to be safe and rank ahead of `best`.
// It's none if `plan` can't, however soon that is.
fn latest_finish(plan: Plan, best: Trial, terms: Terms) -> Int? {
  proved require is_in_range(best) and are_valid_terms(terms)

  finish = best.safe_finish else return max_time - terms.margin
  if terms.wanted is some(date) and finish + terms.margin <= date {
    if plan.priority > best.plan.priority { return none }
    if plan.priority < best.plan.priority { return date - terms.margin }
  }

  wins_a_tie = (plan.priority, plan.release) < (best.plan.priority, best.plan.release)
  if wins_a_tie { finish } else { finish - 1 }
}

// Returns each number once, from the lowest up.
fn distinct(numbers: [Int]) -> List<Int> {
  claim every number: Int { result.has(number) == numbers.has(number) }
  claim result.is_empty() == numbers.is_empty()
  claim every later in 0..result.size {
    every earlier in 0..later { result[earlier] <= result[later] }
  }

  var sorted = numbers.sorted()
  sorted.dedup()
  sorted
}

// Tries a plan, but gives up if it misses a deadline.
fn Request.attempt(self, plan: Plan, deadlines: [Deadline], edit shortcuts: Shortcuts) -> Trial? {
  proved require @is_valid() and is_time(plan.release)
  proved require every deadline in deadlines { deadline.order <= @orders.size }
  claim result is not none or not deadlines.is_empty()
  claim if result is some(trial) { trial.plan == plan and @is_sound(trial) }
  claim if @try_plan(plan) returns plain {
    if result is some(trial) {
      trial == plain
    } else {
      any deadline in deadlines { not is_met_by(plain.dates, deadline) }
    }
  }

  all = @orders_under(plan)
  var simulation = Simulation.new(@plant, all, @now)
  is_in_time = simulation.play_out(deadlines)
  shortcuts.note(plan, simulation.floor)
  if is_in_time { @trial_from(plan, simulation.floor) } else { none }
}

// What a plan comes to with no shortcuts, which is what the claims about offers go by.
pub fn Request.try_plan(self, plan: Plan) -> Trial {
  proved require @is_valid() and is_time(plan.release)
  claim result.plan == plan and @is_sound(result)

  @trial_from(plan, dispatch.simulate_shop(@plant, @orders_under(plan), @now))
}

// `orders` has the open ones, and then the new one with the plan's priority and release.
pub spec fn Request.is_planned(self, orders: [Order], plan: Plan) -> Bool {
  orders == @orders + [Order { ..@order, priority: plan.priority, material_at: plan.release }]
}

pub fn Request.orders_under(self, plan: Plan) -> List<Order> {
  proved require @is_valid() and is_time(plan.release)
  claim is_valid_shop(@plant, result, @now) and can_be_running(result, @plant, @now)
  claim @is_planned(result, plan)

  planned = Order { ..@order, priority: plan.priority, material_at: plan.release }

  // The order was checked once, and no plan changes what was checked.
  proof planning.still_fits(@plant, @orders, @now, @order, planned)
  @orders + [planned]
}

fn Request.trial_from(self, plan: Plan, floor: Floor) -> Trial {
  proved require @is_valid() and is_time(plan.release)
  proved require floor.is_over() and @is_planned(floor.orders, plan) and floor.opened_at == @now
  claim result.plan == plan and @is_sound(result)

  dates = floor.dates()
  proof parts_are_there(floor)
  proof if dates.finishes[@orders.size] is :at(time) {
    planning.waits_for_material(runs_of(floor.stations), floor.orders, @orders.size, time)
  }

  var pieces_by_wanted: Int? = none
  if @terms.wanted is some(date) {
    pieces_by_wanted = shipment.pieces_by(floor, @orders.size, @now, date - @terms.margin)
  }

  Trial { plan, dates, safe_finish: @safe_finish(dates), pieces_by_wanted }
}

fn Request.safe_finish(self, after: Dates) -> Int? {
  proved require @is_valid() and after.are_for(@orders.size + 1)
  claim (result is not none) == is_safe(@orders, @order, @before, after, @terms.margin)
  claim if result is some(finish) { after.finishes[@orders.size] == :at(finish) }

  // The date to promise is the finish plus the margin, and has to be in range.
  if promises.first_missed(@deadlines(max_time - @terms.margin), after) is not none { return none }
  after.date_of(@orders.size, :whole)
}

// What a plan has to meet for its booking to be accepted, with the new order finished by `latest`.
pub fn Request.deadlines(self, latest: Int) -> List<Deadline> {
  proved require @is_valid()
  claim every deadline in result { deadline.order <= @orders.size }
  claim every after: Dates {
    if after.are_for(@orders.size + 1) {
      result.all(deadline => is_met_by(after, deadline))
        == (is_done_by(date_in(after, @orders.size, :whole), latest)
          and keeps(promise_of(@order, :part), date_in(after, @orders.size, :part), @terms.margin)
          and spares(@orders.size, @orders, @before, after, @terms.margin))
    }
  }

  promises.open_deadlines(@orders, @before, @terms.margin)
    + promises.own_deadlines(@order, @orders.size, latest, @terms.margin)
}

// The wanted date if `finish` meets it, or else the earliest that leaves the margin in hand.
pub fn date_to_promise(finish: Int, terms: Terms) -> Int {
  proved require is_time(finish) and is_time(terms.margin)

  earliest = finish + terms.margin
  if terms.wanted is some(date) and earliest <= date { date } else { earliest }
}

// The lowest goes first: those that meet the wanted date, then the other safe ones, then the rest.
fn rank(trial: Trial, terms: Terms) -> (Int, Int, Int, Int) {
  proved require is_in_range(trial) and is_time(terms.margin)

  Plan { priority, release } = trial.plan
  finish = trial.safe_finish else return rank_if_unsafe(trial.plan)
  is_in_time = terms.wanted is some(date) and finish + terms.margin <= date
  if is_in_time { (0, priority, finish, release) } else { (1, finish, priority, release) }
}

fn rank_if_unsafe(plan: Plan) -> (Int, Int, Int, Int) {
  proved require is_time(plan.release)

  (2, plan.priority, -plan.release, 0)
}
