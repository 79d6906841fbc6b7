// Tries an order at each priority and release that the caller allows, and picks the plan to offer.

import ./checks { Problem, is_time, max_time }
import ./delays
import ./dispatch
import ./floor { Finish, Floor }
import ./orders { Order }
import ./plant { Plant }

// What an offer may choose from. Order and repeats in the lists don't matter.
pub data Terms {
  // The priorities that the order may have, in place of its own. There has to be at least one.
  priorities: List<Int>,
  // When its material may be released to the floor. The first release is always now, or when the
  // material arrives if that's later, and earlier times count as that one.
  releases: List<Int> = [],
  // The seconds to keep in hand before every promise.
  margin: Int = 0,
  // The date that the customer wants, if they gave one.
  wanted: Int? = none,
}

// The release becomes the order's material time.
pub data Plan { priority: Int, release: Int }

// What happens if the shop takes the order under one plan.
pub data Trial {
  plan: Plan,
  // For each open order, and then the new one.
  finishes: List<Finish>,
  // When the new order is finished, if the plan is safe.
  safe_finish: Int?,
  // How many of its pieces are finished by the wanted date less the margin, if a date is wanted.
  pieces_by_wanted: Int?,
}

pub fn check_terms(terms: Terms) fails Problem {
  if terms.priorities.is_empty() { fail :no_priorities }
  if not is_time(terms.margin) { fail :bad_margin }
  if terms.releases.find_where(time => not is_time(time)) is some(index) {
    fail :bad_release(index)
  }

  if terms.wanted is some(date) and not is_time(date) { fail :bad_wanted_date }
}

// Returns the safe plan that ranks first, or if none is safe, the lowest priority at the last
// release. `before` has the open orders' finishes without the new one.
pub fn best_trial(
  plant: Plant,
  orders: [Order],
  now: Int,
  before: [Finish],
  order: Order,
  terms: Terms,
) -> Trial {
  first = max(now, order.material_at)
  releases = distinct([first] + terms.releases.filter(time => time > first))
  priorities = distinct(terms.priorities)

  var best: Trial? = none
  for release in releases {
    // Material that's released after the date to promise can't be finished any sooner. If all of
    // the pieces have started, a later release changes nothing, and so loses the tie.
    if best?.safe_finish is some(finish) and release > date_to_promise(finish, terms) { break }

    for priority in priorities {
      trial = try_plan(plant, orders, now, before, order, terms, Plan { priority, release })
      if best is some(leader) and rank(leader, terms) <= rank(trial, terms) { continue }
      best = trial
    }
  }

  best else never
}

// Returns each number once, from the lowest up.
fn distinct(numbers: [Int]) -> List<Int> {
  var sorted = numbers.sorted()
  sorted.dedup()
  sorted
}

fn try_plan(
  plant: Plant,
  orders: [Order],
  now: Int,
  before: [Finish],
  order: Order,
  terms: Terms,
  plan: Plan,
) -> Trial {
  all = orders + [Order { ..order, priority: plan.priority, material_at: plan.release }]
  floor = dispatch.run_forward(plant, all, now)
  finishes = floor.finishes()
  Trial {
    plan,
    finishes,
    safe_finish: safe_finish(orders, before, finishes, terms.margin),
    pieces_by_wanted: terms.wanted.map(
      date => pieces_by(floor, orders.size, now, date - terms.margin)
    ),
  }
}

// Counts an order's pieces that are finished by `time`. Those that were done already are finished
// `now`, as a whole order would be.
fn pieces_by(floor: Floor, order: Size, now: Int, time: Int) -> Int {
  if time < now { return 0 }

  steps = floor.orders[order].steps.size
  var pieces = 0
  for lot in floor.orders[order].started {
    if lot.steps_done == steps and lot.ready_at <= time { pieces += lot.pieces }
  }

  for station in floor.stations {
    for run in station.runs {
      end = run.end else continue
      if end > time { continue }
      for portion in run.portions {
        if portion.order == order and portion.step == steps - 1 { pieces += portion.pieces }
      }
    }
  }

  pieces
}

fn safe_finish(orders: [Order], before: [Finish], after: [Finish], margin: Int) -> Int? {
  :at(finish) = after[orders.size] else return none
  if finish > max_time - margin { return none }
  if delays.first_harmed(orders, before, after[..orders.size], margin) is not none { return none }
  finish
}

// The wanted date if `finish` meets it, or else the earliest that leaves the margin in hand.
pub fn date_to_promise(finish: Int, terms: Terms) -> Int {
  earliest = finish + terms.margin
  if terms.wanted is some(date) and earliest <= date { date } else { earliest }
}

// The lowest goes first: those that meet the wanted date, then the other safe ones, then the rest.
fn rank(trial: Trial, terms: Terms) -> (Int, Int, Int, Int) {
  Plan { priority, release } = trial.plan
  finish = trial.safe_finish else return (2, priority, -release, 0)
  is_in_time = terms.wanted is some(date) and finish + terms.margin <= date
  if is_in_time { (0, priority, finish, release) } else { (1, finish, priority, release) }
}
