// Tries an order at each priority and release that the caller allows, and picks the plan to offer.

import ./checks { Problem, is_time, max_time }
import ./delays
import ./dispatch
import ./floor { Finish }
import ./orders { Order }
import ./plant { Plant }

// What an offer may choose from. Order and repeats in the lists don't matter.
pub data Terms {
  // The priorities that the order may have, in place of its own. There has to be at least one.
  priorities: List<Int>,
  // When its material may be released to the floor. The first release is always now, or when the
  // material arrives if that's later, and earlier times count as that one.
  releases: List<Int> = [],
  // The seconds to keep in hand before every promise.
  margin: Int = 0,
}

// The release becomes the order's material time.
pub data Plan { priority: Int, release: Int }

// What happens if the shop takes the order under one plan.
pub data Trial {
  plan: Plan,
  // For each open order, and then the new one.
  finishes: List<Finish>,
  // When the new order is finished, if the plan is safe.
  safe_finish: Int?,
}

pub fn check_terms(terms: Terms) fails Problem {
  if terms.priorities.is_empty() { fail :no_priorities }
  if not is_time(terms.margin) { fail :bad_margin }
  if terms.releases.find_where(time => not is_time(time)) is some(index) {
    fail :bad_release(index)
  }
}

// Returns the safe plan that ranks first, or if none is safe, the lowest priority at the last
// release. `before` has the open orders' finishes without the new one.
pub fn best_trial(
  plant: Plant,
  orders: [Order],
  now: Int,
  before: [Finish],
  order: Order,
  terms: Terms,
) -> Trial {
  first = max(now, order.material_at)
  releases = distinct([first] + terms.releases.filter(time => time > first))
  priorities = distinct(terms.priorities)

  var best: Trial? = none
  for release in releases {
    for priority in priorities {
      planned = Order { ..order, priority, material_at: release }
      finishes = dispatch.run_forward(plant, orders + [planned], now).finishes()
      trial = Trial {
        plan: Plan { priority, release },
        finishes,
        safe_finish: safe_finish(orders, before, finishes, terms.margin),
      }

      if best is some(leader) and not goes_before(trial, leader) { continue }
      best = trial
    }
  }

  best else never
}

// Returns each number once, from the lowest up.
fn distinct(numbers: [Int]) -> List<Int> {
  var sorted = numbers.sorted()
  sorted.dedup()
  sorted
}

fn safe_finish(orders: [Order], before: [Finish], after: [Finish], margin: Int) -> Int? {
  :at(finish) = after[orders.size] else return none
  if finish > max_time - margin { return none }
  if delays.first_harmed(orders, before, after[..orders.size], margin) is not none { return none }
  finish
}

fn goes_before(a: Trial, b: Trial) -> Bool { rank(a) < rank(b) }

// The lowest goes first.
fn rank(trial: Trial) -> (Int, Int, Int, Int) {
  Plan { priority, release } = trial.plan
  finish = trial.safe_finish else return (1, priority, -release, 0)
  (0, finish, priority, release)
}
