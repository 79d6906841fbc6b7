// Which plans may be offered, and which of two is better. Only claims use these.

import ./checks { is_time, max_time }
import ./dates { Dates }
import ./harm { date_in, is_done_by, keeps, promise_of, spares }
import ./offers { Plan, Terms, Trial }
import ./orders { Order }

pub spec fn are_valid_terms(terms: Terms) -> Bool {
  terms.priorities.size > 0
    and is_time(terms.margin)
    and every time in terms.releases { is_time(time) }
    and if terms.wanted is some(date) { is_time(date) }
}

pub spec fn is_allowed(plan: Plan, order: Order, terms: Terms, now: Int) -> Bool {
  first = max(now, order.material_at)
  terms.priorities.has(plan.priority)
    and (plan.release == first or (plan.release > first and terms.releases.has(plan.release)))
}

// `after` has the open orders' dates, and then the new one's.
pub spec fn is_safe(
  orders: [Order],
  order: Order,
  before: Dates,
  after: Dates,
  margin: Int,
) -> Bool {
  is_done_by(date_in(after, orders.size, :whole), max_time - margin)
    and keeps(promise_of(order, :part), date_in(after, orders.size, :part), margin)
    and spares(orders.size, orders, before, after, margin)
}

pub spec fn meets_wanted(finish: Int, terms: Terms) -> Bool {
  terms.wanted is some(date) and finish <= date - terms.margin
}

// Both plans are safe.
pub spec fn ranks_ahead(a: Plan, a_finish: Int, b: Plan, b_finish: Int, terms: Terms) -> Bool {
  if meets_wanted(a_finish, terms) != meets_wanted(b_finish, terms) {
    return meets_wanted(a_finish, terms)
  }

  if meets_wanted(a_finish, terms) and a.priority != b.priority { return a.priority < b.priority }
  if a_finish != b_finish { return a_finish < b_finish }
  if a.priority != b.priority { return a.priority < b.priority }
  a.release < b.release
}

// The trial is safe, and ranks ahead of `best` if that's safe too.
pub spec fn beats(trial: Trial, best: Trial?, terms: Terms) -> Bool {
  finish = trial.safe_finish else return false
  other = best else return true
  if other.safe_finish is some(time) { ranks_ahead(trial.plan, finish, other.plan, time, terms) }
}

// Some of the order's pieces haven't started, and so wait for its release.
pub spec fn needs_material(order: Order) -> Bool {
  order.started.sum(lot => lot.pieces) + order.running.sum(lot => lot.pieces) < order.pieces
}
