// Rules about several calls, which are proved for every shop and order.

import ./shopsim { Quote, Schedule, Shop }
import ./src/checks { is_time }
import ./src/dates { Dates }
import ./src/harm {
  are_the_delays, are_the_undated, date_in, is_first_undated_promise, is_harmed, keeps,
  no_undated_promise, promise_of, spares,
}
import ./src/offers { Plan, Terms }
import ./src/orders { Order, Shipment }
import ./src/proofs/planning
import ./src/ranking { is_allowed, is_safe, meets_wanted, ranks_ahead }
import ./src/search
import ./src/stock { arrived }

fn dates_in(schedule: Schedule) -> Dates {
  Dates { finishes: schedule.finishes, part_dates: schedule.part_dates }
}

// `after` has the open orders' dates, and then the new one's.
spec fn is_quote_for(quote: Quote, orders: [Order], before: Dates, after: Dates) -> Bool {
  are_the_delays(quote.delays, quote.part_delays, orders.size, orders, before, after)
    and are_the_undated(quote.undated, orders, before)
    and quote.finish == after.finishes[orders.size]
    and quote.part_date == after.part_dates[orders.size]
}

// A quote says exactly what the schedule becomes if its order is then accepted.
pub fn is_quote_kept(shop: Shop, order: Order) -> ProofOnly<Bool> {
  claim if succeeds { result }

  quote = shop.quote(order)
  before = dates_in(shop.schedule())

  var accepted = copy shop
  accepted.add_order(order)
  after = dates_in(accepted.schedule())

  proof_only(is_quote_for(quote, shop.orders, before, after))
}

// An order that could be added is booked just if it would keep its promises, and is known to harm
// nobody. If not, the first reason that applies is given.
pub fn is_booking_right(shop: Shop, order: Order, margin: Int) -> ProofOnly<Bool> {
  claim if succeeds { result }

  before = dates_in(shop.schedule())
  var added = copy shop
  added.add_order(order)
  after = dates_in(added.schedule())

  count = shop.orders.size
  spec can_tell = is_time(margin)
    and order.promised is not none
    and no_undated_promise(count, shop.orders, before)
  spec is_in_time = keeps(order.promised, date_in(after, count, :whole), margin)
  spec is_part_in_time = keeps(promise_of(order, :part), date_in(after, count, :part), margin)

  var booked = copy shop
  booked.book(order, margin) catch problem {
    return proof_only(
      match problem {
        :bad_margin => not is_time(margin)
        :no_promise => is_time(margin) and order.promised is none
        :undated_promise(id) => is_time(margin)
          and order.promised is not none
          and is_first_undated_promise(id, shop.orders, before)
        :misses_promise => can_tell and not is_in_time
        :misses_part_promise => can_tell and is_in_time and not is_part_in_time
        :harms_order(id) => can_tell
          and is_in_time
          and is_part_in_time
          and any i, harmed in shop.orders {
            harmed.id == id
              and is_harmed(i, shop.orders, before, after, margin)
              and spares(i, shop.orders, before, after, margin)
          }
        else => false
      }
    )
  }

  proof_only(
    can_tell
      and is_in_time
      and is_part_in_time
      and spares(count, shop.orders, before, after, margin)
  )
}

// Whatever the margin, a booking lets no customer down, over a whole order or a part. A shipment
// that had a date or a promise has a date before and after. If it was on time it still is, and if
// it was late it's no later. The new order has a promise, and is on time too.
pub fn is_nobody_let_down(
  shop: Shop,
  order: Order,
  margin: Int,
  shipment: Shipment,
) -> ProofOnly<Bool> {
  claim if succeeds { result }

  before = dates_in(shop.schedule())
  var booked = copy shop
  booked.book(order, margin)
  after = dates_in(booked.schedule())

  // It follows from the rule that `book` goes by, which is about both shipments at once.
  prove no_undated_promise(shop.orders.size, shop.orders, before)
  prove spares(shop.orders.size, shop.orders, before, after, margin)

  spec is_on_time = order.promised is not none
    and keeps(promise_of(order, shipment), date_in(after, shop.orders.size, shipment), 0)
  spec are_others_kept = every i, other in shop.orders {
    if promise_of(other, shipment) is not none or date_in(before, i, shipment) is not none {
      date_in(before, i, shipment) is some(was)
        and date_in(after, i, shipment) is some(time)
        and if promise_of(other, shipment) is some(date) { time <= max(was, date) }
    }
  }

  proof_only(is_on_time and are_others_kept)
}

// With good data, an offer is refused just if there is an undated promise, and names the first.
pub fn is_offer_refused_rightly(shop: Shop, order: Order, terms: Terms) -> ProofOnly<Bool> {
  claim if succeeds { result }

  offers.check_terms(terms)
  _ = shop.quote(order)
  before = dates_in(shop.schedule())
  _ = shop.offer(order, terms) catch problem {
    return proof_only(
      problem is :undated_promise(id) and is_first_undated_promise(id, shop.orders, before)
    )
  }

  proof_only(no_undated_promise(shop.orders.size, shop.orders, before))
}

// The rules about offers also call `plain_trial` on the plan that they're about, since the prover
// only uses a function's claims where it's known to return.

fn planned(order: Order, plan: Plan) -> Order {
  Order { ..order, priority: plan.priority, material_at: plan.release }
}

fn schedule_with(shop: Shop, order: Order) -> Schedule {
  var added = copy shop
  added.add_order(order)
  added.schedule()
}

// An offer is one of the caller's plans, and is safe. Its quote, its date to promise and its count
// of pieces are that plan's.
pub fn is_offer_right(shop: Shop, order: Order, terms: Terms) -> ProofOnly<Bool> {
  claim if succeeds { result }

  :offer(offer) = shop.offer(order, terms) else return proof_only(true)
  plan = Plan { priority: offer.priority, release: offer.release }
  chosen = planned(order, plan)
  quote = shop.quote(chosen)
  before = dates_in(shop.schedule())
  after = schedule_with(shop, chosen)
  request = shop.request(before, order, terms)
  trial = request.plain_trial(plan)
  prove trial.dates == dates_in(after)
  prove trial == search.choose(request).best
  prove offer.quote == quote
  prove offer.pieces_by_wanted == trial.pieces_by_wanted

  proof_only(
    is_allowed(plan, order, terms, request.now)
      and is_safe(shop.orders, order, before, dates_in(after), terms.margin)
      and offer.quote == quote
      and quote.finish is :at(finish)
      and (if meets_wanted(finish, terms) {
        offer.promise == terms.wanted
      } else {
        offer.promise == finish + terms.margin
      })
      and if terms.wanted is some(date) {
        offer.pieces_by_wanted is some(pieces)
          and pieces
            == if date - terms.margin < request.now {
              0
            } else {
              arrived(
                after.runs,
                shop.orders + [chosen],
                shop.orders.size,
                order.steps.size,
                date - terms.margin,
              )
            }
      } else {
        offer.pieces_by_wanted is none
      }
  )
}

// If any of the caller's plans is safe, there's an offer, and that plan doesn't rank ahead of it.
// That leaves out the plans that are passed over, since it's only tested that they couldn't win.
pub fn is_offer_best(shop: Shop, order: Order, terms: Terms, rival: Plan) -> ProofOnly<Bool> {
  claim if succeeds { result }

  answer = shop.offer(order, terms)
  before = dates_in(shop.schedule())
  after = dates_in(schedule_with(shop, planned(order, rival)))
  request = shop.request(before, order, terms)
  trial = request.plain_trial(rival)
  prove trial.dates == after
  choice = search.choose(request)
  best = choice.best
  prove (answer is :offer(_)) == (best.safe_finish is not none)

  proof_only(
    if is_allowed(rival, order, terms, request.now)
        and not choice.passed_over.has(rival)
        and is_safe(shop.orders, order, before, after, terms.margin) {
      answer is :offer(offer)
        and offer.quote.finish is :at(finish)
        and after.finishes[shop.orders.size] is :at(rival_finish)
        and not ranks_ahead(
          rival,
          rival_finish,
          Plan { priority: offer.priority, release: offer.release },
          finish,
          terms,
        )
    }
  )
}

// With no offer, the quote that's given is for the lowest priority at the last release.
pub fn is_obstacle_shown(shop: Shop, order: Order, terms: Terms, plan: Plan) -> ProofOnly<Bool> {
  claim if succeeds { result }

  :no_safe_plan(shown) = shop.offer(order, terms) else return proof_only(true)
  quote = shop.quote(planned(order, plan))
  before = dates_in(shop.schedule())
  request = shop.request(before, order, terms)
  trial = request.plain_trial(plan)
  best = search.choose(request).best
  prove best.safe_finish is none
  prove if best.plan == plan { best == trial }
  prove if best.plan == plan { shown == quote }

  proof_only(
    if is_allowed(plan, order, terms, request.now)
        and terms.priorities.all(priority => plan.priority <= priority)
        and terms.releases.all(release => release <= plan.release) {
      shown == quote
    }
  )
}

// An offer that's booked straight away is accepted, and the schedule is then as its quote said.
// This takes as given that an order's promise doesn't move any date, which is only tested.
pub fn is_offer_kept(shop: Shop, order: Order, terms: Terms) -> ProofOnly<Bool> {
  claim if succeeds { result }

  :offer(offer) = shop.offer(order, terms) else return proof_only(true)
  chosen = planned(order, Plan { priority: offer.priority, release: offer.release })
  promised = Order { ..chosen, promised: offer.promise }
  before = dates_in(shop.schedule())
  request = shop.request(before, order, terms)
  trial = request.plain_trial(Plan { priority: offer.priority, release: offer.release })

  proof planning.still_fits(request.plant, shop.orders, request.now, order, promised)
  without_promise = schedule_with(shop, chosen) catch _ { return proof_only(false) }
  with_promise = schedule_with(shop, promised) catch _ { return proof_only(false) }
  if dates_in(with_promise) != dates_in(without_promise) { return proof_only(true) }
  prove trial.dates == dates_in(with_promise)
  best = search.choose(request).best
  prove best.plan == trial.plan
  prove trial == best
  prove no_undated_promise(shop.orders.size, shop.orders, before)
  prove trial.safe_finish is some(finish) and finish + terms.margin <= offer.promise
  prove is_safe(shop.orders, order, before, dates_in(with_promise), terms.margin)

  var booked = copy shop
  booked.book(promised, terms.margin) catch problem {
    // Each reason is ruled out by itself, which is quicker than all at once.
    prove problem is not :undated_promise(_)
    prove problem is not :misses_promise
    prove problem is not :misses_part_promise
    prove problem is not :harms_order(_)
    return proof_only(false)
  }

  after = dates_in(booked.schedule())

  proof_only(is_quote_for(offer.quote, shop.orders, before, after))
}
