// The plans that a caller allows for an order, and what each comes to. search.stet picks the one to
// offer.

import ./checks { Problem, is_time, is_valid_order, is_valid_shop, max_time }
import ./dates { Dates, Deadline }
import ./dispatch
import ./floor { Floor, parts_are_there }
import ./harm { date_in, is_done_by, is_met_by, keeps, promise_of, spares }
import ./orders { Order }
import ./plant { Plant }
import ./promises
import ./proofs/counting { runs_of }
import ./proofs/planning
import ./ranking { are_valid_terms, is_allowed, is_safe, needs_material }
import ./shipment
import ./under_way { can_be_running }

// What an offer may choose from. Order and repeats in the lists don't matter.
pub data Terms {
  // The priorities that the order may have, in place of its own. There has to be at least one.
  priorities: List<Int>,
  // When its material may be released to the floor. The first release is always now, or when the
  // material arrives if that's later, and earlier times count as that one.
  releases: List<Int> = [],
  // The seconds to keep in hand before every promise.
  margin: Int = 0,
  // The date that the customer wants, if they gave one.
  wanted: Int? = none,
}

// The release becomes the order's material time.
pub data Plan { priority: Int, release: Int }

// What happens if the shop takes the order under one plan.
pub data Trial {
  plan: Plan,
  // For each open order, and then the new one.
  dates: Dates,
  // When the new order is finished, if the plan is safe.
  safe_finish: Int?,
  // How many of its pieces are finished by the wanted date less the margin, if a date is wanted.
  pieces_by_wanted: Int?,
}

spec fn is_in_range(trial: Trial) -> Bool {
  is_time(trial.plan.release) and if trial.safe_finish is some(finish) { is_time(finish) }
}

// A shop, and the order that it's asked to make an offer for.
pub data Request {
  plant: read Plant,
  orders: [Order],
  now: Int,
  // The open orders' dates without the new one.
  before: read Dates,
  order: read Order,
  terms: read Terms,
}

pub spec fn Request.is_valid(self) -> Bool {
  is_valid_shop(@plant, @orders, @now)
    and is_time(@now)
    and is_valid_order(@order, @plant)
    and can_be_running(@orders + [@order], @plant, @now)
    and @before.are_for(@orders.size)
    and are_valid_terms(@terms)
}

pub spec fn Request.allows(self, plan: Plan) -> Bool { is_allowed(plan, @order, @terms, @now) }

// The trial is what one of the caller's plans comes to.
pub spec fn Request.is_possible(self, trial: Trial) -> Bool {
  @allows(trial.plan)
    and @is_sound(trial)
    and if @plain_trial(trial.plan) returns plain { trial == plain }
}

pub spec fn Request.is_sound(self, trial: Trial) -> Bool {
  is_in_range(trial)
    and trial.dates.are_for(@orders.size + 1)
    and (trial.safe_finish is not none)
      == is_safe(@orders, @order, @before, trial.dates, @terms.margin)
    and if trial.safe_finish is some(finish) {
      trial.dates.finishes[@orders.size] == :at(finish)
        and if needs_material(@order) { finish >= trial.plan.release }
    }
}

pub fn check_terms(terms: Terms) fails Problem {
  claim succeeds == are_valid_terms(terms)

  if terms.priorities.is_empty() { fail :no_priorities }
  if not is_time(terms.margin) { fail :bad_margin }
  if terms.releases.find_where(time => not is_time(time)) is some(index) {
    fail :bad_release(index)
  }

  if terms.wanted is some(date) and not is_time(date) { fail :bad_wanted_date }
}

// What a plan comes to with no shortcuts, which is what the claims about offers go by.
pub fn Request.plain_trial(self, plan: Plan) -> Trial {
  proved require @is_valid() and is_time(plan.release)
  claim result.plan == plan and @is_sound(result)

  @judge(plan, dispatch.simulate_shop(@plant, @orders_under(plan), @now))
}

// `orders` has the open ones, and then the new one with the plan's priority and release.
pub spec fn Request.is_planned(self, orders: [Order], plan: Plan) -> Bool {
  orders == @orders + [Order { ..@order, priority: plan.priority, material_at: plan.release }]
}

pub fn Request.orders_under(self, plan: Plan) -> List<Order> {
  proved require @is_valid() and is_time(plan.release)
  claim is_valid_shop(@plant, result, @now) and can_be_running(result, @plant, @now)
  claim @is_planned(result, plan)

  planned = Order { ..@order, priority: plan.priority, material_at: plan.release }

  // The order was checked once, and no plan changes what was checked.
  proof planning.still_fits(@plant, @orders, @now, @order, planned)
  @orders + [planned]
}

// Reads off a plan's dates once its simulation is over, and decides whether it's safe.
pub fn Request.judge(self, plan: Plan, floor: Floor) -> Trial {
  proved require @is_valid() and is_time(plan.release)
  proved require floor.is_over() and @is_planned(floor.orders, plan) and floor.opened_at == @now
  claim result.plan == plan and @is_sound(result)

  dates = floor.dates()
  proof parts_are_there(floor)
  proof if dates.finishes[@orders.size] is :at(time) {
    planning.waits_for_material(runs_of(floor.stations), floor.orders, @orders.size, time)
  }

  var pieces_by_wanted: Int? = none
  if @terms.wanted is some(date) {
    pieces_by_wanted = shipment.pieces_by(floor, @orders.size, @now, date - @terms.margin)
  }

  Trial { plan, dates, safe_finish: @safe_finish(dates), pieces_by_wanted }
}

fn Request.safe_finish(self, after: Dates) -> Int? {
  proved require @is_valid() and after.are_for(@orders.size + 1)
  claim (result is not none) == is_safe(@orders, @order, @before, after, @terms.margin)
  claim if result is some(finish) { after.finishes[@orders.size] == :at(finish) }

  // The date to promise is the finish plus the margin, and has to be in range.
  if promises.first_missed(@deadlines(max_time - @terms.margin), after) is not none { return none }
  after.date_of(@orders.size, :whole)
}

// What a plan has to meet for its booking to be accepted, with the new order finished by `latest`.
pub fn Request.deadlines(self, latest: Int) -> List<Deadline> {
  proved require @is_valid()
  claim every deadline in result { deadline.order <= @orders.size }
  claim every after: Dates {
    if after.are_for(@orders.size + 1) {
      result.all(deadline => is_met_by(after, deadline))
        == (is_done_by(date_in(after, @orders.size, :whole), latest)
          and keeps(promise_of(@order, :part), date_in(after, @orders.size, :part), @terms.margin)
          and spares(@orders.size, @orders, @before, after, @terms.margin))
    }
  }

  promises.open_deadlines(@orders, @before, @terms.margin)
    + promises.own_deadlines(@order, @orders.size, latest, @terms.margin)
}

// The wanted date if `finish` meets it, or else the earliest that leaves the margin in hand.
pub fn date_to_promise(finish: Int, terms: Terms) -> Int {
  proved require is_time(finish) and is_time(terms.margin)

  earliest = finish + terms.margin
  if terms.wanted is some(date) and earliest <= date { date } else { earliest }
}
