// Runs a machine shop forward, to tell when an order could ship and which others it would delay.
// Times are in seconds since 1970, as a time_t is.

// A panic would abort the quoting program, so every one has to be ruled out.
must not panic

import ./src/checks { Problem, is_valid_order, is_valid_plant, is_valid_shop }
import ./src/dates { Dates, Finish }
import ./src/delays { Delay, PartDelay }
import ./src/dispatch
import ./src/floor { parts_are_there }
import ./src/harm { is_done_by, no_undated_promise }
import ./src/labor { gets_its_labor, never_overlap }
import ./src/machines { Run }
import ./src/offers { Request, Terms, Trial }
import ./src/operators { Stint, may_work }
import ./src/orders { Order }
import ./src/plant { Plant }
import ./src/promises
import ./src/proofs/counting
import ./src/proofs/staffing
import ./src/proofs/totals
import ./src/ranking { are_valid_terms }
import ./src/rules { belongs_on, fits_in, has_one_recipe, is_set_up, starts }
import ./src/running
import ./src/search
import ./src/stock {
  forever, has_done, has_parts, is_part_never_ready, is_part_ready_at, is_ready_at, is_stuck_at,
  makes_nothing_up,
}
import ./src/under_way {
  can_be_running, has_running_lot, is_under_way, named_operators_stay, opens_with_its_lots,
}

// The real shop at one moment, with its open orders.
pub type Shop { now: Int, plant: Plant, pub readonly orders: List<Order> }
  claim is_valid_shop(@plant, @orders, @now)
  claim can_be_running(@orders, @plant, @now)

// What the shop will do, from now until its orders are finished or its shifts run out.
pub data Schedule {
  // For each order, as they were added.
  finishes: List<Finish>,
  // For each machine, in order of time.
  runs: List<List<Run>>,
  // For each operator, in order of time.
  stints: List<List<Stint>>,
  // For each order, the first second when as many pieces are finished as its part promise has. It's
  // none if there's no part promise, or if the shifts run out first.
  part_dates: List<Int?>,
}

// What would happen if the shop took a new order.
pub data Quote {
  // When the new order would be ready.
  finish: Finish,
  // Each open order that would be finished later, as they were added.
  delays: List<Delay>,
  // The ids of open orders that can't be finished in the given shifts even without the new order,
  // so that there's no telling whether it would delay them.
  undated: List<Int>,
  // When the new order's promised part would be ready, if it has one and the shifts don't run out.
  part_date: Int?,
  // Each open order whose promised part would be finished later, as they were added.
  part_delays: List<PartDelay>,
}

// A plan that breaks no promise. To take it up, book the order with this priority, with `release`
// as its `material_at` and `promise` as its `promised`, and with the same margin.
pub data Offer {
  priority: Int,
  release: Int,
  // The date to promise.
  promise: Int,
  // The order's ordinary quote, with that priority and release.
  quote: Quote,
  // With a wanted date, how many pieces are finished by then less the margin, for a part shipment.
  pieces_by_wanted: Int?,
}

// If no plan is safe, the quote for the lowest priority at the last release shows what's in the
// way.
pub type Answer = offer(Offer) | no_safe_plan(Quote)

// Makes a shop with no orders. It keeps its own copy of the plant.
export fn Shop.new(now: Int, plant: Plant) -> Shop fails Problem {
  claim terminates
  claim succeeds == (checks.is_time(now) and is_valid_plant(plant))
  claim if succeeds {
    result.now == now and result.plant == plant and result.orders.is_empty()
  }

  if not checks.is_time(now) { fail :bad_now }
  checks.check_plant(plant)
  Shop { now, plant, orders: [] }
}

// Adds an open job, or an order whose quote was accepted. The shop keeps its own copy.
export fn Shop.add_order(edit self, order: Order) fails Problem {
  claim terminates
  claim succeeds == (old self).can_add(order)
  claim if succeeds { @orders == old @orders + [order] } else { @orders == old @orders }
  claim @now == old @now and @plant == old @plant

  @check_new(order)
  @orders.push(order)
}

fn Shop.check_new(self, order: Order) fails Problem {
  claim succeeds == @can_add(order)

  if @orders.any(other => other.id == order.id) { fail :duplicate_id }
  checks.check_order(order, @plant)
  running.check_running(order, @orders, @plant, @now)
}

spec fn Shop.can_add(self, order: Order) -> Bool {
  is_valid_order(order, @plant)
    and every other in @orders { other.id != order.id }
    and can_be_running(@orders + [order], @plant, @now)
}

// Works out who will do what, and when each order will be finished.
export fn Shop.schedule(self) -> Schedule {
  claim terminates
  claim result.finishes == @dates().finishes and result.part_dates == @dates().part_dates
  claim result.runs.size == @plant.machines.size and result.stints.size == @plant.operators.size

  // No machine or operator does two things at once, or works when it can't.
  claim every i, runs in result.runs {
    machines.are_one_at_a_time(runs)
      and every run in runs { run.start >= @plant.machines[i].free_at }
  }

  claim every i, stints in result.stints {
    operators.are_one_at_a_time(stints)
      and every stint in stints { may_work(@plant.operators[i], stint) }
  }

  // The lots that are on a machine now are its first run, and nothing is added to them.
  claim every i, runs in result.runs { opens_with_its_lots(runs, i, @orders, @now) }

  // Whoever is named for such a lot stays until its labor is done, or their shift ends.
  claim named_operators_stay(result.stints, @plant, @orders, @now)

  // Nothing new starts without an operator who has the skill.
  claim every i, runs in result.runs {
    every run in runs {
      is_under_way(run, i, @orders, @now) or any stints in result.stints {
        any stint in stints { starts(stint, run, i, @plant, @orders) }
      }
    }
  }

  // An oven load never mixes recipes, and always fits.
  claim every i, runs in result.runs {
    every run in runs {
      belongs_on(i, run.portions, @orders)
        and has_one_recipe(run.portions, @orders)
        and fits_in(@plant.machines[i], run.portions, @orders)
    }
  }

  // No tool change is skipped, or made for nothing.
  claim every i, runs in result.runs {
    every index in 0..runs.size {
      is_set_up(@plant.machines[i], has_running_lot(i, @orders), runs, index, @orders)
    }
  }

  // A run is over only when qualified operators have put in all of its labor, one at a time.
  claim never_overlap(result.stints)
  claim every i, runs in result.runs {
    every run in runs { gets_its_labor(run, i, result.stints, @plant, @orders, @now) }
  }

  // A step only takes pieces that have been delivered there, or have come off the step before.
  claim every time in 0..=forever { has_parts(result.runs, @orders, time) }

  // Nothing starts before now, and an order's date is when the last of its pieces is finished.
  claim every runs in result.runs {
    every run in runs { run.start >= @now }
  }

  claim every order, finish in result.finishes {
    if finish is :at(time) { is_ready_at(result.runs, @orders, order, @now, time) }
  }

  // No piece is made up, and none is lost or skips a step on the way to its order's date.
  claim makes_nothing_up(result.runs, @orders)
  claim every order, finish in result.finishes {
    if finish is :at(time) {
      has_done(result.runs, @orders, order, @orders[order].steps.size, time)
    }
  }

  // An order with no date names the first step that the schedule leaves undone.
  claim every order, finish in result.finishes {
    if finish is :stuck_at(step) { is_stuck_at(result.runs, @orders, order, step) }
  }

  // A part date is the first second when that many pieces are finished, if they ever are.
  claim result.part_dates.size == @orders.size and every order, date in result.part_dates {
    if date is some(time) {
      is_part_ready_at(result.runs, @orders, order, @now, time)
    } else {
      is_part_never_ready(result.runs, @orders, order)
    }
  }

  // It's never after the order's own date.
  claim every order, finish in result.finishes {
    if finish is :at(time) and @orders[order].part_promise is not none {
      is_done_by(result.part_dates[order], time)
    }
  }

  floor = dispatch.simulate_shop(@plant, @orders, @now)
  Dates { finishes, part_dates } = floor.dates()
  proof parts_are_there(floor)
  prove floor.timesheets.map(timesheet => timesheet.stints) == staffing.stints_of(floor.timesheets)
  prove staffing.are_staffed(
    floor.stations,
    staffing.stints_of(floor.timesheets),
    @plant,
    @orders,
    @now,
  )
  proof totals.counts_are_exact(counting.runs_of(floor.stations), @orders, finishes, @now)
  Schedule {
    finishes,
    runs: floor.stations.map(station => station.runs),
    stints: floor.timesheets.map(timesheet => timesheet.stints),
    part_dates,
  }
}

// Simulates the shop with and without `order`. The shop itself isn't changed.
export fn Shop.quote(self, order: Order) -> Quote fails Problem {
  claim terminates
  claim succeeds == @can_add(order)

  var trial = copy self
  trial.add_order(order)

  @quote_from(@dates(), trial.dates())
}

// `after` has the open orders' dates, and then the new one's.
fn Shop.quote_from(self, before: Dates, after: Dates) -> Quote {
  proved require before.are_for(@orders.size) and after.are_for(@orders.size + 1)

  (delayed, part_delays) = delays.find_delays(@orders, before, after)
  Quote {
    finish: after.finishes[@orders.size],
    delays: delayed,
    undated: delays.find_undated(@orders, before),
    part_date: after.part_dates[@orders.size],
    part_delays,
  }
}

// Tries `order` at each priority and release in `terms`, and offers the best plan that `book` would
// accept. The shop itself isn't changed. Like `book`, it's refused while an open order has a
// promise but no date, or a part promise but no part date.
export fn Shop.offer(self, order: Order, terms: Terms) -> Answer fails Problem {
  claim terminates
  claim succeeds
    == (are_valid_terms(terms)
      and @can_add(order)
      and no_undated_promise(@orders.size, @orders, @dates()))
  claim if succeeds {
    @is_answer_for(search.choose(@request(@dates(), order, terms)).best, @dates(), terms, result)
  }

  offers.check_terms(terms)
  @check_new(order)

  before = @dates_for_promises()
  best = search.choose(@request(before, order, terms)).best
  quote = @quote_from(before, best.dates)
  finish = best.safe_finish else return :no_safe_plan(quote)
  :offer(Offer {
    priority: best.plan.priority,
    release: best.plan.release,
    promise: offers.date_to_promise(finish, terms),
    quote,
    pieces_by_wanted: best.pieces_by_wanted,
  })
}

// The rules in proved.stet go by this to know which trial an answer came from.
spec fn Shop.is_answer_for(self, best: Trial, before: Dates, terms: Terms, answer: Answer) -> Bool {
  before.are_for(@orders.size) and best.dates.are_for(@orders.size + 1) and match answer {
    :no_safe_plan(quote) => best.safe_finish is none and quote == @quote_from(before, best.dates)
    :offer(offer) => best.safe_finish is some(finish)
      and checks.is_time(finish)
      and checks.is_time(terms.margin)
      and offer.priority == best.plan.priority
      and offer.release == best.plan.release
      and offer.promise == offers.date_to_promise(finish, terms)
      and offer.quote == @quote_from(before, best.dates)
      and offer.pieces_by_wanted == best.pieces_by_wanted
  }
}

pub fn Shop.request(self, before: Dates, order: Order, terms: Terms) -> Request {
  Request { plant: @plant, orders: @orders, now: @now, before, order, terms }
}

// Adds an order only if it's finished `margin` seconds or more before its promise, so is any part
// that was promised, and it harms no open order. One is harmed if it's delayed, and then has no
// date, or finishes later than its own promise less the margin, or if the same goes for its part.
// Nothing is booked while an open order has a promise but no date, or a part promise but no part
// date.
export fn Shop.book(edit self, order: Order, margin: Int) fails Problem {
  claim terminates
  claim if succeeds { checks.is_time(margin) and (old self).can_add(order) }
  claim if succeeds { @orders == old @orders + [order] } else { @orders == old @orders }
  claim @now == old @now and @plant == old @plant

  if not checks.is_time(margin) { fail :bad_margin }
  @check_new(order)
  promised = order.promised else fail :no_promise

  // With no promise to check, the open orders' own dates can wait until harm is looked for. That
  // saves a simulation if the new order is late.
  var before: Dates? = none
  if @orders.any(other => other.has_promise()) { before = @dates_for_promises() }

  after = dispatch.simulate_shop(@plant, @orders + [order], @now).dates()
  own = promises.own_deadlines(order, @orders.size, promised - margin, margin)
  if promises.first_missed(own, after) is some(missed) {
    fail if missed.shipment is :whole { :misses_promise } else { :misses_part_promise }
  }

  others = promises.open_deadlines(@orders, before else @dates(), margin)
  if promises.first_missed(others, after) is some(missed) {
    fail :harms_order(@orders[missed.order].id)
  }

  @orders.push(order)
}

fn Shop.dates(self) -> Dates {
  claim result.are_for(@orders.size)

  dispatch.simulate_shop(@plant, @orders, @now).dates()
}

// The open orders' dates, which are refused if they leave a promise undated.
fn Shop.dates_for_promises(self) -> Dates fails Problem {
  dates = @dates()
  if promises.first_undated_promise(@orders, dates) is some(index) {
    fail :undated_promise(@orders[index].id)
  }

  dates
}

// Says what was wrong, in English.
export fn problem_message(problem: Problem) -> Text { "{problem}" }
