// Compares offers and bookings in random shops with what a caller would work out by hand, from a
// plain quote for every plan. It's written from README.md, and shares no rule with the library.

import random { Rng }
import /shopsim { Answer, Offer, Quote, Shop }
import /src/checks { Problem }
import /src/offers { Terms }
import /src/orders { Order, PartPromise }
import ./asking { booking_refusal }
import ./builders { as_offered, shop_with }
import ./random_shops { sample }
import ./running_shops { running_sample }

data Request { shop: Shop, now: Int, order: Order, terms: Terms }
data SafePlan { priority: Int, release: Int, finish: Int, quote: Quote }

fn request(seed: u32, has_parts: Bool) -> Request {
  var rng = random.new(seed +% 1)
  var made = if rng.below(2) == 0 { sample(seed) } else { running_sample(seed) }
  if has_parts { made = made.with_part_promises(seed) }
  last = made.orders.size - 1

  // Most promises are near their order's date, so that a few seconds decide what's safe.
  var orders = copy made.orders[..last]
  for i, finish in shop_with(made.plant, orders, made.now).schedule().finishes {
    if finish is :at(time) and rng.below(3) > 0 { orders[i].promised = time + rng.below(30) }
  }

  for i, date in shop_with(made.plant, orders, made.now).schedule().part_dates {
    if date is some(time) and edit orders[i].part_promise is some(part) and rng.below(3) > 0 {
      part.date = time + rng.below(30)
    }
  }

  // A promise with no date leaves nothing else to compare, so it's often taken off.
  if rng.below(2) == 0 {
    schedule = shop_with(made.plant, orders, made.now).schedule()
    for i, edit order in orders {
      if schedule.finishes[i] is :stuck_at(_) { order.promised = none }
      if schedule.part_dates[i] is none { order.part_promise = none }
    }
  }

  terms = Terms {
    priorities: List.filled_by(1 + rng.below(4), _ => rng.below(5) - 2),
    releases: List.filled_by(rng.below(8), _ => rng.below(500)),
    margin: if rng.below(2) == 0 { 0 } else { rng.below(20) },
    wanted: if rng.below(3) == 0 { none } else { rng.below(600) },
  }

  shop = shop_with(made.plant, orders, made.now)
  Request { shop, now: made.now, order: sometimes_all_started(edit rng, made.orders[last]), terms }
}

// An order with no material to wait for can be finished before its release.
fn sometimes_all_started(edit rng: Rng, order: Order) -> Order {
  begun = order.started.sum(lot => lot.pieces) + order.running.sum(lot => lot.pieces)
  if begun == 0 or rng.below(4) > 0 { return order }
  part_promise =
    order.part_promise.map(part => PartPromise { ..part, pieces: min(part.pieces, begun) })
  Order { ..order, pieces: begun, material_at: rng.below(500), part_promise }
}

fn harmed_ids(shop: Shop, quote: Quote, margin: Int) -> List<Int> {
  harmful = quote.delays.filter(delay => {
    :at(time) = delay.becomes else return true
    promised = shop.orders.first_where(order => order.id == delay.id)?.promised
    promised is some(date) and time + margin > date
  })

  harmful_to_parts = quote.part_delays.filter(delay => {
    time = delay.becomes else return true
    promised = shop.orders.first_where(order => order.id == delay.id)?.part_promise
    promised is some(part) and time + margin > part.date
  })

  ids = harmful.map(delay => delay.id) + harmful_to_parts.map(delay => delay.id)
  shop.orders.map(order => order.id).filter(id => ids.has(id))
}

fn Request.undated_promise(self) -> Problem? {
  schedule = @shop.schedule()
  for i, order in @shop.orders {
    has_date = schedule.finishes[i] is :at(_)
    if order.promised is not none and not has_date { return :undated_promise(order.id) }
    if order.part_promise is not none and schedule.part_dates[i] is none {
      return :undated_promise(order.id)
    }
  }

  none
}

fn Request.misses_part(self, quote: Quote) -> Bool {
  part = @order.part_promise else return false
  not (quote.part_date is some(time) and time + @terms.margin <= part.date)
}

fn Request.releases(self) -> List<Int> {
  first = max(@now, @order.material_at)
  [first] + @terms.releases.map(time => max(time, first))
}

fn Request.planned(self, priority: Int, release: Int) -> Order {
  Order { ..@order, priority, material_at: release }
}

fn Request.safe_plans(self) -> List<SafePlan> {
  var plans = List<SafePlan>()
  for priority in @terms.priorities {
    for release in @releases() {
      quote = @shop.quote(@planned(priority, release))
      if @misses_part(quote) { continue }
      if quote.finish is :at(finish) and harmed_ids(@shop, quote, @terms.margin).is_empty() {
        plans.push(SafePlan { priority, release, finish, quote })
      }
    }
  }

  plans
}

// Lists when each piece is finished, and counts those that are in time.
fn Request.pieces_by(self, plan: SafePlan, time: Int) -> Int {
  var shop = copy @shop
  shop.add_order(@planned(plan.priority, plan.release))
  var times = List<Int>()
  for lot in @order.started.filter(each => each.steps_done == @order.steps.size) {
    times.grow_by(lot.pieces, max(lot.ready_at, @now))
  }

  for run in shop.schedule().runs.flat_map(each => each) {
    for portion in run.portions {
      if portion.order == @shop.orders.size and portion.step + 1 == @order.steps.size {
        times.grow_by(portion.pieces, run.end else panic("a safe plan is finished"))
      }
    }
  }

  expect times.size == @order.pieces
  times.count(each => each <= time)
}

fn Request.offer_of(self, plan: SafePlan, promise: Int) -> Answer {
  var pieces_by_wanted: Int? = none
  if @terms.wanted is some(date) { pieces_by_wanted = @pieces_by(plan, date - @terms.margin) }
  :offer(Offer {
    priority: plan.priority,
    release: plan.release,
    promise,
    quote: plan.quote,
    pieces_by_wanted,
  })
}

fn Request.answer_by_hand(self) -> Answer {
  safe = @safe_plans()
  if @terms.wanted is some(date) {
    in_time = safe.filter(plan => plan.finish <= date - @terms.margin)
    if in_time.min_by(plan => (plan.priority, plan.finish, plan.release)) is some(best) {
      return @offer_of(best, date)
    }
  }

  if safe.min_by(plan => (plan.finish, plan.priority, plan.release)) is some(best) {
    return @offer_of(best, best.finish + @terms.margin)
  }

  lowest = @terms.priorities.min() else panic("there's a priority")
  last = @releases().max() else panic("there's a release")
  :no_safe_plan(@shop.quote(@planned(lowest, last)))
}

fn Request.expect_answer_by_hand(self) {
  answer = @shop.offer(@order, @terms) catch problem {
    expect @undated_promise() == problem
    return
  }

  expect @undated_promise() is none and answer == @answer_by_hand()
}

test "an offer is the one that a caller would find by quoting every plan" (seed: u32) {
  has_parts = each(false, true)
  for offset in 0..10 {
    request(seed +% u32(offset), has_parts).expect_answer_by_hand()
  }
}

// The releases are a few seconds apart, so that many tie, and most are tried on branches.
fn request_with_many_releases(seed: u32, has_parts: Bool) -> Request {
  var rng = random.new(seed +% 3), asked = request(seed, has_parts)
  var time = rng.below(100)
  gap = 2 + rng.below(30)
  for _ in 0..25 {
    time += rng.below(gap)
    asked.terms.releases.push(time)
  }

  asked
}

test "that holds for a long list of releases too" (seed: u32) {
  has_parts = each(false, true)
  for offset in 0..5 {
    request_with_many_releases(seed +% u32(offset), has_parts).expect_answer_by_hand()
  }
}

fn Request.offer(self) -> Offer? {
  if @undated_promise() is not none { return none }
  if @shop.offer(@order, @terms) is :offer(offer) { offer } else { none }
}

test "an offer that's booked straight away is accepted, and goes as it was quoted" (seed: u32) {
  has_parts = each(false, true)
  for offset in 0..10 {
    asked = request(seed +% u32(offset), has_parts)
    offer = asked.offer() else continue
    Request { shop, order, terms, .. } = asked
    var booked = copy shop
    booked.book(as_offered(order, offer), terms.margin)

    after = booked.schedule().finishes
    expect after.last() == offer.quote.finish
    expect booked.schedule().part_dates[shop.orders.size] == offer.quote.part_date
    for i, before in shop.schedule().finishes {
      :at(was) = before else continue
      if offer.quote.delays.first_where(delay => delay.id == shop.orders[i].id) is some(delay) {
        expect delay.was == was and delay.becomes == after[i]
      } else {
        expect after[i] is :at(time) and time <= was
      }

      // Nobody is let down, or let down further.
      expect after[i] is :at(time) and time <= max(was, shop.orders[i].promised else time)
    }

    part_dates = booked.schedule().part_dates
    for i, before in shop.schedule().part_dates {
      was = before else continue
      part = shop.orders[i].part_promise else panic("only a promised part has a date")
      expect part_dates[i] is some(time) and time <= max(was, part.date)
    }
  }
}

test "an offer's part shipment can always be promised with it, and no more can" (seed: u32) {
  for offset in 0..10 {
    asked = request(seed +% u32(offset), has_parts: offset % 2 == 0)
    offer = asked.offer() else continue
    Request { shop, order, terms, .. } = asked
    date = terms.wanted else continue
    in_time = offer.pieces_by_wanted else panic("a date is wanted")
    for pieces in 1..=order.pieces {
      promised = Order { ..as_offered(order, offer), part_promise: PartPromise { pieces, date } }
      expect booking_refusal(shop, promised, terms.margin)
        == if pieces <= in_time { none } else { Problem.misses_part_promise }
    }
  }
}

fn Request.refusal_by_hand(self) -> Problem? {
  promised = @order.promised else return :no_promise
  if @undated_promise() is some(problem) { return problem }
  quote = @shop.quote(@order)
  if not (quote.finish is :at(time) and time + @terms.margin <= promised) { return :misses_promise }
  if @misses_part(quote) { return :misses_part_promise }
  :harms_order(try harmed_ids(@shop, quote, @terms.margin).first())
}

test "a booking is refused just when its quote shows a reason" (seed: u32) {
  has_parts = each(false, true)
  for offset in 0..10 {
    asked = request(seed +% u32(offset), has_parts)
    expect booking_refusal(asked.shop, asked.order, asked.terms.margin) == asked.refusal_by_hand()
  }
}

test "the random requests get every kind of answer" {
  var counts = Map<Text, Int>()
  for seed in 0..300 {
    asked = request(u32(seed), has_parts: false)
    if asked.refusal_by_hand() is some(:harms_order(_)) { counts.increment("harmful") }
    offer = asked.offer() else {
      counts.increment(if asked.undated_promise() is none { "no safe plan" } else { "refused" })
      continue
    }

    if offer.release > asked.releases()[0] { counts.increment("held back") }
    if offer.priority != asked.terms.priorities.min() { counts.increment("raised") }
    if offer.promise == asked.terms.wanted { counts.increment("as wanted") }
    if offer.promise < offer.release { counts.increment("promised before its release") }
    if offer.pieces_by_wanted is some(pieces) and 0 < pieces < asked.order.pieces {
      counts.increment("part shipment")
    }
  }

  expect counts.size == 8 and counts.all((_, count) => count > 5)
}

test "in some random requests, a part promise decides the answer" {
  var counts = Map<Text, Int>()
  for seed in 0..300 {
    asked = request(u32(seed), has_parts: true)
    quote = asked.shop.quote(asked.order)
    harmed = harmed_ids(asked.shop, quote, asked.terms.margin)
    if harmed != harmed_ids(asked.shop, Quote { ..quote, part_delays: [] }, asked.terms.margin) {
      counts.increment("harms only a part")
    }

    if quote.finish is :at(_) and asked.misses_part(quote) { counts.increment("misses its part") }
  }

  expect counts.size == 2 and counts.all((_, count) => count > 5)
}
