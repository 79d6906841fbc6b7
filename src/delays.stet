// Compares the open orders' dates with and without a new order.

import ./checks { is_time }
import ./dates { Dates, Finish }
import ./orders { Order }

// What a delay does to the date that the customer was given. A promise `slips` if it would have
// been kept without the new order, and is `already_late` if it wouldn't have been kept anyway.
pub type Promise = not_made | kept | slips | already_late

// An open order that would be finished later.
pub data Delay {
  id: Int,
  // When it's finished without the new order, and with it.
  was: Int,
  becomes: Finish,
  promise: Promise,
}

// An open order whose promised part would be finished later, whether or not the whole order would.
pub data PartDelay {
  id: Int,
  // Its part date without the new order, and with it. It becomes none if the shifts run out first.
  was: Int,
  becomes: Int?,
  promise: Promise,
}

pub spec fn is_done_by(finish: Finish, deadline: Int) -> Bool {
  finish is :at(time) and time <= deadline
}

pub spec fn is_part_done_by(part_date: Int?, deadline: Int) -> Bool {
  part_date is some(time) and time <= deadline
}

// An order with no part promise has none to miss.
pub spec fn keeps_part_promise(order: Order, part_date: Int?, margin: Int) -> Bool {
  if order.part_promise is some(part) { is_part_done_by(part_date, part.date - margin) }
}

pub spec fn is_later(before: Finish, after: Finish) -> Bool {
  before is :at(time) and not is_done_by(after, time)
}

pub spec fn is_part_later(order: Order, before: Int?, after: Int?) -> Bool {
  order.part_promise is not none and before is some(time) and not is_part_done_by(after, time)
}

pub spec fn breaks_promise(order: Order, before: Finish, after: Finish) -> Bool {
  order.promised is some(date) and is_done_by(before, date) and not is_done_by(after, date)
}

spec fn is_whole_harmed(order: Order, before: Finish, after: Finish, margin: Int) -> Bool {
  is_later(before, after)
    and (after is :stuck_at(_)
      or (order.promised is some(date) and not is_done_by(after, date - margin)))
}

spec fn is_part_harmed(order: Order, before: Int?, after: Int?, margin: Int) -> Bool {
  is_part_later(order, before, after) and not keeps_part_promise(order, after, margin)
}

pub spec fn is_harmed(i: Int, orders: [Order], before: Dates, after: Dates, margin: Int) -> Bool {
  0 <= i < orders.size
    and before.are_for(orders.size)
    and after.are_for(orders.size + 1)
    and (is_whole_harmed(orders[i], before.finishes[i], after.finishes[i], margin)
      or is_part_harmed(orders[i], before.part_dates[i], after.part_dates[i], margin))
}

// None of the first `count` orders is harmed.
pub spec fn spares(count: Int, orders: [Order], before: Dates, after: Dates, margin: Int) -> Bool {
  count <= orders.size
    and before.are_for(orders.size)
    and after.are_for(orders.size + 1)
    and every i in 0..count { not is_harmed(i, orders, before, after, margin) }
}

// Something was promised for an order, the whole or a part, that has no date.
pub spec fn has_undated_promise(i: Int, orders: [Order], dates: Dates) -> Bool {
  0 <= i < orders.size
    and dates.are_for(orders.size)
    and ((orders[i].promised is not none and dates.finishes[i] is not :at(_))
      or (orders[i].part_promise is not none and dates.part_dates[i] is none))
}

// That's so for none of the first `count` orders.
pub spec fn no_undated_promise(count: Int, orders: [Order], dates: Dates) -> Bool {
  every i in 0..count { not has_undated_promise(i, orders, dates) }
}

pub spec fn is_first_undated_promise(id: Int, orders: [Order], dates: Dates) -> Bool {
  any i, order in orders {
    order.id == id
      and has_undated_promise(i, orders, dates)
      and no_undated_promise(i, orders, dates)
  }
}

pub spec fn describes(delay: Delay, order: Order, before: Finish, after: Finish) -> Bool {
  delay.id == order.id
    and before == :at(delay.was)
    and delay.becomes == after
    and match delay.promise {
      :not_made => order.promised is none
      :kept => order.promised is some(date) and is_done_by(after, date)
      :slips => breaks_promise(order, before, after)
      :already_late => order.promised is some(date) and not is_done_by(before, date)
    }
}

// There's one delay for each order that would be later, in the order that they were added.
pub spec fn are_the_delays(
  delays: [Delay],
  orders: [Order],
  before: [Finish],
  after: [Finish],
) -> Bool {
  if before.size != orders.size or after.size != orders.size { return false }
  later = range_list(0, orders.size).filter(i => is_later(before[i], after[i]))
  delays.size == later.size
    and every n, i in later { describes(delays[n], orders[i], before[i], after[i]) }
}

pub spec fn describes_part(delay: PartDelay, order: Order, before: Int?, after: Int?) -> Bool {
  delay.id == order.id and before == delay.was and delay.becomes == after and match delay.promise {
    :not_made => false
    :kept => keeps_part_promise(order, after, 0)
    :slips => keeps_part_promise(order, before, 0) and not keeps_part_promise(order, after, 0)
    :already_late => not keeps_part_promise(order, before, 0)
  }
}

// There's one delay for each part that would be later, in the order that they were added.
pub spec fn are_the_part_delays(
  delays: [PartDelay],
  orders: [Order],
  before: [Int?],
  after: [Int?],
) -> Bool {
  if before.size != orders.size or after.size != orders.size { return false }
  later = range_list(0, orders.size).filter(i => is_part_later(orders[i], before[i], after[i]))
  delays.size == later.size
    and every n, i in later { describes_part(delays[n], orders[i], before[i], after[i]) }
}

// The ids are those of all the orders that have no date, in the order that they were added.
pub spec fn are_the_undated(ids: [Int], orders: [Order], finishes: [Finish]) -> Bool {
  if finishes.size != orders.size { return false }
  undated = range_list(0, orders.size).filter(i => finishes[i] is not :at(_))
  ids.size == undated.size and every n, i in undated { ids[n] == orders[i].id }
}

// `before` and `after` have a finish for each order.
pub fn find_delays(orders: [Order], before: [Finish], after: [Finish]) -> List<Delay> {
  require before.size == orders.size, after.size == orders.size

  claim are_the_delays(result, orders, before, after)

  // Each order that would be later is named, with the right dates, and no other is.
  claim every i in 0..orders.size {
    if is_later(before[i], after[i]) {
      any delay in result { describes(delay, orders[i], before[i], after[i]) }
    }
  }

  claim every delay in result {
    any i in 0..orders.size {
      is_later(before[i], after[i]) and describes(delay, orders[i], before[i], after[i])
    }
  }

  // No customer is let down without a warning.
  claim every i in 0..orders.size {
    if breaks_promise(orders[i], before[i], after[i]) {
      any delay in result { delay.id == orders[i].id and delay.promise == :slips }
    }
  }

  var delays = List<Delay>()
  for i, order in orders {
    if delay_of(order, before[i], after[i]) is some(delay) { delays.push(delay) }
  }

  delays
}

fn delay_of(order: Order, before: Finish, after: Finish) -> Delay? {
  :at(was) = before else return none
  if after is :at(time) and time <= was { return none }
  becomes: Int? = if after is :at(time) { time } else { none }
  Delay { id: order.id, was, becomes: after, promise: promise_after(order.promised, was, becomes) }
}

// `before` and `after` have a part date for each order.
pub fn find_part_delays(orders: [Order], before: [Int?], after: [Int?]) -> List<PartDelay> {
  require before.size == orders.size, after.size == orders.size

  claim are_the_part_delays(result, orders, before, after)

  // No customer is let down without a warning.
  claim every i in 0..orders.size {
    if keeps_part_promise(orders[i], before[i], 0)
        and not keeps_part_promise(orders[i], after[i], 0) {
      any delay in result { delay.id == orders[i].id and delay.promise == :slips }
    }
  }

  var delays = List<PartDelay>()
  for i, order in orders {
    if part_delay_of(order, before[i], after[i]) is some(delay) { delays.push(delay) }
  }

  delays
}

fn part_delay_of(order: Order, before: Int?, after: Int?) -> PartDelay? {
  part = try order.part_promise
  was = try before
  if after is some(time) and time <= was { return none }
  PartDelay { id: order.id, was, becomes: after, promise: promise_after(part.date, was, after) }
}

fn promise_after(promised: Int?, was: Int, becomes: Int?) -> Promise {
  date = promised else return :not_made
  if was > date { return :already_late }
  if becomes is some(time) and time <= date { :kept } else { :slips }
}

// Returns the ids of the orders that have no date to compare with, since they're stuck already.
pub fn find_undated(orders: [Order], before: [Finish]) -> List<Int> {
  require before.size == orders.size
  claim are_the_undated(result, orders, before)

  // No order goes unmentioned just because it has no date to compare with.
  claim every i, order in orders { before[i] is :at(_) or result.has(order.id) }

  var ids = List<Int>()
  for i, order in orders {
    if before[i] is :stuck_at(_) { ids.push(order.id) }
  }

  ids
}

// Returns the position of the first order that has a promise but no date, or a part promise but no
// part date. There's no telling whether a new order would harm it.
pub fn first_undated_promise(orders: [Order], before: Dates) -> Size? {
  proved require before.are_for(orders.size)
  claim no_undated_promise(result else orders.size, orders, before)
  claim if result is some(i) { has_undated_promise(i, orders, before) }

  for i, order in orders {
    if order.promised is not none and before.finishes[i] is :stuck_at(_) { return i }
    if order.part_promise is not none and before.part_dates[i] is none { return i }
  }

  none
}

// Returns the position of the first order that's delayed, and then has no date, or finishes later
// than its promise less the margin, or whose promised part does. `after` ends with the new order's
// dates.
pub fn first_harmed(orders: [Order], before: Dates, after: Dates, margin: Int) -> Size? {
  proved require before.are_for(orders.size) and after.are_for(orders.size + 1) and is_time(margin)
  proved require every order in orders {
    if order.promised is some(date) { is_time(date) }
  }

  proved require every order in orders {
    if order.part_promise is some(part) { is_time(part.date) }
  }

  claim spares(result else orders.size, orders, before, after, margin)
  claim if result is some(i) { is_harmed(i, orders, before, after, margin) }

  for i, order in orders {
    if part_delay_of(order, before.part_dates[i], after.part_dates[i]) is some(delay)
        and misses_part_promise(order, delay.becomes, margin) {
      return i
    }

    delay = delay_of(order, before.finishes[i], after.finishes[i]) else continue
    :at(time) = delay.becomes else return i
    if order.promised is some(date) and time > date - margin { return i }
  }

  none
}

pub fn misses_part_promise(order: Order, part_date: Int?, margin: Int) -> Bool {
  proved require is_time(margin) and if order.part_promise is some(part) { is_time(part.date) }
  claim result == not keeps_part_promise(order, part_date, margin)

  part = order.part_promise else return false
  time = part_date else return true
  time > part.date - margin
}
