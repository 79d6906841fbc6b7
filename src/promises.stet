// What it takes for the shop to keep its promises if it takes a new order. That's put in just one
// way, as deadlines. A booking and an offer are both judged by them, and a simulation that's given
// them stops at the first that it misses.

import ./checks { has_valid_dates, is_time }
import ./dates { Dates, Deadline }
import ./harm {
  date_in, has_undated_promise, is_done_by, is_harmed, is_met_by, keeps, no_undated_promise,
  promise_of,
}
import ./orders { Order, Shipment }

// The new order, which goes at `index`, has to be finished by `latest`. Then its part, if one was
// promised, has to leave the margin in hand.
pub fn own_deadlines(order: Order, index: Size, latest: Int, margin: Int) -> List<Deadline> {
  proved require has_valid_dates(order) and is_time(margin)
  claim every deadline in result { deadline.order == index }
  claim result.first() == Deadline { time: latest, order: index, shipment: :whole }
    and every deadline in result[1..] { deadline.shipment is :part }
  claim every after: Dates {
    result.all(deadline => is_met_by(after, deadline))
      == (is_done_by(date_in(after, index, :whole), latest)
        and keeps(promise_of(order, :part), date_in(after, index, :part), margin))
  }

  whole = Deadline { time: latest, order: index, shipment: :whole }
  promised = order.promise_for(:part) else return [whole]
  [whole, Deadline { time: promised - margin, order: index, shipment: :part }]
}

// An open order is harmed just if it misses one of these. They're in the order that the orders were
// added.
pub fn open_deadlines(orders: [Order], before: Dates, margin: Int) -> List<Deadline> {
  proved require before.are_for(orders.size) and is_time(margin)
  proved require every order in orders { has_valid_dates(order) }
  claim every deadline in result { deadline.order < orders.size }
  claim every later in 0..result.size {
    every earlier in 0..later { result[earlier].order <= result[later].order }
  }

  claim every after: Dates, i: Int {
    if after.are_for(orders.size + 1) {
      is_harmed(i, orders, before, after, margin)
        == any deadline in result { deadline.order == i and not is_met_by(after, deadline) }
    }
  }

  var deadlines = List<Deadline>()
  for i in 0..orders.size {
    invariant every deadline in deadlines {
      deadline.order < i
        and deadline == open_deadline(orders, before, deadline.order, deadline.shipment, margin)
    }

    invariant every done in 0..i, shipment: Shipment {
      if open_deadline(orders, before, done, shipment, margin) is some(deadline) {
        deadlines.has(deadline)
      }
    }

    if open_deadline(orders, before, i, :whole, margin) is some(whole) { deadlines.push(whole) }
    if open_deadline(orders, before, i, :part, margin) is some(part) { deadlines.push(part) }
  }

  deadlines
}

// To be harmed, a shipment has to be later than it was, and also too late for its promise, so it
// has until the later of the two. With no promise, it's only harmed by losing its date: any time
// meets the last deadline that there is, and having no date meets none. With no date to begin with,
// it can't be delayed, and so has no deadline.
fn open_deadline(
  orders: [Order],
  before: Dates,
  i: Size,
  shipment: Shipment,
  margin: Int,
) -> Deadline? {
  proved require i < orders.size
    and before.has(i)
    and has_valid_dates(orders[i])
    and is_time(margin)

  was = try before.date_of(i, shipment)
  promised = orders[i].promise_for(shipment)
  time = if promised is some(date) { max(was, date - margin) } else { Int.max_value() }
  Deadline { time, order: i, shipment }
}

pub fn first_missed(deadlines: [Deadline], dates: Dates) -> Deadline? {
  proved require every deadline in deadlines { dates.has(deadline.order) }
  claim result == deadlines.first_where(deadline => not is_met_by(dates, deadline))

  deadlines.first_where(deadline => {
    time = dates.date_of(deadline.order, deadline.shipment) else return true
    time > deadline.time
  })
}

// Returns the position of the first order that has a promised shipment with no date. There's no
// telling whether a new order would harm it.
pub fn first_undated_promise(orders: [Order], before: Dates) -> Size? {
  proved require before.are_for(orders.size)
  claim no_undated_promise(result else orders.size, orders, before)
  claim if result is some(i) { has_undated_promise(i, orders, before) }

  for i, order in orders {
    for shipment in Shipment.all {
      if order.promise_for(shipment) is not none and before.date_of(i, shipment) is none {
        return i
      }
    }
  }

  none
}
