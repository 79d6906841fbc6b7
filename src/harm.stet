// What it means to keep a promise, and to delay or harm an order. Each is said once, of a shipment,
// and so is the same for a whole order and for its part. Only claims use these.

import ./dates { Dates, Deadline }
import ./delays { Delay, PartDelay, Promise }
import ./orders { Order, Shipment }

pub spec fn promise_of(order: Order, shipment: Shipment) -> Int? {
  match shipment {
    :whole => order.promised
    :part => order.part_promise?.date
  }
}

pub spec fn date_in(dates: Dates, i: Int, shipment: Shipment) -> Int? {
  match shipment {
    :whole => if dates.finishes.get(i) is some(:at(time)) { time } else { none }
    :part => try dates.part_dates.get(i)
  }
}

pub spec fn is_done_by(date: Int?, deadline: Int) -> Bool {
  date is some(time) and time <= deadline
}

pub spec fn is_met_by(dates: Dates, deadline: Deadline) -> Bool {
  is_done_by(date_in(dates, deadline.order, deadline.shipment), deadline.time)
}

// A shipment that wasn't promised has no promise to miss.
pub spec fn keeps(promised: Int?, date: Int?, margin: Int) -> Bool {
  if promised is some(time) { is_done_by(date, time - margin) }
}

// An open order's shipment: its promise, and its date without the new order and with it.
spec data Outlook { promised: Int?, before: Int?, after: Int? }

spec fn outlook(
  i: Int,
  shipment: Shipment,
  orders: [Order],
  before: Dates,
  after: Dates,
) -> Outlook {
  Outlook {
    promised: if orders.get(i) is some(order) { promise_of(order, shipment) } else { none },
    before: date_in(before, i, shipment),
    after: date_in(after, i, shipment),
  }
}

spec fn Outlook.is_later(self) -> Bool { @before is some(was) and not is_done_by(@after, was) }

spec fn Outlook.is_harmed(self, margin: Int) -> Bool {
  @is_later() and (@after is none or not keeps(@promised, @after, margin))
}

spec fn Outlook.is_described_by(self, was: Int, promise: Promise) -> Bool {
  @before == was and match promise {
    :not_made => @promised is none
    :kept => @promised is not none and keeps(@promised, @after, 0)
    :slips => keeps(@promised, @before, 0) and not keeps(@promised, @after, 0)
    :already_late => not keeps(@promised, @before, 0)
  }
}

// In all of these, `after` has the open orders' dates, and then the new one's.
pub spec fn is_harmed(i: Int, orders: [Order], before: Dates, after: Dates, margin: Int) -> Bool {
  0 <= i < orders.size
    and before.are_for(orders.size)
    and after.are_for(orders.size + 1)
    and (outlook(i, :whole, orders, before, after).is_harmed(margin)
      or outlook(i, :part, orders, before, after).is_harmed(margin))
}

// None of the first `count` orders is harmed.
pub spec fn spares(count: Int, orders: [Order], before: Dates, after: Dates, margin: Int) -> Bool {
  count <= orders.size
    and before.are_for(orders.size)
    and after.are_for(orders.size + 1)
    and every i in 0..count { not is_harmed(i, orders, before, after, margin) }
}

// Among the first `count` orders, there's one delay for each shipment that would be later, in the
// order that they were added.
pub spec fn are_the_delays(
  delays: [Delay],
  part_delays: [PartDelay],
  count: Int,
  orders: [Order],
  before: Dates,
  after: Dates,
) -> Bool {
  if not (0 <= count <= orders.size) { return false }
  if not before.are_for(orders.size) or not after.are_for(orders.size + 1) { return false }
  wholes = range_list(0, count).filter(i => outlook(i, :whole, orders, before, after).is_later())
  parts = range_list(0, count).filter(i => outlook(i, :part, orders, before, after).is_later())
  delays.size == wholes.size
    and part_delays.size == parts.size
    and every n, i in wholes {
      Delay { id, was, becomes, promise } = delays[n]
      id == orders[i].id
        and becomes == after.finishes[i]
        and outlook(i, :whole, orders, before, after).is_described_by(was, promise)
    }
    and every n, i in parts {
      PartDelay { id, was, becomes, promise } = part_delays[n]
      id == orders[i].id
        and becomes == after.part_dates[i]
        and outlook(i, :part, orders, before, after).is_described_by(was, promise)
    }
}

// The ids are those of all the orders that have no date, in the order that they were added.
pub spec fn are_the_undated(ids: [Int], orders: [Order], dates: Dates) -> Bool {
  if not dates.are_for(orders.size) { return false }
  undated = range_list(0, orders.size).filter(i => date_in(dates, i, :whole) is none)
  ids.size == undated.size and every n, i in undated { ids[n] == orders[i].id }
}

// One of the order's shipments was promised, and has no date.
pub spec fn has_undated_promise(i: Int, orders: [Order], dates: Dates) -> Bool {
  0 <= i < orders.size and dates.are_for(orders.size) and Shipment.all.any(shipment => {
    promise_of(orders[i], shipment) is not none and date_in(dates, i, shipment) is none
  })
}

// That's so for none of the first `count` orders.
pub spec fn no_undated_promise(count: Int, orders: [Order], dates: Dates) -> Bool {
  every i in 0..count { not has_undated_promise(i, orders, dates) }
}

pub spec fn is_first_undated_promise(id: Int, orders: [Order], dates: Dates) -> Bool {
  any i, order in orders {
    order.id == id
      and has_undated_promise(i, orders, dates)
      and no_undated_promise(i, orders, dates)
  }
}
