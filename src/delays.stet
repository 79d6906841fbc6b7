// Compares the open orders' dates with and without a new order.

import ./dates { Dates, Finish }
import ./harm { are_the_delays, are_the_undated }
import ./orders { Order, Shipment }

// What a delay does to the date that the customer was given. A promise `slips` if it would have
// been kept without the new order, and is `already_late` if it wouldn't have been kept anyway.
pub type Promise = not_made | kept | slips | already_late

// An open order that would be finished later.
pub data Delay {
  id: Int,
  // When it's finished without the new order, and with it.
  was: Int,
  becomes: Finish,
  promise: Promise,
}

// An open order whose promised part would be finished later, whether or not the whole order would.
pub data PartDelay {
  id: Int,
  // Its part date without the new order, and with it. It becomes none if the shifts run out first.
  was: Int,
  becomes: Int?,
  promise: Promise,
}

// `after` has the open orders' dates, and then the new one's.
pub fn find_delays(orders: [Order], before: Dates, after: Dates) -> (List<Delay>, List<PartDelay>) {
  proved require before.are_for(orders.size) and after.are_for(orders.size + 1)
  claim are_the_delays(result.0, result.1, orders.size, orders, before, after)

  var delays = List<Delay>(), part_delays = List<PartDelay>()
  for i, order in orders {
    invariant are_the_delays(delays, part_delays, i, orders, before, after)

    if setback(order, i, :whole, before, after) is some(Setback { was, promise }) {
      delays.push(Delay { id: order.id, was, becomes: after.finishes[i], promise })
    }

    if setback(order, i, :part, before, after) is some(Setback { was, promise }) {
      part_delays.push(PartDelay { id: order.id, was, becomes: after.part_dates[i], promise })
    }
  }

  (delays, part_delays)
}

// What a Delay and a PartDelay share. They differ only since a whole order says where it's stuck.
data Setback { was: Int, promise: Promise }

// It's none unless the shipment had a date, and would be later or lose it.
fn setback(order: Order, i: Size, shipment: Shipment, before: Dates, after: Dates) -> Setback? {
  proved require before.has(i) and after.has(i)

  was = try before.date_of(i, shipment)
  becomes = after.date_of(i, shipment)
  if becomes is some(time) and time <= was { return none }
  Setback { was, promise: promise_after(order.promise_for(shipment), was, becomes) }
}

fn promise_after(promised: Int?, was: Int, becomes: Int?) -> Promise {
  date = promised else return :not_made
  if was > date { return :already_late }
  if becomes is some(time) and time <= date { :kept } else { :slips }
}

// Returns the ids of the orders that have no date to compare with, since they're stuck already.
pub fn find_undated(orders: [Order], before: Dates) -> List<Int> {
  proved require before.are_for(orders.size)
  claim are_the_undated(result, orders, before)

  var ids = List<Int>()
  for i, order in orders {
    if before.finishes[i] is :stuck_at(_) { ids.push(order.id) }
  }

  ids
}
