// Rules about several calls, which are proved for every shop and order.

import ./shopsim { Shop }
import ./src/checks { is_time }
import ./src/delays { are_the_delays, are_the_undated, is_done_by, is_harmed, spares }
import ./src/orders { Order }

// A quote says exactly what the schedule becomes if its order is then accepted.
pub fn is_quote_kept(shop: Shop, order: Order) -> ProofOnly<Bool> {
  claim if succeeds { result }

  quote = shop.quote(order)
  before = shop.schedule().finishes

  var accepted = copy shop
  accepted.add_order(order)
  after = accepted.schedule().finishes

  proof_only(
    quote.finish == after[shop.orders.size]
      and are_the_delays(quote.delays, shop.orders, before, after[..shop.orders.size])
      and are_the_undated(quote.undated, shop.orders, before)
  )
}

// An order that could be added is booked just if it would keep its promise and harm nobody. If
// not, the first reason that applies is given.
pub fn is_booking_right(shop: Shop, order: Order, margin: Int) -> ProofOnly<Bool> {
  claim if succeeds { result }

  before = shop.schedule().finishes
  var added = copy shop
  added.add_order(order)
  after = added.schedule().finishes

  count = shop.orders.size
  spec is_in_time = order.promised is some(date) and is_done_by(after[count], date - margin)

  var booked = copy shop
  booked.book(order, margin) catch problem {
    return proof_only(
      match problem {
        :bad_margin => not is_time(margin)
        :no_promise => is_time(margin) and order.promised is none
        :misses_promise => is_time(margin) and order.promised is not none and not is_in_time
        :harms_order(id) => is_time(margin) and is_in_time and any i, harmed in shop.orders {
          harmed.id == id
            and is_harmed(harmed, before[i], after[i], margin)
            and spares(i, shop.orders, before, after, margin)
        }
        else => false
      }
    )
  }

  proof_only(is_in_time and spares(count, shop.orders, before, after, margin))
}

// Whatever the margin, a booking lets no customer down. An order that had a date still has one. If
// it was on time it still is, and if it was late it's no later. The new order is on time too.
pub fn is_nobody_let_down(shop: Shop, order: Order, margin: Int) -> ProofOnly<Bool> {
  claim if succeeds { result }

  before = shop.schedule().finishes
  var booked = copy shop
  booked.book(order, margin)
  after = booked.schedule().finishes

  proof_only(
    order.promised is some(promised)
      and is_done_by(after[shop.orders.size], promised)
      and every i,
    other in shop.orders {
      if before[i] is :at(was) {
        after[i] is :at(time) and if other.promised is some(date) { time <= max(was, date) }
      }
    },
  )
}
