// Offers and bookings in a shop whose shifts don't give every promised order a date. It's Monday
// 9:00, and Ann runs the only mill.

import /shopsim { Shop }
import /src/orders { Order }
import ./booking { booking_refusal }
import ./builders { cut, mill_for, minute, monday, shop_with }
import ./offering { offer_refusal }
import ./random_shops { end_of_time, sample }

const milling = cut([0], minute, lot_size: 50)
const next_monday = monday(7 * 24 + 16)

// It would be finished at 9:00 next Monday.
const a = Order { id: 1, pieces: 2400, steps: [milling], promised: next_monday }
const j = Order { id: 2, pieces: 900, steps: [milling], priority: 1, promised: monday(2 * 24 + 12) }

fn shop_of(orders: [Order], weeks: Size) -> Shop { shop_with(mill_for(weeks), orders, monday(9)) }

test "nothing is offered or booked while a promised order outlasts the shifts" {
  shop = shop_of([a], weeks: 1)
  expect offer_refusal(shop, j) is not none
  expect booking_refusal(shop, j) is not none
}

test "no booking turns out to let anyone down once later shifts are given" (seed: u32) {
  has_parts = each(false, true)
  for offset in 0..20 {
    var known = sample(seed +% u32(offset))
    if has_parts { known = known.with_part_promises(seed) }
    open_orders = known.orders[..known.orders.size - 1]
    order = Order { ..known.orders[open_orders.size], promised: end_of_time, part_promise: none }
    if booking_refusal(shop_with(known.plant, open_orders, known.now), order) is not none {
      continue
    }

    real_plant = known.with_a_last_shift().plant
    before = shop_with(real_plant, open_orders, known.now).schedule()
    after = shop_with(real_plant, open_orders + [order], known.now).schedule()
    for i, other in open_orders {
      if other.promised is some(date) {
        expect before.finishes[i] is :at(was)
          and after.finishes[i] is :at(time)
          and time <= max(was, date)
      }

      if other.part_promise is some(part) {
        expect before.part_dates[i] is some(was)
          and after.part_dates[i] is some(time)
          and time <= max(was, part.date)
      }
    }
  }
}
