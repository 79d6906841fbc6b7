// Offers and bookings in a shop whose shifts don't give every promised order a date. It's Monday
// 9:00, and Ann runs the only mill.

import /shopsim { Shop }
import /src/orders { Order }
import ./booking { booking_refusal }
import ./builders { cut, mill_for, minute, monday, shop_with }
import ./offering { offer_refusal }

const milling = cut([0], minute, lot_size: 50)
const next_monday = monday(7 * 24 + 16)

// It would be finished at 9:00 next Monday.
const a = Order { id: 1, pieces: 2400, steps: [milling], promised: next_monday }
const j = Order { id: 2, pieces: 900, steps: [milling], priority: 1, promised: monday(2 * 24 + 12) }

fn shop_of(orders: [Order], weeks: Size) -> Shop { shop_with(mill_for(weeks), orders, monday(9)) }

test "nothing is offered or booked while a promised order outlasts the shifts" {
  shop = shop_of([a], weeks: 1)
  expect offer_refusal(shop, j) is not none
  expect booking_refusal(shop, j) is not none
}
