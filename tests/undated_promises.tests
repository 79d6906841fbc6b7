// Offers and bookings in a shop whose shifts don't give every promised order a date. It's Monday
// 9:00, and Ann runs the only mill.

import /shopsim
import /src/offers { Terms }
import /src/orders { Order }
import ./asking { booking_refusal, offer_for, offer_refusal, refusal }
import ./builders {
  as_offered, cut, mill_for, minute, monday, monday_shop, shop_with, tuesday, with_part,
}
import ./random_shops { end_of_time, sample }

const milling = cut([0], minute, lot_size: 50)
const friday = monday(4 * 24 + 16)
const next_monday = monday(7 * 24 + 16)

// It would be finished at 9:00 next Monday.
const a = Order { id: 1, pieces: 2400, steps: [milling], promised: next_monday }
const j = Order { id: 2, pieces: 900, steps: [milling], priority: 1, promised: monday(2 * 24 + 12) }
const as_a_rush = Terms { priorities: [1] }

test "nothing is offered or booked while a promised order outlasts the shifts" {
  shop = monday_shop([a], mill_for(weeks: 1))
  expect offer_refusal(shop, j) == :undated_promise(a.id)
  expect booking_refusal(shop, j) == :undated_promise(a.id)

  quote = shop.quote(j)
  expect quote.finish == :at(tuesday(16)) and quote.undated == [a.id]
  expect refusal(shop, j) is none
}

test "with the shifts that it needs, that order is seen to be harmed" {
  shop = monday_shop([a], mill_for(weeks: 2))
  expect shop.offer(j, as_a_rush) == :no_safe_plan(shop.quote(j))
  expect booking_refusal(shop, j) == :harms_order(a.id)
}

test "with its promise taken off, that order blocks nothing" {
  shop = monday_shop([Order { ..a, promised: none }], mill_for(weeks: 1))
  expect offer_for(shop, j, as_a_rush).promise == tuesday(16)
  expect booking_refusal(shop, j) is none
}

test "a part promise needs only its part to have a date" {
  unpromised = Order { ..a, promised: none }
  undated = monday_shop([with_part(unpromised, 2400, next_monday)], mill_for(weeks: 1))
  expect offer_refusal(undated, j) == :undated_promise(a.id)
  expect booking_refusal(undated, j) == :undated_promise(a.id)

  var shop = monday_shop([with_part(unpromised, 50, friday)], mill_for(weeks: 1))
  expect shop.schedule().part_dates[0] == monday(9, 50)
  shop.book(as_offered(j, offer_for(shop, j, as_a_rush)), 0)
  expect shop.schedule().part_dates[0] == monday(2 * 24 + 8, 50)
}

test "the earliest added is named, after bad data and no promise, and before any other reason" {
  unskilled = Order { id: 5, pieces: 10, steps: [cut([0], minute, skill: 2)], promised: friday }
  shop = monday_shop([unskilled, Order { ..unskilled, id: 3 }], mill_for(weeks: 2))
  small = Order { ..j, pieces: 120, priority: 0, promised: each(monday(12), monday(10)) }
  expect offer_refusal(shop, small) == :undated_promise(5)
  expect booking_refusal(shop, small) == :undated_promise(5)

  expect booking_refusal(shop, Order { ..small, promised: none }) == :no_promise
  expect offer_refusal(shop, Order { ..small, pieces: 0 }) == :no_pieces
  expect booking_refusal(shop, Order { ..small, pieces: 0 }) == :no_pieces
  expect shop.offer(small, Terms { priorities: [] }) fails :no_priorities
}

test "the refusal says what to do" {
  message = shopsim.problem_message(:undated_promise(5))
  expect message.starts_with("order 5 ")
  expect message.ends_with("give the shifts or skills that it needs, or take its promise off")
}

test "no booking turns out to let anyone down once later shifts are given" (seed: u32) {
  has_parts = each(false, true)
  for offset in 0..20 {
    var known = sample(seed +% u32(offset))
    if has_parts { known = known.with_part_promises(seed) }
    open_orders = known.orders[..known.orders.size - 1]
    order = Order { ..known.orders[open_orders.size], promised: end_of_time, part_promise: none }
    if booking_refusal(shop_with(known.plant, open_orders, known.now), order) is not none {
      continue
    }

    real_plant = known.with_a_last_shift().plant
    before = shop_with(real_plant, open_orders, known.now).schedule()
    after = shop_with(real_plant, open_orders + [order], known.now).schedule()
    for i, other in open_orders {
      if other.promised is some(date) {
        expect before.finishes[i] is :at(was)
          and after.finishes[i] is :at(time)
          and time <= max(was, date)
      }

      if other.part_promise is some(part) {
        expect before.part_dates[i] is some(was)
          and after.part_dates[i] is some(time)
          and time <= max(was, part.date)
      }
    }
  }
}
