// Offers that a careless shortcut would miss. It's Monday 9:00, and Ann runs the only mill.

import /src/offers { Terms }
import /src/orders { Lot, Order }
import ./asking { offer_for }
import ./builders { cut, mill_for, minute, monday, monday_shop, tuesday, with_part }

const a = Order { id: 1, pieces: 240, steps: [cut([0], minute, lot_size: 50)] }
const j = Order { ..a, id: 9, pieces: 120 }

test "a lower priority may meet the wanted date from a release after the best so far is finished" {
  friday = monday(4 * 24 + 16)
  b = Order { ..a, id: 2, priority: 2, material_at: monday(11), promised: monday(15) }
  shop = monday_shop([Order { ..a, pieces: 60, promised: friday }, b], mill_for(weeks: 2))
  one_lot = Order { ..j, steps: [cut([0], minute)] }
  terms = Terms { priorities: [0, 1], releases: [tuesday(8)] }

  soonest = offer_for(shop, one_lot, terms)
  expect (soonest.priority, soonest.release, soonest.promise) == (1, monday(9), monday(11))

  relaxed = offer_for(shop, one_lot, Terms { ..terms, wanted: friday })
  expect (relaxed.priority, relaxed.release, relaxed.promise) == (0, tuesday(8), friday)
  expect relaxed.quote.finish == :at(tuesday(10))
}

test "started pieces may keep a part promise, though the rest are released after it" {
  shop =
    monday_shop([Order { ..a, material_at: monday(10), promised: monday(14) }], mill_for(weeks: 2))
  order = with_part(j, 50, monday(10))
  terms = Terms { priorities: [0], releases: [monday(11), tuesday(8)] }

  offer = offer_for(shop, Order { ..order, started: [Lot { pieces: 50, steps_done: 0 }] }, terms)
  expect offer.release == monday(11) and offer.promise == monday(15, 10)
  expect offer.quote.part_date == monday(9, 50)

  expect shop.offer(order, terms) is :no_safe_plan(quote)
    and quote.finish == :at(tuesday(10))
    and quote.part_date == tuesday(8, 50)
}

test "a long list is tried at every place in the queue, however many there are" {
  due = Order {
    ..a,
    pieces: 60,
    priority: 99,
    material_at: monday(9, 30),
    promised: monday(10, 30),
  }

  others = List.filled_by(12, i => Order { ..due, id: 100 + i, priority: i, promised: none })
  terms = Terms {
    priorities: List.filled_by(13, i => i),
    releases: List.filled_by(40, i => monday(9, i)),
  }

  // Any release before 9:30 would take the mill ahead of the promised order.
  offer = offer_for(monday_shop([due] + others, mill_for(weeks: 2)), j, terms)
  expect (offer.priority, offer.release, offer.promise) == (12, monday(9, 30), monday(12, 30))
}
