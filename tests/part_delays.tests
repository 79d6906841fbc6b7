// What a new order does to the parts that were promised for open ones.

import /src/checks { Problem }
import /src/delays { PartDelay, Promise }
import /src/offers { Terms }
import /src/orders { Lot, Order }
import /src/plant { Plant }
import ./asking { booking_refusal, offer_for }
import ./builders { as_offered, cut, cutters, operator, shop_with, with_part }

// Its first 50 pieces are finished at 50, and it then waits for the rest, which end at 550.
const open_job = Order {
  id: 41,
  pieces: 100,
  steps: [cut([0], 1, lot_size: 50)],
  promised: 600,
  material_at: 500,
  started: [Lot { pieces: 50, steps_done: 0 }],
}

// It moves the job's first lot to 70, and leaves its second alone.
const rush = Order { id: 42, pieces: 20, steps: [cut([0], 1)], priority: 1, promised: 1000 }

fn until(shift_end: Int) -> Plant {
  Plant { ..cutters(1, 0), operators: [operator([(0, shift_end)])] }
}

test "a quote names a part that it delays, even if the whole order isn't" {
  cases: List<(Int, Promise)> = [(49, :already_late), (50, :slips), (69, :slips), (70, :kept)]
  for (date, promise) in cases {
    quote = shop_with(cutters(1, 1), [with_part(open_job, 50, date)]).quote(rush)
    expect quote.delays.is_empty()
    expect quote.part_delays == [PartDelay { id: 41, was: 50, becomes: 70, promise }]
  }
}

test "a quote doesn't name a part that's ready as soon as before" {
  shop = shop_with(cutters(1, 1), [with_part(open_job, 50, each(49, 50))])
  quote = shop.quote(Order { ..rush, material_at: 490 })
  expect quote.delays.map(delay => delay.id) == [41] and quote.part_delays.is_empty()
}

test "a part that's pushed past the last shift slips, even if its order had no date" {
  quote = shop_with(until(60), [with_part(open_job, 50, 5000)]).quote(rush)
  expect quote.undated == [41]
  expect quote.part_delays == [PartDelay { id: 41, was: 50, becomes: none, promise: :slips }]
}

test "a part that had no date anyway isn't delayed, and its order is undated" {
  quote = shop_with(until(60), [with_part(open_job, 51, 5000)]).quote(rush)
  expect quote.undated == [41] and quote.part_delays.is_empty()
}

test "a booking may delay a part up to its promise less the margin, and a late one not at all" {
  cases: List<(Int, Int, Problem?)> = [
    (70, 0, none),
    (69, 0, :harms_order(41)),
    (75, 5, none),
    (74, 5, :harms_order(41)),
    (49, 0, :harms_order(41)),
  ]

  for (date, margin, problem) in cases {
    shop = shop_with(cutters(1, 1), [with_part(open_job, 50, date)])
    expect booking_refusal(shop, rush, margin) == problem
    expect booking_refusal(shop, Order { ..rush, priority: 0 }, margin) is none
  }
}

test "a booking may not leave a part with no date, and one that had none blocks it" {
  cases: List<(Int, Problem?)> = [(49, :undated_promise(41)), (50, :harms_order(41)), (70, none)]
  for (shift_end, problem) in cases {
    shop = shop_with(until(shift_end), [with_part(Order { ..open_job, promised: none }, 50, 5000)])
    expect booking_refusal(shop, rush) == problem
  }
}

test "an offer waits its turn to keep another order's part promise" {
  terms = Terms { priorities: [0, 1] }
  expect offer_for(shop_with(cutters(1, 1), [open_job]), rush, terms).promise == 20

  var shop = shop_with(cutters(1, 1), [with_part(open_job, 50, 60)])
  expect shop.offer(rush, Terms { priorities: [1] }) == :no_safe_plan(shop.quote(rush))
  offer = offer_for(shop, rush, terms)
  expect offer.priority == 0 and offer.promise == 70
  shop.book(as_offered(rush, offer), 0)
  expect shop.schedule().part_dates == [50, none]
}
