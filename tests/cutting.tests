import /shopsim { Shop }
import /src/machines { Machine }
import /src/orders { Lot, Order }
import /src/plant { Plant }
import ./builders { cut, cutters, finishes, operator, shop_with }

const ten_seconds = Order { id: 1, pieces: 10, steps: [cut([0], 1)] }

test "a step waits for the last of its parts, its machine and a qualified operator" {
  (material_at, free_at, shift_start) = each((90, 20, 30), (10, 90, 30), (10, 20, 90))
  plant = Plant {
    ..cutters(0, 0),
    machines: [Machine { free_at }],
    operators: [operator(skills: [2]), operator([(shift_start, 500)])],
  }

  expect finishes(plant, [Order { ..ten_seconds, material_at }]) == [:at(100)]
}

test "nothing starts before now" {
  expect finishes(cutters(1, 1), [ten_seconds], now: 700) == [:at(710)]
}

test "one operator can't run two machines at once" {
  orders = [ten_seconds, Order { id: 2, pieces: 10, steps: [cut([1], 1)] }]
  expect finishes(cutters(2, 1), orders) == [:at(10), :at(20)]
  expect finishes(cutters(2, 2), orders) == [:at(10), :at(10)]
}

test "a higher priority goes first, and equals keep their order" {
  orders =
    [0, Int.min_value(), Int.max_value(), 0].map(priority => Order { ..ten_seconds, priority })
  numbered = List.filled_by(4, id => Order { ..orders[id], id })
  expect finishes(cutters(1, 1), numbered) == [:at(20), :at(40), :at(10), :at(30)]
}

test "a machine that has the tool is preferred to one that's listed first" {
  plant = Plant { ..cutters(0, 1), machines: [Machine { tool: 5 }, Machine { tool: 6 }] }
  (tool, finish) = each((6, 10), (7, 110))
  order = Order { ..ten_seconds, steps: [cut([0, 1], 1, tool, tool_change_seconds: 100)] }
  expect finishes(plant, [order]) == [:at(finish)]
}

test "partial lots let two steps overlap" {
  (lot_size, finish) = each((10, 20), (5, 15), (1, 11))
  order = Order {
    ..ten_seconds,
    steps: [cut([0], 1, lot_size: lot_size), cut([1], 1, lot_size: lot_size)],
  }

  expect finishes(cutters(2, 2), [order]) == [:at(finish)]
}

test "lots are regrouped to each step's size, and the last may be short" {
  order = Order { ..ten_seconds, steps: [cut([0], 1, lot_size: 3), cut([1], 1, lot_size: 4)] }
  runs = shop_with(cutters(2, 2), [order]).schedule().runs
  expect runs[0].map(run => run.portions[0].pieces) == [3, 3, 3, 1]
  expect runs[1].map(run => (run.start, run.portions[0].pieces)) == [(6, 4), (10, 4), (14, 2)]
}

test "lots are spread over the machines that can take them" {
  order = Order { ..ten_seconds, steps: [cut([0, 1], 1, lot_size: 5)] }
  expect finishes(cutters(2, 2), [order]) == [:at(5)]
}

test "a piece that takes longer than any shift is made over several" {
  plant = Plant { ..cutters(1, 0), operators: [operator([(0, 8), (24, 32), (48, 56)])] }
  expect finishes(plant, [Order { id: 1, pieces: 1, steps: [cut([0], 20)] }]) == [:at(52)]
}

test "an open job goes on from where its pieces are" {
  started = [Lot { pieces: 7, steps_done: 2 }, Lot { pieces: 2, steps_done: 1 }]
  order = Order { ..ten_seconds, steps: [cut([0], 100), cut([0], 1)], started }
  expect finishes(cutters(1, 1), [order]) == [:at(103)]
}

test "an order whose pieces are all done is finished now, whenever its material was due" {
  order = Order { ..ten_seconds, started: [Lot { pieces: 10, steps_done: 1 }], material_at: 900 }
  expect finishes(cutters(1, 1), [order], now: 50) == [:at(50)]
}

test "an order is stuck at the step that has no operator, or that outlasts the shifts" {
  second_step = each(cut([0], 1, skill: 2), cut([0], 1000))
  order = Order { ..ten_seconds, steps: [cut([0], 1), second_step, cut([0], 1)] }
  expect finishes(cutters(1, 1), [order]) == [:stuck_at(1)]
}

test "a shop refuses a bad time, and a second order with the same id" {
  expect Shop.new(-1, cutters(1, 1)) fails :bad_now
  expect shop_with(cutters(1, 1), [ten_seconds, ten_seconds]) fails :duplicate_id
}
