import ./machines { Machine }
import ./operators { Operator, Shift }
import ./orders { Cut, Lot }

const one_mill = Plant {
  machines: [Machine {}],
  operators: [
    Operator { skills: [1], shifts: [Shift { start: 0, end: 100 }] },
    Operator { skills: [1], shifts: [Shift { start: 200, end: 300 }] },
  ],
}

const milling = Step {
  machines: [0],
  work: :cut(Cut { skill: 1, tool: 1, tool_change_seconds: 30, seconds_per_piece: 10 }),
}

const first_task = Task { order: 0, step: 0 }

test "the first lot pays for the tool change, and the second doesn't" {
  orders = [Order { id: 1, pieces: 5, steps: [milling] }]
  var floor = Floor.new(one_mill, orders, 0)
  floor.start_cut(first_task, 3, 0, 0)
  expect floor.advance() and floor.now == 60 and floor.finish(0) == :stuck_at(0)
  floor.start_cut(first_task, 2, 0, 0)
  expect floor.advance() and floor.is_finished() and floor.finish(0) == :at(80)
}

test "a lot that outlasts a shift is finished by another operator" {
  orders = [Order { id: 1, pieces: 10, steps: [milling] }]
  var floor = Floor.new(one_mill, orders, 0)
  floor.start_cut(first_task, 10, 0, 0)
  expect floor.advance() and floor.now == 100
  expect floor.advance() and floor.now == 200
  floor.attend(0, 1)
  expect floor.advance() and floor.finish(0) == :at(230)
}

test "started lots and material turn up at their own times" {
  started = [Lot { pieces: 2, steps_done: 1 }, Lot { pieces: 3, steps_done: 2, ready_at: 40 }]
  orders = [Order { id: 1, pieces: 10, steps: [milling, milling], material_at: 70, started }]
  var floor = Floor.new(one_mill, orders, 10)
  expect floor.lots[0].waiting == [0, 2, 0]
  expect floor.advance() and floor.now == 40 and floor.lots[0].waiting == [0, 2, 3]
  expect floor.advance() and floor.now == 70 and floor.lots[0].waiting == [5, 2, 3]
}

test "the clock stops when the last shift has ended" {
  var floor = Floor.new(one_mill, [], 250)
  expect floor.advance() and floor.now == 300
  expect not floor.advance()
}
