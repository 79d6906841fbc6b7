import ./operators { Shift }
import ./orders { Bake, PartPromise }

const one_mill = Plant { machines: [Machine {}], operators: [] }
const quick_cut = Cut { skill: 1, tool: 1, tool_change_seconds: 0, seconds_per_piece: 1 }
const milling = Step { machines: [0], work: :cut(quick_cut) }
const ten_pieces = Order { id: 1, pieces: 10, steps: [milling] }

fn check_second_step(step: Step) {
  check_order(Order { ..ten_pieces, steps: [milling, step] }, one_mill)
}

fn check_started(started: [Lot]) { check_order(Order { ..ten_pieces, started }, one_mill) }

test "a plant's times have to be in range, and its shifts have to run forward" {
  bad_time = each(-1, max_time + 1)
  machines = [Machine { free_at: max_time }, Machine { free_at: bad_time }]
  expect check_plant(Plant { ..one_mill, machines }) fails :bad_machine(1)

  shift = each(Shift { start: 9, end: 8 }, Shift { start: bad_time, end: bad_time })
  operators = [Operator { skills: [], shifts: [] }, Operator { skills: [], shifts: [shift] }]
  expect check_plant(Plant { ..one_mill, operators }) fails :bad_shift_of_operator(1)
}

test "each problem has its own message" {
  problems: List<Problem> = [
    :bad_now,
    :bad_machine(2),
    :bad_shift_of_operator(2),
    :bad_recipe(2),
    :duplicate_id,
    :no_pieces,
    :no_steps,
    :bad_date,
    :bad_machines_in_step(2),
    :bad_number_in_step(2),
    :bad_lot(2),
    :too_many_started,
    :bad_margin,
    :no_promise,
    :misses_promise,
    :harms_order(2),
    :no_priorities,
    :bad_release(2),
    :bad_wanted_date,
    :bad_part_pieces,
    :undated_promise(2),
    :misses_part_promise,
  ] + Fault.all.map(fault => Problem.bad_running_lot(LotFault { lot: 2, fault }))

  expect Set.of(problems.map(problem => "{problem}")).size == problems.size
}

test "an order needs pieces, steps and real dates" {
  expect check_order(ten_pieces, one_mill) succeeds
  expect check_order(Order { ..ten_pieces, pieces: each(0, -5) }, one_mill) fails :no_pieces
  expect check_order(Order { ..ten_pieces, steps: [] }, one_mill) fails :no_steps
  expect check_order(Order { ..ten_pieces, material_at: -1 }, one_mill) fails :bad_date

  in_milliseconds = 1_799_000_000_000
  expect check_order(Order { ..ten_pieces, promised: in_milliseconds }, one_mill) fails :bad_date
}

test "a step has to name machines that exist" {
  expect check_second_step(Step { ..milling, machines: [] }) fails :bad_machines_in_step(1)
  expect check_second_step(Step {
    ..milling,
    machines: [0, each(-1, 1)],
  }) fails :bad_machines_in_step(1)
}

test "a step's numbers have to be in range" {
  expect check_second_step(Step { ..milling, lot_size: 0 }) fails :bad_number_in_step(1)

  cut = each(
    Cut { ..quick_cut, tool_change_seconds: -1 },
    Cut { ..quick_cut, seconds_per_piece: 0 },
    Cut { ..quick_cut, seconds_per_piece: Int.max_value() },
  )

  expect check_second_step(Step { ..milling, work: :cut(cut) }) fails :bad_number_in_step(1)
}

test "started lots have to be on the route, and can't outnumber the order" {
  done = Lot { pieces: 5, steps_done: 1 }
  expect check_started([done, done]) succeeds
  expect check_started([done, Lot { ..done, steps_done: each(-1, 2) }]) fails :bad_lot(1)
  expect check_started([Lot { ..done, pieces: -1 }]) fails :bad_lot(0)
  expect check_started([
    done,
    Lot { ..done, pieces: each(6, Int.max_value()) },
  ]) fails :too_many_started
}

// The last second of 9999. It's written out, so that a slip in `max_time` shows.
const last_second = 253_402_300_799

fn problem_with_order(order: Order, plant: Plant = one_mill) -> Problem? {
  check_order(order, plant) catch problem { return problem }
  none
}

fn problem_with_plant(plant: Plant) -> Problem? {
  check_plant(plant) catch problem { return problem }
  none
}

test "each of an order's times is accepted from 1970 to 9999, and not a second outside" {
  (time, is_good) = each((-1, false), (0, true), (last_second, true), (last_second + 1, false))
  new_tool = Step { ..milling, work: :cut(Cut { ..quick_cut, tool_change_seconds: time }) }
  started = [Lot { pieces: 1, steps_done: 0, ready_at: time }]
  cases: List<(Order, Problem)> = [
    (Order { ..ten_pieces, promised: time }, :bad_date),
    (Order { ..ten_pieces, material_at: time }, :bad_date),
    (Order { ..ten_pieces, part_promise: PartPromise { pieces: 1, date: time } }, :bad_date),
    (Order { ..ten_pieces, started }, :bad_lot(0)),
    (Order { ..ten_pieces, steps: [new_tool] }, :bad_number_in_step(0)),
  ]

  for (order, problem) in cases {
    expect problem_with_order(order) == if is_good { none } else { problem }
  }
}

test "a recipe's times go up to the same limit, and loading takes at least a second" {
  (load_seconds, bake_seconds, is_good) = each(
    (1, 0, true),
    (last_second, last_second, true),
    (0, 0, false),
    (1, -1, false),
    (last_second + 1, 0, false),
    (1, last_second + 1, false),
  )

  good = Recipe { skill: 1, load_seconds: 1, bake_seconds: 1 }
  plant = Plant { ..one_mill, recipes: [good, Recipe { skill: 1, load_seconds, bake_seconds }] }
  expect problem_with_plant(plant) == if is_good { none } else { Problem.bad_recipe(1) }
}

test "a step's cutting may take as long as there is, and not a second more" {
  expect problem_with_order(Order { ..ten_pieces, pieces: last_second }) is none
  expect problem_with_order(Order { ..ten_pieces, pieces: last_second + 1 })
    == :bad_number_in_step(0)
}

test "an oven, a piece's space and a lot can be as small as 1, and no smaller" {
  (size, is_good) = each((1, true), (0, false), (-1, false))
  recipes = [Recipe { skill: 1, load_seconds: 1, bake_seconds: 1 }]
  plant = Plant { machines: [Machine { oven_capacity: 1 }], operators: [], recipes }
  expect problem_with_plant(Plant { ..plant, machines: [Machine { oven_capacity: size }] })
    == if is_good { none } else { Problem.bad_machine(0) }

  (space_per_piece, lot_size) = each((size, 1), (1, size))
  step = Step { machines: [0], work: :bake(Bake { recipe: 0, space_per_piece }), lot_size }
  expect problem_with_order(Order { ..ten_pieces, steps: [step] }, plant)
    == if is_good { none } else { Problem.bad_number_in_step(0) }
}
