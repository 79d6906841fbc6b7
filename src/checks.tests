import ./operators { Shift }

const one_mill = Plant { machines: [Machine {}], operators: [] }
const quick_cut = Cut { skill: 1, tool: 1, tool_change_seconds: 0, seconds_per_piece: 1 }
const milling = Step { machines: [0], work: :cut(quick_cut) }
const ten_pieces = Order { id: 1, pieces: 10, steps: [milling] }

fn check_second_step(step: Step) {
  check_order(Order { ..ten_pieces, steps: [milling, step] }, one_mill)
}

fn check_started(started: [Lot]) { check_order(Order { ..ten_pieces, started }, one_mill) }

test "a plant's times have to be in range, and its shifts have to run forward" {
  bad_time = each(-1, max_time + 1)
  machines = [Machine { free_at: max_time }, Machine { free_at: bad_time }]
  expect check_plant(Plant { ..one_mill, machines }) fails :bad_machine(1)

  shift = each(Shift { start: 9, end: 8 }, Shift { start: bad_time, end: bad_time })
  operators = [Operator { skills: [], shifts: [] }, Operator { skills: [], shifts: [shift] }]
  expect check_plant(Plant { ..one_mill, operators }) fails :bad_shift_of_operator(1)
}

test "each problem has its own message" {
  problems: List<Problem> = [
    :bad_now,
    :bad_machine(2),
    :bad_shift_of_operator(2),
    :bad_recipe(2),
    :duplicate_id,
    :no_pieces,
    :no_steps,
    :bad_date,
    :bad_machines_in_step(2),
    :bad_number_in_step(2),
    :bad_lot(2),
    :too_many_started,
  ]

  expect Set.of(problems.map(problem => "{problem}")).size == problems.size
}

test "an order needs pieces, steps and real dates" {
  expect check_order(ten_pieces, one_mill) succeeds
  expect check_order(Order { ..ten_pieces, pieces: each(0, -5) }, one_mill) fails :no_pieces
  expect check_order(Order { ..ten_pieces, steps: [] }, one_mill) fails :no_steps
  expect check_order(Order { ..ten_pieces, material_at: -1 }, one_mill) fails :bad_date

  in_milliseconds = 1_799_000_000_000
  expect check_order(Order { ..ten_pieces, promised: in_milliseconds }, one_mill) fails :bad_date
}

test "a step has to name machines that exist" {
  expect check_second_step(Step { ..milling, machines: [] }) fails :bad_machines_in_step(1)
  expect check_second_step(Step {
    ..milling,
    machines: [0, each(-1, 1)],
  }) fails :bad_machines_in_step(1)
}

test "a step's numbers have to be in range" {
  expect check_second_step(Step { ..milling, lot_size: 0 }) fails :bad_number_in_step(1)

  cut = each(
    Cut { ..quick_cut, tool_change_seconds: -1 },
    Cut { ..quick_cut, seconds_per_piece: 0 },
    Cut { ..quick_cut, seconds_per_piece: Int.max_value() },
  )

  expect check_second_step(Step { ..milling, work: :cut(cut) }) fails :bad_number_in_step(1)
}

test "started lots have to be on the route, and can't outnumber the order" {
  done = Lot { pieces: 5, steps_done: 1 }
  expect check_started([done, done]) succeeds
  expect check_started([done, Lot { ..done, steps_done: each(-1, 2) }]) fails :bad_lot(1)
  expect check_started([Lot { ..done, pieces: -1 }]) fails :bad_lot(0)
  expect check_started([
    done,
    Lot { ..done, pieces: each(6, Int.max_value()) },
  ]) fails :too_many_started
}
