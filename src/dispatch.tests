import ./machines { Machine }
import ./operators { Operator, Shift }
import ./orders { Cut, PartPromise, Step }

const one_mill = Plant {
  machines: [Machine {}],
  operators: [Operator { skills: [1], shifts: [Shift { start: 0, end: 100 }] }],
}

const milling = Step {
  machines: [0],
  work: :cut(Cut { skill: 1, tool: 1, tool_change_seconds: 0, seconds_per_piece: 1 }),
  lot_size: 10,
}

// The first is finished at 30, and its part at 20. The second outlasts the shift.
const two_orders = [
  Order { id: 1, pieces: 30, steps: [milling], part_promise: PartPromise { pieces: 15, date: 0 } },
  Order { id: 2, pieces: 75, steps: [milling] },
]

test "a simulation stops once it has missed a deadline, and otherwise goes to the end" {
  cases = [
    (Deadline { time: 29, order: 0, shipment: :whole }, false, 30),
    (Deadline { time: 30, order: 0, shipment: :whole }, true, 100),
    (Deadline { time: 19, order: 0, shipment: :part }, false, 20),
    (Deadline { time: 20, order: 0, shipment: :part }, true, 100),
    (Deadline { time: -5, order: 0, shipment: :whole }, false, 0),
    (Deadline { time: 5000, order: 1, shipment: :whole }, false, 100),
  ]

  for (deadline, is_in_time, stopped_at) in cases {
    var simulation = Simulation.new(one_mill, two_orders, 0)
    expect simulation.play_out([deadline]) == is_in_time and simulation.floor.now == stopped_at
  }
}

test "each branch has the material from its own time on, and leaves the trunk without it" {
  var floor = Floor.new(one_mill, two_orders, 0)
  floor.hold_material(0)
  var trunk = Simulation.of(floor, in_order(two_orders))

  // The material waits for the other order's lot to come off.
  for (release, finish) in [(0, 30), (1, 40), (10, 40), (11, 50), (61, 100)] {
    var branch = trunk.branch_at(release)
    expect branch.floor.now == release
      and branch.play_out([])
      and branch.floor.finished_at[0] == finish
  }
}
