// Runs a machine shop forward, to tell when an order could ship and which others it would delay.
// Times are in seconds since 1970, as a time_t is.

import ./src/checks { Problem }
import ./src/delays { Delay }
import ./src/dispatch
import ./src/floor { Finish }
import ./src/machines { Run }
import ./src/operators { Stint }
import ./src/orders { Order }
import ./src/plant { Plant }

// The real shop at one moment, with its open orders.
pub type Shop { now: Int, plant: Plant, orders: List<Order> }

// What the shop will do, from now until its orders are finished or its shifts run out.
pub data Schedule {
  // For each order, as they were added.
  finishes: List<Finish>,
  // For each machine, in order of time.
  runs: List<List<Run>>,
  // For each operator, in order of time.
  stints: List<List<Stint>>,
}

// What would happen if the shop took a new order.
pub data Quote {
  // When the new order would be ready.
  finish: Finish,
  // Each open order that would be finished later, as they were added.
  delays: List<Delay>,
  // The ids of open orders that can't be finished in the given shifts even without the new order,
  // so that there's no telling whether it would delay them.
  undated: List<Int>,
}

// Makes a shop with no orders. It keeps its own copy of the plant.
export fn Shop.new(now: Int, plant: Plant) -> Shop fails Problem {
  if not checks.is_time(now) { fail :bad_now }
  checks.check_plant(plant)
  Shop { now, plant, orders: [] }
}

// Adds an open job, or an order whose quote was accepted. The shop keeps its own copy.
export fn Shop.add_order(edit self, order: Order) fails Problem {
  claim if succeeds { @orders == old @orders + [order] } else { identical(self, old self) }

  if @orders.any(other => other.id == order.id) { fail :duplicate_id }
  checks.check_order(order, @plant)
  @orders.push(order)
}

// Works out who will do what, and when each order will be finished.
export fn Shop.schedule(self) -> Schedule {
  floor = dispatch.run_forward(@plant, @orders, @now)
  Schedule {
    finishes: floor.finishes(),
    runs: floor.stations.map(station => station.runs),
    stints: floor.timesheets.map(timesheet => timesheet.stints),
  }
}

// Runs the shop forward with and without `order`. The shop itself isn't changed.
export fn Shop.quote(self, order: Order) -> Quote fails Problem {
  var trial = copy self
  trial.add_order(order)

  before = @finishes()
  after = trial.finishes()
  Quote {
    finish: after[@orders.size],
    delays: delays.find_delays(@orders, before, after[..@orders.size]),
    undated: delays.find_undated(@orders, before),
  }
}

fn Shop.finishes(self) -> List<Finish> { dispatch.run_forward(@plant, @orders, @now).finishes() }

// Says what was wrong, in English.
export fn problem_message(problem: Problem) -> Text { "{problem}" }
