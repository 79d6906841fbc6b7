// Why the stations begin with just the running lots, and why those keep the rules for a run.

import ../checks { has_valid_lots, is_valid_shop }
import ../floor { has_right_tools }
import ../machines { Station }
import ../orders { Order }
import ../plant { Plant }
import ../rules { belongs_on, fits_in, has_one_recipe, recipe_of, space_of }
import ../stock { pieces_in }
import ../under_way {
  can_be_running, go_together, has_running_lot, is_possible, need_for, placed_lots_of, placed_on,
  portion_of, space_for, space_on,
}
import ./counting { have_only_running, running_on }
import ./placing { is_among }
import ./staffing { is_untouched }

// The station has its running lots on it, and has done nothing else.
pub spec fn is_opening(station: Station, machine: Int, orders: [Order], now: Int) -> Bool {
  station.loaded() == placed_on(machine, orders).map(placed => portion_of(placed))
    and station.runs.size == if placed_on(machine, orders).is_empty() { 0 } else { 1 }
    and every run in station.runs { run.start == now and run.portions == station.loaded() }
    and station.is_up_to(now)
}

pub spec fn keeps_the_rules(
  station: Station,
  machine: Int,
  plant: Plant,
  orders: [Order],
  now: Int,
) -> Bool {
  every run in station.runs {
    belongs_on(machine, run.portions, orders)
      and has_one_recipe(run.portions, orders)
      and fits_in(station.machine, run.portions, orders)
  }
    and has_right_tools(
      station.machine,
      has_running_lot(machine, orders),
      station.runs,
      station.tool,
      orders,
    )
    and is_untouched(station, machine, plant, orders, now)
}

// The station is waiting for any labor that its lots have left.
pub spec fn awaits_labor(
  station: Station,
  machine: Int,
  plant: Plant,
  orders: [Order],
  now: Int,
) -> Bool {
  every placed in placed_on(machine, orders) {
    if need_for(placed, plant, orders) is some(need) and need.seconds > 0 {
      station.needed_labor(now) is some(labor)
        and labor.skill == need.skill
        and labor.seconds == need.seconds
    }
  }
}

pub proof fn lots_make_a_run(machine: Int, plant: Plant, orders: [Order], now: Int) {
  spec placed_lots = placed_on(machine, orders)
  spec portions = placed_lots.map(placed => portion_of(placed))

  require is_valid_shop(plant, orders, now), can_be_running(orders, plant, now)
  require 0 <= machine < plant.machines.size, orders.size <= 1 << 56
  require every order in orders { order.steps.size <= 1 << 56 }

  claim every placed in placed_lots {
    placed.lot.machine == machine
      and is_among(placed, orders)
      and is_possible(placed.lot, orders[placed.order], plant, now)
  }

  claim every placed in placed_lots {
    need_for(placed, plant, orders) == need_for(placed_lots[0], plant, orders)
  }

  claim belongs_on(machine, portions, orders)
  claim has_one_recipe(portions, orders)
  claim fits_in(plant.machines[machine], portions, orders)
  claim plant.machines[machine].oven_capacity is not none or placed_lots.size <= 1

  placing.placed_are_among(orders)
  placing.placed_are_sound(orders, plant)
  prove every placed in placed_lots {
    placed_lots_of(orders).has(placed) and placed.lot.machine == machine
  }

  prove every placed in placed_lots { portion_of(placed).step == placed.lot.step }
  prove every later in 0..placed_lots.size {
    every earlier in 0..later { go_together(placed_lots[later], placed_lots[earlier]) }
  }

  prove every placed in placed_lots { recipe_of(portion_of(placed), orders) == placed.bake?.recipe }
  prove every placed in placed_lots { placed.bake?.recipe == placed_lots[0].bake?.recipe }
  prove every placed in placed_lots { placed.lot.seconds_left == placed_lots[0].lot.seconds_left }
  prove space_of(portions, orders) == placed_lots.sum(placed => space_for(placed))
  prove placed_lots.sum(placed => space_for(placed)) == space_on(machine, placed_lots_of(orders))
  prove placed_lots.size <= 1 or go_together(placed_lots[1], placed_lots[0])
}

spec fn placed_pieces(orders: [Order], machine: Int, index: Int, step: Int) -> Int {
  placed_lots_of(orders)
    .sum(
      placed => if placed.order == index
          and placed.lot.machine == machine
          and placed.lot.step == step {
        placed.lot.pieces
      } else {
        0
      }
    )
}

proof fn placed_add_up(orders: [Order], machine: Int, index: Int, step: Int) {
  require orders.size <= 1 << 56
  claim placed_pieces(orders, machine, index, step)
    == if orders.get(index) is some(order) { running_on(order, machine, step) } else { 0 }

  if not orders.is_empty() {
    placed_add_up(orders[..orders.size - 1], machine, index, step)
  }
}

pub proof fn only_running_at_first(stations: [Station], orders: [Order], index: Int, now: Int) {
  require 0 <= index < orders.size <= 1 << 56
  require every order in orders { has_valid_lots(order) and order.steps.size <= 1 << 56 }
  require every machine, station in stations { is_opening(station, machine, orders, now) }
  claim have_only_running(stations, index, orders[index])

  placing.placed_are_among(orders)
  prove every placed in placed_lots_of(orders) { portion_of(placed).step == placed.lot.step }
  prove every machine, station in stations {
    every step: Int {
      pieces_in(station.loaded(), index, step) == running_on(orders[index], machine, step)
    }
  } by {
    placed_add_up(orders, machine, index, step)
  }
}
