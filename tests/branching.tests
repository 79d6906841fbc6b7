// An offer tries late releases on branches of one simulation, in which the material is held.

import random
import /src/dispatch { Simulation }
import /src/floor { Floor }
import /src/queue
import ./running_shops { either_sample }

test "a branch goes just as it would if its material were delivered at that time" (seed: u32) {
  var shop = either_sample(seed).with_part_promises(seed), rng = random.new(seed)
  held = rng.below(shop.orders.size)
  shop.orders[held].material_at = shop.now
  var floor = Floor.new(shop.plant, shop.orders, shop.now)
  floor.hold_material(held)
  var trunk = Simulation.of(floor, queue.in_order(shop.orders))

  var release = shop.now, orders = copy shop.orders
  for _ in 0..10 {
    release += rng.below(100)
    orders[held].material_at = release
    plain = dispatch.simulate_shop(shop.plant, orders, shop.now)
    var branch = trunk.branch_at(release)
    expect branch.play_out([]) and branch.floor.dates() == plain.dates()
    for machine, station in plain.stations {
      expect branch.floor.stations[machine].runs == station.runs
    }
  }
}
