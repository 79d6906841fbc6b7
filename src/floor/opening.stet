// Opens the floor at the shop's `now`, with its running lots in place and its deliveries to come.

part of floor

pub fn Floor.new(plant: Plant, orders: [Order], now: Int) -> Floor {
  proved require is_valid_shop(plant, orders, now) and can_be_running(orders, plant, now)
  claim result.plant == plant
    and result.orders == orders
    and result.opened_at == now
    and result.is_tracked()
    and result.has_kept_named()

  stations = running.opening_stations(plant, orders, now)
  timesheets = plant.operators.map(operator => Timesheet.new(operator))
  proof staffing.at_first(stations, stints_of(timesheets), plant, orders, now)
  var floor = Floor {
    plant,
    orders,
    opened_at: proof_only(now),
    now,
    stations,
    timesheets,
    lots: orders.map(order => opening_lots(order)),
    finished_at: List.filled(orders.size, none),
    part_finished_at: List.filled(orders.size, none),
    deliveries: deliveries_for(orders),
  }

  prove every i, lots in floor.lots { are_counted(lots, i, orders[i], floor.stations, now) } by {
    opening.only_running_at_first(floor.stations, orders, i, now)
    counting.at_first(lots, i, orders[i], floor.stations, now)
  }

  prove are_expected(floor.lots, floor.deliveries)
  spec opened = floor
  floor.advance_to(now)
  proof tracked_at_first(floor)
  proof named_are_awaited(opened, floor)
  floor.book_named_operators()
  floor
}

fn Floor.book_named_operators(edit self) {
  proved require @is_tracked() and @now == @opened_at and can_be_running(@orders, @plant, @now)
  proved require every placed in placed_lots_of(@orders) { @awaits_operator(placed) }
  claim @is_tracked() and @has_kept_named()

  placed_lots = running.place_all(@orders)
  for placed in placed_lots {
    invariant every each in placed_lots { @awaits_operator(each) or @has_kept(each) }

    operator = placed.lot.tended_by else continue

    // Each lot in an oven names its operator, who is only booked once.
    if not @timesheets[operator].stints.is_empty() { continue }

    spec was = self
    @attend(placed.lot.machine, operator)
    proof named_after_booking(was, self, placed, operator)
  }
}

// Even the pieces that are waiting here already begin as a delivery, at a time that has passed.
fn opening_lots(order: Order) -> Lots {
  proved require order.pieces > 0 and has_valid_lots(order) and checks.is_time(order.material_at)
  proved require counting.are_on_machines(order, 1 << 56)
  claim are_due(result.away, order, -1) and every pieces in result.waiting { pieces == 0 }
  claim counting.are_away_running(result, order)
  claim every lot in result.away {
    match lot.source {
      :delivery(time) => is_delivery_time(order, time)
      :machine(machine) => any its in order.running { its.machine == machine }
    }
  }

  claim result.total == order.pieces and result.waiting.size == order.steps.size + 1

  var lots = Lots.new(order.steps.size)
  for index, lot in order.started {
    invariant lots.total == order.started[..index].sum(each => each.pieces)
    invariant lots.away == order.started[..index].map(each => counting.away_lot(each))

    lots.expect_from(:delivery(lot.ready_at), lot.steps_done, lot.pieces)
  }

  spec started = lots
  for index, lot in order.running {
    invariant lots.total == started.total + order.running[..index].sum(each => each.pieces)

    lots.expect_from(:machine(lot.machine), lot.step + 1, lot.pieces)
  }

  lots.expect_from(:delivery(order.material_at), 0, order.pieces - lots.total)
  proof counting.due_at_first(lots, order)
  lots
}

spec fn is_delivery_time(order: Order, time: Int) -> Bool {
  time == order.material_at or any lot in order.started { lot.ready_at == time }
}

spec fn is_listed(deliveries: [Delivery], order: Int, time: Int) -> Bool {
  any delivery in deliveries { delivery.order == order and delivery.time == time }
}

spec fn are_listed(deliveries: [Delivery], index: Int, order: Order) -> Bool {
  is_listed(deliveries, index, order.material_at)
    and every lot in order.started { is_listed(deliveries, index, lot.ready_at) }
}

fn deliveries_for(orders: [Order]) -> List<Delivery> {
  proved require every order in orders { has_valid_lots(order) and order.material_at >= 0 }
  claim every delivery in result { delivery.time >= 0 and delivery.order < orders.size }
  claim every index, order in orders { are_listed(result, index, order) }
  claim every later in 0..result.size {
    every sooner in later..result.size { result[sooner].time <= result[later].time }
  }

  var deliveries = List<Delivery>()
  for index, order in orders {
    deliveries.push(Delivery { time: order.material_at, order: index, next_step: 0 })
    for lot in order.started {
      deliveries.push(Delivery { time: lot.ready_at, order: index, next_step: lot.steps_done })
    }
  }

  deliveries.sort_with((a, b) => a.time > b.time)
  deliveries
}
