// The shop floor during one simulation. It keeps the rules about what may start, and leaves the
// choice of what does start to dispatch.stet.

part proofs/naming, proofs/stuck, proofs/tracking

import ./checks { has_valid_lots, has_valid_shifts, is_valid_shop }
import ./dates { Dates, Finish }
import ./lots { Lots, Source }
import ./machines { Labor, Machine, Portion, Run, Station }
import ./operators { Timesheet, is_on_shift }
import ./orders { Order, Step, Task, is_real }
import ./plant { Plant }
import ./proofs/counting {
  are_all_split_off, are_counted, are_due, differ_only_at, runs_of, undelivered,
}
import ./proofs/history
import ./proofs/opening
import ./proofs/placing
import ./proofs/staffing { are_staffed, stints_of }
import ./proofs/totals
import ./rules {
  belongs_on, fits_in, has_one_recipe, is_set_up, recipe_of, space_of, starts, tool_before,
}
import ./running { PlacedLot }
import ./stock {
  arrived, begun, delivered, ended, forever, has_done, has_parts, is_part_never_ready,
  is_part_ready_at, is_ready_at, is_stuck_at, needing, pieces_in,
}
import ./under_way {
  can_be_running, go_together, has_running_lot, is_possible, is_tended, is_under_way,
  named_operators_stay, need_for, opens_with_its_lots, placed_lots_of, placed_on,
}

data Delivery { time: Int, order: Size, next_step: Size }

// Some of the pieces at an order's first step are treated as if they were yet to come.
data Hold { order: Size, pieces: Int }

// An oven load that's being put together.
data Load { oven: Size, recipe: Int, space_left: Int, portions: List<Portion> }

spec fn is_sound(load: Load, capacity: Int?, orders: [Order]) -> Bool {
  belongs_on(load.oven, load.portions, orders)
    and every portion in load.portions { recipe_of(portion, orders) == load.recipe }
    and load.space_left >= 0
    and capacity is some(total)
    and space_of(load.portions, orders) + load.space_left == total
}

pub type Floor {
  pub readonly plant: read Plant,
  pub readonly orders: [Order],
  // The time that the simulation began at.
  pub readonly opened_at: ProofOnly<Int>,
  pub readonly now: Int,
  pub readonly stations: List<Station>,
  pub readonly timesheets: List<Timesheet>,
  // These three have an entry for each order.
  pub readonly lots: List<Lots>,
  pub readonly finished_at: List<Int?>,
  pub readonly part_finished_at: List<Int?>,
  // Those that are still to come, with the earliest last.
  deliveries: List<Delivery>,
  // The tasks that pieces reached when the clock last moved.
  pub readonly arrivals: List<Task> = [],
  hold: Hold? = none,
}
  claim is_valid_shop(@plant, @orders, @now)
  claim @stations.size == @plant.machines.size
    and every i, station in @stations { station.machine == @plant.machines[i] }
  claim @timesheets.size == @plant.operators.size
    and every i, timesheet in @timesheets { timesheet.operator == @plant.operators[i] }
  claim every delivery in @deliveries { delivery.time >= 0 and delivery.order < @orders.size }
  claim every later in 0..@deliveries.size {
    every sooner in later..@deliveries.size { @deliveries[sooner].time <= @deliveries[later].time }
  }
  claim every task in @arrivals { is_real(task, @orders) }
  claim if @hold is some(hold) { hold.order < @orders.size and hold.pieces >= 0 }
  // Each order has exactly the pieces that were ordered.
  claim @lots.size == @orders.size and every i, lots in @lots {
    lots.total == @orders[i].pieces and lots.waiting.size == @orders[i].steps.size + 1
  }
  claim every lots in @lots {
    every lot in lots.away {
      if lot.source is :machine(machine) { machine < @stations.size }
    }
  }
  // An order is called finished just when every piece is.
  claim @finished_at.size == @orders.size and every i, time in @finished_at {
    (time is not none) == (@lots[i].waiting[@orders[i].steps.size] == @orders[i].pieces)
  }
  // So is its promised part, just when enough of them are.
  claim @part_finished_at.size == @orders.size and every i, time in @part_finished_at {
    (time is not none)
      == (@orders[i].part_promise is some(part)
        and @lots[i].waiting[@orders[i].steps.size] >= part.pieces)
  }
  // The running lots go first on their machines.
  claim every i, station in @stations { opens_with_its_lots(station.runs, i, @orders, @opened_at) }
  // Nothing starts without an operator who has the skill.
  claim every i, station in @stations {
    every run in station.runs {
      is_under_way(run, i, @orders, @opened_at) or any timesheet in @timesheets {
        any stint in timesheet.stints { starts(stint, run, i, @plant, @orders) }
      }
    }
  }
  // An oven load never mixes recipes, and always fits.
  claim every i, station in @stations {
    every run in station.runs {
      belongs_on(i, run.portions, @orders)
        and has_one_recipe(run.portions, @orders)
        and fits_in(station.machine, run.portions, @orders)
    }
  }
  // No tool change is skipped, or made for nothing.
  claim every i, station in @stations {
    has_right_tools(
      station.machine,
      has_running_lot(i, @orders),
      station.runs,
      station.tool,
      @orders,
    )
  }
  // Every run gets the labor that it needs.
  claim are_staffed(@stations, stints_of(@timesheets), @plant, @orders, @opened_at)
  // The counters in `lots` agree with the deliveries and the runs. Private methods break this.
  claim every pub method {
    if (old self).is_tracked() { @is_tracked() }
  }
  claim every pub method {
    if (old self).has_kept_named() { @has_kept_named() }
  }

pub spec fn has_right_tools(
  machine: Machine,
  opens_with_a_lot: Bool,
  runs: [Run],
  tool: Int?,
  orders: [Order],
) -> Bool {
  opaque

  every index in 0..runs.size { is_set_up(machine, opens_with_a_lot, runs, index, orders) }
    and (machine.oven_capacity is not none or tool == tool_before(machine, runs, runs.size, orders))
}

pub fn Floor.new(plant: Plant, orders: [Order], now: Int) -> Floor {
  proved require is_valid_shop(plant, orders, now) and can_be_running(orders, plant, now)
  claim result.plant == plant
    and result.orders == orders
    and result.opened_at == now
    and result.is_tracked()
    and result.has_kept_named()

  stations = running.opening_stations(plant, orders, now)
  timesheets = plant.operators.map(operator => Timesheet.new(operator))
  proof staffing.at_first(stations, stints_of(timesheets), plant, orders, now)
  var floor = Floor {
    plant,
    orders,
    opened_at: proof_only(now),
    now,
    stations,
    timesheets,
    lots: orders.map(order => opening_lots(order)),
    finished_at: List.filled(orders.size, none),
    part_finished_at: List.filled(orders.size, none),
    deliveries: deliveries_for(orders),
  }

  prove every i, lots in floor.lots { are_counted(lots, i, orders[i], floor.stations, now) } by {
    opening.only_running_at_first(floor.stations, orders, i, now)
    counting.at_first(lots, i, orders[i], floor.stations, now)
  }

  prove are_expected(floor.lots, floor.deliveries)
  spec opened = floor
  floor.advance_to(now)
  proof tracked_at_first(floor)
  proof named_are_awaited(opened, floor)
  floor.book_named_operators()
  floor
}

fn Floor.book_named_operators(edit self) {
  proved require @is_tracked() and @now == @opened_at and can_be_running(@orders, @plant, @now)
  proved require every placed in placed_lots_of(@orders) { @awaits_operator(placed) }
  claim @is_tracked() and @has_kept_named()

  placed_lots = running.place_all(@orders)
  for placed in placed_lots {
    invariant every each in placed_lots { @awaits_operator(each) or @has_kept(each) }

    operator = placed.lot.tended_by else continue

    // Each lot in an oven names its operator, who is only booked once.
    if not @timesheets[operator].stints.is_empty() { continue }

    spec was = self
    @attend(placed.lot.machine, operator)
    proof named_after_booking(was, self, placed, operator)
  }
}

// Even the pieces that are waiting here already begin as a delivery, at a time that has passed.
fn opening_lots(order: Order) -> Lots {
  proved require order.pieces > 0 and has_valid_lots(order) and checks.is_time(order.material_at)
  proved require counting.are_on_machines(order, 1 << 56)
  claim are_due(result.away, order, -1) and every pieces in result.waiting { pieces == 0 }
  claim counting.are_away_running(result, order)
  claim every lot in result.away {
    match lot.source {
      :delivery(time) => is_delivery_time(order, time)
      :machine(machine) => any its in order.running { its.machine == machine }
    }
  }

  claim result.total == order.pieces and result.waiting.size == order.steps.size + 1

  var lots = Lots.new(order.steps.size)
  for index, lot in order.started {
    invariant lots.total == order.started[..index].sum(each => each.pieces)
    invariant lots.away == order.started[..index].map(each => counting.away_lot(each))

    lots.expect_from(:delivery(lot.ready_at), lot.steps_done, lot.pieces)
  }

  spec started = lots
  for index, lot in order.running {
    invariant lots.total == started.total + order.running[..index].sum(each => each.pieces)

    lots.expect_from(:machine(lot.machine), lot.step + 1, lot.pieces)
  }

  lots.expect_from(:delivery(order.material_at), 0, order.pieces - lots.total)
  proof counting.due_at_first(lots, order)
  lots
}

spec fn is_delivery_time(order: Order, time: Int) -> Bool {
  time == order.material_at or any lot in order.started { lot.ready_at == time }
}

spec fn is_listed(deliveries: [Delivery], order: Int, time: Int) -> Bool {
  any delivery in deliveries { delivery.order == order and delivery.time == time }
}

spec fn are_listed(deliveries: [Delivery], index: Int, order: Order) -> Bool {
  is_listed(deliveries, index, order.material_at)
    and every lot in order.started { is_listed(deliveries, index, lot.ready_at) }
}

fn deliveries_for(orders: [Order]) -> List<Delivery> {
  proved require every order in orders { has_valid_lots(order) and order.material_at >= 0 }
  claim every delivery in result { delivery.time >= 0 and delivery.order < orders.size }
  claim every index, order in orders { are_listed(result, index, order) }
  claim every later in 0..result.size {
    every sooner in later..result.size { result[sooner].time <= result[later].time }
  }

  var deliveries = List<Delivery>()
  for index, order in orders {
    deliveries.push(Delivery { time: order.material_at, order: index, next_step: 0 })
    for lot in order.started {
      deliveries.push(Delivery { time: lot.ready_at, order: index, next_step: lot.steps_done })
    }
  }

  deliveries.sort_with((a, b) => a.time > b.time)
  deliveries
}

pub fn Floor.step(self, task: Task) -> read Step {
  proved require is_real(task, @orders)

  @orders[task.order].steps[task.step]
}

// The pieces that a task may take now.
pub fn Floor.waiting(self, task: Task) -> Int {
  proved require is_real(task, @orders)

  pieces = @lots[task.order].waiting[task.step]
  pieces - min(@held_pieces(task), pieces)
}

pub fn Floor.has_more_coming(self, task: Task) -> Bool {
  proved require is_real(task, @orders)

  @held_pieces(task) > 0 or @lots[task.order].has_more_coming(task.step)
}

fn Floor.held_pieces(self, task: Task) -> Int {
  if @hold is some(hold) and hold.order == task.order and task.step == 0 { hold.pieces } else { 0 }
}

// Keeps an order's material from being used, as if it hadn't been delivered, until it's released.
// The material has to be here, and nothing may have started since it came.
pub fn Floor.hold_material(edit self, order: Size) {
  proved require order < @orders.size

  @hold = Hold { order, pieces: @orders[order].unstarted_pieces() }
}

pub fn Floor.release_material(edit self) {
  hold = @hold.take() else return
  @arrivals.push(Task { order: hold.order, step: 0 })
}

pub fn Floor.skill(self, task: Task) -> Int {
  proved require is_real(task, @orders)

  match @step(task).work {
    :cut(cut) => cut.skill
    :bake(bake) => @plant.recipes[bake.recipe].skill
  }
}

pub spec fn Floor.time_left(self) -> Int { forever - @now }

pub spec fn Floor.idle_count(self) -> Int { @stations.count(station => station.is_idle(@now)) }

pub fn Floor.free_operator(self, skill: Int) -> Size? {
  @timesheets.find_where(timesheet => timesheet.is_free_for(skill, @now))
}

// Moves the clock to the next time that anything changes, or to `pause_at` if that's on the way.
// Returns false if nothing ever will change.
pub fn Floor.advance(edit self, pause_at: Int? = none) -> Bool {
  claim if (old self).is_tracked() {
    if result { @now > old @now } else { @is_over() }
  }

  claim if (old self).is_tracked() { (old self).leads_to(self) }

  next = @next_change() else return false
  @advance_to(if pause_at is some(time) and @now < time < next { time } else { next })
  proof if (old self).is_tracked() { tracked_after_advance(old self, self) }
  true
}

fn Floor.next_change(self) -> Int? {
  claim if @is_quiet_until(@now) and result is some(time) { time > @now }

  // The clock never jumps past a delivery, or the end of a run.
  claim every delivery in @deliveries { comes_by(result, delivery.time) }
  claim every station in @stations {
    station.busy_until <= @now or comes_by(result, station.busy_until)
  }

  var next: Int? = @deliveries.last()?.time
  for station in @stations { next = earlier(next, station.next_change(@now)) }
  for timesheet in @timesheets { next = earlier(next, timesheet.next_change(@now)) }
  next
}

spec fn comes_by(next: Int?, deadline: Int) -> Bool { next is some(time) and time <= deadline }

fn earlier(a: Int?, b: Int?) -> Int? {
  if a is some(first) and b is some(second) { min(first, second) } else { a else b }
}

fn Floor.advance_to(edit self, now: Int) {
  proved require now >= 0
  claim are_dated(old @finished_at, @finished_at, now)
  claim are_dated(old @part_finished_at, @part_finished_at, now)
  claim @now == now and runs_of(@stations) == runs_of(old @stations)
  claim stints_of(@timesheets) == stints_of(old @timesheets)
  claim every i, timesheet in old @timesheets {
    if timesheet.is_due_in(now) { @timesheets[i].is_free(now) }
  }

  claim every i, station in old @stations {
    if station.owed() is not none { @stations[i] == station }
  }

  claim if (old self).is_counted() and old @now <= now { @is_counted() and @is_quiet_until(now) }

  spec was_counted = @is_counted() and @now <= now
  @now = now
  @arrivals.clear()
  for edit timesheet in @timesheets { timesheet.advance(now) }

  prove if was_counted {
    every i, lots in @lots { are_counted(lots, i, @orders[i], @stations, now) }
  } by {
    prove every i, lots in @lots { are_counted(lots, i, @orders[i], @stations, now) } by {
      counting.later(lots, i, @orders[i], @stations, old @now, now)
    }
  }

  for machine in 0..@stations.size {
    invariant if was_counted { @is_counted() }
    invariant every i in 0..machine { not @stations[i].is_due(now) }

    @unload(machine)
  }

  while @deliveries.last() is some(delivery) and delivery.time <= now {
    invariant if was_counted { @is_counted() }

    spec was = self
    _ = @deliveries.pop()
    @receive(delivery.order, delivery.next_step, :delivery(delivery.time))
    proof counted_after_delivery(was, self, delivery)
  }
}

// If a machine's run has ended, moves its pieces on.
fn Floor.unload(edit self, machine: Size) {
  proved require machine < @stations.size
  claim differ_only_at(old @stations, @stations, machine) and not @stations[machine].is_due(@now)
  claim runs_of(@stations) == runs_of(old @stations)
    and are_dated(old @finished_at, @finished_at, @now)
    and are_dated(old @part_finished_at, @part_finished_at, @now)
  claim if (old @stations)[machine].owed() is not none {
    @stations[machine] == (old @stations)[machine]
  }

  claim if (old self).is_counted() { @is_counted() }

  portions = @stations[machine].unload(@now)
  for index, portion in portions {
    invariant are_regrouped(old @lots, @lots, portions[..index], machine)

    spec before = @lots
    @receive(portion.order, portion.step + 1, :machine(machine))
    proof regrouped_again(old @lots, before, @lots, portions, index, machine)
  }

  proof if (old self).is_counted() and (old @stations)[machine].is_due(@now) {
    counted_after_unload(old self, self, machine)
  }
}

fn Floor.receive(edit self, order: Size, next_step: Size, source: Source) {
  proved require order < @orders.size
  claim regroups(old @lots, @lots, order, source)
    and are_dated(old @finished_at, @finished_at, @now)
    and are_dated(old @part_finished_at, @part_finished_at, @now)

  @lots[order].regroup(source)
  if next_step < @orders[order].steps.size { @arrivals.push(Task { order, step: next_step }) }
  if @finished_at[order] is none and @lots[order].is_finished() { @finished_at[order] = @now }
  if @orders[order].part_promise is some(part)
      and @part_finished_at[order] is none
      and @lots[order].finished_pieces() >= part.pieces {
    @part_finished_at[order] = @now
  }
}

// Starts cutting a lot, after a tool change if the machine needs one.
pub fn Floor.start_cut(edit self, task: Task, pieces: Int, machine: Size, operator: Size) {
  proved require is_real(task, @orders) and 0 < pieces <= @waiting(task)
  proved require @step(task).machines.has(machine) and @stations[machine].is_idle(@now)
  proved require @step(task).work is :cut(cut)
    and @timesheets[operator].is_free_for(cut.skill, @now)
  claim @idle_count() < (old self).idle_count()

  :cut(cut) = @step(task).work else never
  change_seconds = if @stations[machine].tool == cut.tool { 0 } else { cut.tool_change_seconds }
  labor = Labor { skill: cut.skill, seconds: change_seconds + pieces * cut.seconds_per_piece }
  portion = Portion { order: task.order, step: task.step, pieces }

  @lots[task.order].split_off(task.step, pieces, machine)
  @stations[machine].begin(@now, [portion], cut.tool, labor)
  spec loaded = @stations
  put_to_work(edit @timesheets[operator], edit @stations[machine], machine, @now)
  proof staffing.after_begin(old self, loaded, machine)
  proof staffing.after_stint(old self, loaded, @stations, @timesheets, machine, operator)
  proof named_stay(old self, self)
  proof counting.after_split(old @lots, old @lots, @lots, [], portion, machine)
  proof if (old self).is_tracked() { tracked_after_start(old self, self, machine) }
}

// Starts an oven with as many of `lead`'s pieces as fit. Then any of `others` that have the same
// recipe fill the space that's left, in the order that they're listed.
pub fn Floor.start_bake(edit self, lead: Task, others: [Task], oven: Size, operator: Size) {
  proved require every task in others { is_real(task, @orders) }
  proved require is_real(lead, @orders) and @waiting(lead) > 0
  proved require @step(lead).machines.has(oven) and @stations[oven].is_idle(@now)
  proved require @step(lead).work is :bake(bake)
    and @timesheets[operator].is_free_for(@plant.recipes[bake.recipe].skill, @now)
  claim @idle_count() < (old self).idle_count()

  :bake(bake) = @step(lead).work else never
  var load = Load { oven, recipe: bake.recipe, space_left: @capacity(oven), portions: [] }
  proof counting.before_splits(@lots, oven)
  @add_to_load(edit load, lead, proof_only(old @lots))
  for task in others {
    invariant load.oven == oven and is_sound(load, @plant.machines[oven].oven_capacity, @orders)
    invariant are_all_split_off(old @lots, @lots, load.portions, oven)

    @add_to_load(edit load, task, proof_only(old @lots))
  }

  recipe = @plant.recipes[bake.recipe]
  labor = Labor {
    skill: recipe.skill,
    seconds: recipe.load_seconds,
    unattended_seconds: recipe.bake_seconds,
  }

  @stations[oven].begin(@now, load.portions, @stations[oven].tool, labor)
  spec loaded = @stations
  put_to_work(edit @timesheets[operator], edit @stations[oven], oven, @now)
  proof staffing.after_begin(old self, loaded, oven)
  proof staffing.after_stint(old self, loaded, @stations, @timesheets, oven, operator)
  proof named_stay(old self, self)
  proof if (old self).is_tracked() { tracked_after_start(old self, self, oven) }
}

pub fn Floor.capacity(self, oven: Size) -> Int {
  proved require oven < @plant.machines.size and @plant.machines[oven].oven_capacity is not none

  @plant.machines[oven].oven_capacity else never
}

// Adds as many of a task's waiting pieces as fit, if they belong in this load. `first` is what
// `lots` was before the load was begun.
fn Floor.add_to_load(edit self, edit load: Load, task: Task, first: ProofOnly<List<Lots>>) {
  proved require is_real(task, @orders) and load.oven < @plant.machines.size
  proved require is_sound(load, @plant.machines[load.oven].oven_capacity, @orders)
  proved require are_all_split_off(first, @lots, load.portions, load.oven)
  claim load.oven == old load.oven and are_all_split_off(first, @lots, load.portions, load.oven)
  claim is_sound(load, @plant.machines[load.oven].oven_capacity, @orders)

  :bake(bake) = @step(task).work else return
  if bake.recipe != load.recipe or not @step(task).machines.has(load.oven) { return }

  pieces = min(@waiting(task), load.space_left / bake.space_per_piece)
  if pieces == 0 { return }

  @lots[task.order].split_off(task.step, pieces, load.oven)
  portion = Portion { order: task.order, step: task.step, pieces }
  load.portions.push(portion)
  load.space_left -= pieces * bake.space_per_piece
  proof counting.after_split(first, old @lots, @lots, old load.portions, portion, load.oven)
}

// Has an operator work on a machine's run, until its labor is done or their shift ends.
pub fn Floor.attend(edit self, machine: Size, operator: Size) {
  proved require @stations[machine].needed_labor(@now) is some(needed)
    and @timesheets[operator].is_free_for(needed.skill, @now)
  claim @has_booked(old self, machine, operator)

  put_to_work(edit @timesheets[operator], edit @stations[machine], machine, @now)
  proof staffing.after_stint(old self, old @stations, @stations, @timesheets, machine, operator)
  spec stint = @timesheets[operator].stints[(old @timesheets)[operator].stints.size]
  proof tracked_after_booking(old self, self, machine, stint.end)
}

fn put_to_work(edit timesheet: Timesheet, edit station: Station, machine: Size, now: Int) {
  proved require now >= 0 and has_valid_shifts(timesheet.operator)
  proved require station.needed_labor(now) is some(needed)
    and timesheet.is_free_for(needed.skill, now)
  claim timesheet.stints.last() is some(stint)
    and timesheet.stints == old timesheet.stints + [stint]
    and stint.machine == machine
    and stint.skill == (old station).owed()?.skill
    and stint.start == now
    and station.has_booked(old station, now, stint.end)
    and (station.owed() is none or not is_on_shift(timesheet.operator.shifts, stint.end))

  labor = station.needed_labor(now) else never
  end = timesheet.work(machine, labor.skill, now, labor.seconds)
  station.book_labor(now, end)
}

pub fn Floor.is_finished(self) -> Bool { @finished_at.all(time => time is not none) }

pub fn Floor.dates(self) -> Dates {
  claim result.are_for(@orders.size) and result.finishes == @finishes()
  claim result.part_dates == @part_finished_at
  claim every i, date in result.part_dates {
    if @is_tracked() and date is some(time) {
      is_part_ready_at(runs_of(@stations), @orders, i, @opened_at, time)
    }
  }

  claim every i, date in result.part_dates {
    if @is_over() and date is none { is_part_never_ready(runs_of(@stations), @orders, i) }
  }

  claim every i, finish in result.finishes {
    if @is_tracked() and finish is :at(time) and @orders[i].part_promise is not none {
      result.part_dates[i] is some(date) and date <= time
    }
  }

  proof if @is_over() { undated_parts_are_never_ready(self) }
  Dates { finishes: @finishes(), part_dates: @part_finished_at }
}

fn Floor.finishes(self) -> List<Finish> {
  claim result.size == @orders.size
  claim every i, finish in result {
    if finish is :at(time) { @finished_at[i] == time }
  }

  claim every i, finish in result {
    if finish is :at(_) { @lots[i].waiting[@orders[i].steps.size] == @orders[i].pieces }
  }

  claim every i, finish in result {
    if @is_tracked() and finish is :at(time) {
      is_ready_at(runs_of(@stations), @orders, i, @opened_at, time)
    }
  }

  claim every i, finish in result {
    if @is_over() and finish is :stuck_at(step) {
      is_stuck_at(runs_of(@stations), @orders, i, step)
    }
  }

  var finishes = List<Finish>()
  for order in 0..@orders.size { finishes.push(@finish(order)) }
  finishes
}

fn Floor.finish(self, order: Size) -> Finish {
  proved require order < @orders.size
  claim if result is :at(time) { @finished_at[order] == time }
  claim if @is_over() and result is :stuck_at(step) {
    is_stuck_at(runs_of(@stations), @orders, order, step)
  }

  if @finished_at[order] is some(time) { return :at(time) }
  for step in 0..@orders[order].steps.size {
    proof if @is_over() { is_stuck_at_first_with_pieces(self, order, step) }
    if @lots[order].has_more_coming(step + 1) { return :stuck_at(step) }
  }

  never  // An order that isn't finished has pieces at some step.
}
