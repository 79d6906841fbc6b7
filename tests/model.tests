// A slow, plain shop that ticks once a second and follows each piece by itself. It's written from
// "How work is scheduled" in README.md, and shares only the data types with the library.

import /src/dates { Finish }
import /src/orders { Bake, Cut }
import ./builders { finishes, shop_with }
import ./random_shops { Sample, end_of_time, sample }
import ./running_shops { either_sample, running_sample }

// A piece that's on a machine still has that machine's step.
data Piece { order: Int, step: Int, ready_at: Int, machine: Int? = none }

// The seconds of labor that are left, and then those that need no operator.
data Work { skill: Int, labor: Int, unattended: Int, operator: Int? }

data Model { shop: Sample, now: Int, pieces: List<Piece>, tools: List<Int?>, work: List<Work?> }

fn model_finishes(shop: Sample) -> List<Finish> {
  model = run_model(shop)
  List.filled_by(shop.orders.size, order => model.finish(order))
}

fn run_model(shop: Sample) -> Model {
  var model = Model {
    shop,
    now: shop.now,
    pieces: pieces_of(shop),
    tools: shop.plant.machines.map(machine => machine.tool),
    work: List.filled(shop.plant.machines.size, none),
  }

  model.take_up_running_lots()

  ranked = List.filled_by(shop.orders.size, i => i).sorted_by(i => -shop.orders[i].priority)
  var queue = List<(Int, Int)>()
  for order in ranked {
    steps = shop.orders[order].steps
    positions = List.filled_by(steps.size, i => i).sorted_by(i => steps[i].work is :cut(_))
    for step in positions { queue.push((order, step)) }
  }

  while model.now < end_of_time {
    model.hand_over()
    for (order, step) in queue {
      while model.try_start(order, step, queue) {}
    }

    model.tick()
  }

  model
}

fn pieces_of(shop: Sample) -> List<Piece> {
  var pieces = List<Piece>()
  for index, order in shop.orders {
    for lot in order.started {
      pieces.grow_by(lot.pieces, Piece {
        order: index,
        step: lot.steps_done,
        ready_at: lot.ready_at,
      })
    }

    for lot in order.running {
      piece = Piece { order: index, step: lot.step, ready_at: 0, machine: lot.machine }
      pieces.grow_by(lot.pieces, piece)
    }

    unstarted = order.pieces - pieces.count(piece => piece.order == index)
    pieces.grow_by(unstarted, Piece { order: index, step: 0, ready_at: order.material_at })
  }

  pieces
}

fn Model.take_up_running_lots(edit self) {
  for order in copy @shop.orders {
    for lot in order.running {
      var work = Work { skill: 0, labor: lot.seconds_left, unattended: 0, operator: lot.tended_by }
      match order.steps[lot.step].work {
        :cut(cut) => {
          work.skill = cut.skill
          @tools[lot.machine] = cut.tool
        }
        :bake(bake) => {
          recipe = @shop.plant.recipes[bake.recipe]
          work.skill = recipe.skill
          while work.labor > 0 and work.unattended < recipe.bake_seconds {
            work.labor -= 1
            work.unattended += 1
          }
        }
      }

      @work[lot.machine] = work
    }
  }
}

fn Model.finish(self, order: Int) -> Finish {
  pieces = @pieces.filter(piece => piece.order == order)
  step = pieces.map(piece => piece.step).min() else panic("an order has pieces")
  if step < @shop.orders[order].steps.size { return :stuck_at(step) }
  :at((pieces.map(piece => piece.ready_at) + [@shop.now]).max() else never)
}

fn Model.part_date(self, order: Int) -> Int? {
  part = try @shop.orders[order].part_promise
  steps = @shop.orders[order].steps.size
  finished = @pieces.filter(piece => piece.order == order and piece.step == steps)
  for time in @shop.now..=end_of_time {
    if finished.count(piece => piece.ready_at <= time) >= part.pieces { return time }
  }

  none
}

fn Model.is_waiting(self, piece: Piece, order: Int, step: Int) -> Bool {
  piece.order == order and piece.step == step and piece.machine is none and piece.ready_at <= @now
}

fn Model.is_idle(self, machine: Int) -> Bool {
  @work[machine] is none and @shop.plant.machines[machine].free_at <= @now
}

fn Model.free_operator(self, skill: Int) -> Int? {
  for index, operator in @shop.plant.operators {
    is_on_shift = operator.shifts.any(shift => shift.start <= @now < shift.end)
    is_busy = @work.any(each => each is some(work) and work.operator == index)
    if is_on_shift and not is_busy and operator.skills.has(skill) { return index }
  }

  none
}

fn Model.hand_over(edit self) {
  for machine in 0..@work.size {
    if @work[machine] is some(work) and work.labor > 0 and work.operator is none {
      @work[machine] = Work { ..work, operator: @free_operator(work.skill) }
    }
  }
}

fn Model.has_lot(self, order: Int, step: Int, most: Int) -> Bool {
  waiting = @pieces.count(piece => @is_waiting(piece, order, step))
  to_do = @pieces.count(piece => {
    piece.order == order and (piece.step < step or (piece.step == step and piece.machine is none))
  })

  lot_size = @shop.orders[order].steps[step].lot_size else to_do
  waiting > 0 and waiting >= min(to_do, min(lot_size, most))
}

// Puts one waiting piece on a machine, if there is one.
fn Model.load(edit self, order: Int, step: Int, machine: Int) -> Bool {
  index = @pieces.find_where(piece => @is_waiting(piece, order, step)) else return false
  @pieces[index].machine = machine
  true
}

fn Model.try_start(edit self, order: Int, step: Int, queue: [(Int, Int)]) -> Bool {
  if not @pieces.any(piece => @is_waiting(piece, order, step)) { return false }
  match @shop.orders[order].steps[step].work {
    :cut(cut) => @try_cut(order, step, cut)
    :bake(bake) => @try_bake(order, step, bake, queue)
  }
}

fn Model.try_cut(edit self, order: Int, step: Int, cut: Cut) -> Bool {
  idle = @shop.orders[order].steps[step].machines.filter(machine => @is_idle(machine))
  machine = idle.sorted_by(machine => @tools[machine] != cut.tool).first() else return false
  operator = @free_operator(cut.skill) else return false
  if not @has_lot(order, step, @pieces.size) { return false }

  var labor = if @tools[machine] == cut.tool { 0 } else { cut.tool_change_seconds }
  lot_size = @shop.orders[order].steps[step].lot_size else @pieces.size
  for _ in 0..lot_size {
    if @load(order, step, machine) { labor += cut.seconds_per_piece }
  }

  @tools[machine] = cut.tool
  @work[machine] = Work { skill: cut.skill, labor, unattended: 0, operator }
  true
}

fn Model.try_bake(edit self, order: Int, step: Int, bake: Bake, queue: [(Int, Int)]) -> Bool {
  recipe = @shop.plant.recipes[bake.recipe]
  operator = @free_operator(recipe.skill) else return false
  for oven in copy @shop.orders[order].steps[step].machines {
    var space = @shop.plant.machines[oven].oven_capacity else panic("a bake has ovens")
    if not @is_idle(oven) or not @has_lot(order, step, space / bake.space_per_piece) { continue }

    for (other_order, other_step) in [(order, step)] + queue {
      other = @shop.orders[other_order].steps[other_step]
      :bake(its) = other.work else continue
      if its.recipe != bake.recipe or not other.machines.has(oven) { continue }
      while its.space_per_piece <= space and @load(other_order, other_step, oven) {
        space -= its.space_per_piece
      }
    }

    labor = recipe.load_seconds
    @work[oven] = Work { skill: recipe.skill, labor, unattended: recipe.bake_seconds, operator }
    return true
  }

  false
}

fn Model.tick(edit self) {
  @now += 1
  for machine in 0..@work.size {
    var work = @work[machine] else continue
    if work.operator is some(operator) {
      work.labor -= 1
      shifts = @shop.plant.operators[operator].shifts
      is_on_shift = shifts.any(shift => shift.start <= @now < shift.end)
      if work.labor == 0 or not is_on_shift { work.operator = none }
    } else if work.labor == 0 {
      work.unattended -= 1
    }

    @work[machine] = work
    if work.labor > 0 or work.unattended > 0 { continue }

    @work[machine] = none
    for edit piece in @pieces {
      if piece.machine == machine {
        piece = Piece { order: piece.order, step: piece.step + 1, ready_at: @now }
      }
    }
  }
}

test "every order is finished when the plain model says" (seed: u32) {
  // Some differences show in very few shops, so each run tries several.
  for offset in 0..10 {
    shop = sample(seed +% u32(offset))
    expect finishes(shop.plant, shop.orders, shop.now) == model_finishes(shop)
  }
}

test "so is every order in a shop that has running lots" (seed: u32) {
  for offset in 0..10 {
    shop = running_sample(seed +% u32(offset))
    expect finishes(shop.plant, shop.orders, shop.now) == model_finishes(shop)
  }
}

test "every promised part is finished when the plain model says" (seed: u32) {
  shop = either_sample(seed).with_part_promises(seed)
  model = run_model(shop)
  expect shop_with(shop.plant, shop.orders, shop.now).schedule().part_dates
    == List.filled_by(shop.orders.size, order => model.part_date(order))
}

test "the shop that showed an operator leaving a lot where two shifts met" {
  shop = sample(144_987_630)
  expect finishes(shop.plant, shop.orders, shop.now) == model_finishes(shop)
}

// The model's shops are small, and run in the first minutes of 1970. These two carry its answers
// over to the dates and the plants that a caller has.
test "a shop runs the same in 2027, and at the end of 9999" (seed: u32) {
  shop = either_sample(seed).with_part_promises(seed)
  model = run_model(shop)
  for seconds in [1_799_658_017, 253_402_300_799 - end_of_time] {
    later = shop.later_by(seconds)
    schedule = shop_with(later.plant, later.orders, later.now).schedule()
    for order in 0..shop.orders.size {
      finish = model.finish(order)
      expect schedule.finishes[order]
        == if finish is :at(time) { Finish.at(time + seconds) } else { finish }
      expect schedule.part_dates[order] == model.part_date(order).map(time => time + seconds)
    }
  }
}

test "a shop runs the same among hundreds of other machines and operators" (seed: u32) {
  shop = either_sample(seed)
  large = shop.behind_bystanders(300)
  expect finishes(large.plant, large.orders, large.now) == model_finishes(shop)
}
