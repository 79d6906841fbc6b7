// An order, and the route that its pieces take through the shop.

import ./checks { has_valid_lots }

// Work on one piece at a time, which keeps an operator at the machine throughout.
pub data Cut {
  skill: Int,
  // The tooling to mount. The caller numbers its tools as it likes.
  tool: Int,
  // How long it takes to mount the tool, if it isn't mounted already.
  tool_change_seconds: Int,
  seconds_per_piece: Int,
}

// Work on a whole oven load at once, which other orders may share.
pub data Bake {
  // A position in the plant's recipes.
  recipe: Int,
  // In the same unit as the ovens' capacities.
  space_per_piece: Int,
}

pub type Work = cut(Cut) | bake(Bake)

pub data Step {
  // The machines that can do this step, with the preferred one first.
  machines: List<Int>,
  work: Work,
  // How many pieces are gathered and moved on together. With none, the whole order is one lot.
  // An oven gathers at most what it can hold, and then takes all that fit.
  lot_size: Int? = none,
}

// Pieces that are partway along their route, and are waiting, cooling or away until `ready_at`.
// They hold no machine and no operator. Give those that are on a machine as a `RunningLot`.
pub data Lot { pieces: Int, steps_done: Int, ready_at: Int = 0 }

// Pieces that are on a machine now. They hold it until their work ends, and then move on together.
pub data RunningLot {
  pieces: Int,
  // The step that's under way, as a position in the order's steps.
  step: Int,
  // Lots that name the same oven are one load, also across orders, and nothing is added to it.
  machine: Int,
  // The work that's left, not counting breaks. On a cutter it all needs an operator. In an oven the
  // last seconds, up to the recipe's baking time, need nobody, and any before those are loading.
  seconds_left: Int,
  // Who's at it, as a position in the plant's operators. They stay until the labor is done or their
  // shift ends. After that, or with none, the lot gets the first who's free, ahead of any new work.
  tended_by: Int? = none,
}

// The customer was told that this many of an order's pieces, any of them, would be ready by `date`.
pub data PartPromise { pieces: Int, date: Int }

// What can be promised for an order: all of its pieces, or the part that goes early.
pub type Shipment = whole | part

pub data Order {
  // The caller's own number for the order.
  id: Int,
  // The whole quantity, including the pieces in `started` and `running`.
  pieces: Int,
  steps: List<Step>,
  // A higher priority goes first. Orders of equal priority go in the order that they were added.
  priority: Int = 0,
  // When the customer was told that the order would be ready, if they were.
  promised: Int? = none,
  // When the material for the pieces that haven't started arrives. Use 0 if it's here.
  material_at: Int = 0,
  started: List<Lot> = [],
  running: List<RunningLot> = [],
  // An early shipment, if one was promised. It doesn't change who goes first, or how lots are made.
  part_promise: PartPromise? = none,
}

pub fn Order.has_promise(self) -> Bool { @promised is not none or @part_promise is not none }

pub fn Order.promise_for(self, shipment: Shipment) -> Int? {
  if shipment is :whole { @promised } else { @part_promise?.date }
}

// The pieces that wait for `material_at`.
pub fn Order.unstarted_pieces(self) -> Int {
  proved require @pieces > 0 and has_valid_lots(self)
  claim result == @pieces - @started.sum(lot => lot.pieces) - @running.sum(lot => lot.pieces)
    and result >= 0

  Int(@pieces - @started.sum(lot => i128(lot.pieces)) - @running.sum(lot => i128(lot.pieces)))
}

// One step of one order. Orders count from 0, as they were added.
pub data Task { order: Size, step: Size }

pub spec fn is_real(task: Task, orders: [Order]) -> Bool {
  task.order < orders.size and task.step < orders[task.order].steps.size
}
