// Holds back one order's material, so that an offer can try many releases without simulating the
// shop up to each. The floor with the hold is a trunk, and a copy of it that's given the material
// is a branch (shortcuts.stet). No quote, booking or schedule comes from either.

part of floor

// Some of the pieces at an order's first step are treated as if they were yet to come.
data Hold { order: Size, pieces: Int, next_release: Int }

// Keeps an order's material from being used, as if it hadn't been delivered, until it's released.
// The material has to be here, and nothing may have started since it came.
pub fn Floor.hold_material(edit self, order: Size) {
  proved require order < @orders.size

  @hold = Hold { order, pieces: @orders[order].unstarted_pieces(), next_release: @now }
}

// Has the clock stop at `time`, as it would for a delivery, so that a branch can be made then.
pub fn Floor.expect_release(edit self, time: Int) {
  if edit @hold is some(hold) { hold.next_release = time }
}

pub fn Floor.release_material(edit self) {
  hold = @hold.take() else return
  @arrivals.push(Task { order: hold.order, step: 0 })
}

fn Floor.held_pieces(self, task: Task) -> Int {
  if @hold is some(hold) and hold.order == task.order and task.step == 0 { hold.pieces } else { 0 }
}

// Returns the release that's expected, if it's still to come and is before `time`.
fn Floor.release_before(self, time: Int) -> Int? {
  hold = try @hold
  if @now < hold.next_release < time { hold.next_release } else { none }
}
