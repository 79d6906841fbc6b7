// Keeps track of where one order's pieces are, as its lots are split off and regrouped.

// What a lot has to come back from before its next step can use it.
pub type Source = delivery(Int) | machine(Size)

// A lot that isn't available: it's on a machine, or is yet to be delivered.
pub data AwayLot { next_step: Size, pieces: Int, source: Source }

pub type Lots {
  pub readonly total: Int,
  // The pieces in front of each step. One more entry, at the end, counts the finished ones.
  pub readonly waiting: List<Int>,
  pub readonly away: List<AwayLot>,
}
  // No piece is lost or made up.
  claim @waiting.sum() + @away.sum(lot => lot.pieces) == @total
  claim @waiting.size > 0 and every pieces in @waiting { pieces >= 0 }
  claim every lot in @away { lot.pieces >= 0 and lot.next_step < @waiting.size }

// The pieces that will be in front of `step` once they're back from `source`.
pub spec fn Lots.coming(self, source: Source, step: Int) -> Int {
  @away.sum(lot => if lot.source == source and lot.next_step == step { lot.pieces } else { 0 })
}

// A lot has left the front of its step, and is bound for the next one.
pub spec fn Lots.has_split_off(self, was: Lots, step: Size, pieces: Int, machine: Size) -> Bool {
  step + 1 < was.waiting.size
    and @waiting == was.waiting.with_item_at(step, was.waiting[step] - pieces)
    and @away == was.away + [AwayLot { next_step: step + 1, pieces, source: :machine(machine) }]
}

// The lots from `source` have each joined their own step's pieces, and no others have moved.
pub spec fn Lots.has_regrouped(self, was: Lots, source: Source) -> Bool {
  @away == was.away.filter(lot => lot.source != source)
    and @waiting.size == was.waiting.size
    and every step, pieces in @waiting { pieces == was.waiting[step] + was.coming(source, step) }
}

// Begins with no pieces. `expect_from` adds them.
pub fn Lots.new(step_count: Size) -> Lots {
  claim result.total == 0 and result.waiting.size == step_count + 1

  Lots { total: 0, waiting: List.filled(step_count + 1, 0), away: [] }
}

pub fn Lots.expect_from(edit self, source: Source, next_step: Size, pieces: Int) {
  require next_step < @waiting.size, 0 <= pieces <= Int.max_value() - @total
  claim @total == old @total + pieces and @waiting == old @waiting
  claim @away == old @away + [AwayLot { next_step, pieces, source }]

  @away.push(AwayLot { next_step, pieces, source })
  @total += pieces
}

// Splits a lot off the pieces that are waiting for a step, and puts it on a machine.
pub fn Lots.split_off(edit self, step: Size, pieces: Int, machine: Size) {
  proved require step + 1 < @waiting.size, 0 < pieces <= @waiting[step]
  claim @total == old @total and @has_split_off(old self, step, pieces, machine)

  @waiting[step] -= pieces
  @away.push(AwayLot { next_step: step + 1, pieces, source: :machine(machine) })
}

// Joins each lot that's back from `source` to the pieces that are waiting for its next step.
pub fn Lots.regroup(edit self, source: Source) {
  claim @total == old @total and @has_regrouped(old self, source)

  for index, lot in @away {
    invariant @waiting.sum()
        + @away[..index].filter(each => each.source != source).sum(each => each.pieces)
      == (old @waiting).sum() + @away[..index].sum(each => each.pieces)
    invariant every step, pieces in @waiting {
      pieces
        == (old @waiting)[step]
          + @away[..index].sum(each => if each.source == source and each.next_step == step {
            each.pieces
          } else {
            0
          })
    }

    if lot.source == source { @waiting[lot.next_step] += lot.pieces }
  }

  @away.retain(lot => lot.source != source)
}

// Tells whether any pieces have yet to reach a step.
pub fn Lots.has_more_coming(self, step: Size) -> Bool {
  require step <= @waiting.size

  @waiting[..step].any(pieces => pieces > 0)
    or @away.any(lot => lot.pieces > 0 and lot.next_step <= step)
}

pub fn Lots.finished_pieces(self) -> Int { @waiting[@waiting.size - 1] }

pub fn Lots.is_finished(self) -> Bool { @finished_pieces() == @total }
