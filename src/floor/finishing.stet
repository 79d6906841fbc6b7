// Reads off when each order and each promised part was finished, or where an order is stuck.

part of floor

pub fn Floor.is_finished(self) -> Bool { @finished_at.all(time => time is not none) }

pub fn Floor.dates(self) -> Dates {
  claim result.are_for(@orders.size) and result.finishes == @finishes()
  claim result.part_dates == @part_finished_at
  claim every i, date in result.part_dates {
    if @is_tracked() and date is some(time) {
      is_part_ready_at(runs_of(@stations), @orders, i, @opened_at, time)
    }
  }

  claim every i, date in result.part_dates {
    if @is_over() and date is none { is_part_never_ready(runs_of(@stations), @orders, i) }
  }

  claim every i, finish in result.finishes {
    if @is_tracked() and finish is :at(time) and @orders[i].part_promise is not none {
      result.part_dates[i] is some(date) and date <= time
    }
  }

  proof if @is_over() { undated_parts_are_never_ready(self) }
  Dates { finishes: @finishes(), part_dates: @part_finished_at }
}

fn Floor.finishes(self) -> List<Finish> {
  claim result.size == @orders.size
  claim every i, finish in result {
    if finish is :at(time) { @finished_at[i] == time } else { @finished_at[i] is none }
  }

  claim every i, finish in result {
    if finish is :at(_) { @lots[i].waiting[@orders[i].steps.size] == @orders[i].pieces }
  }

  claim every i, finish in result {
    if @is_tracked() and finish is :at(time) {
      is_ready_at(runs_of(@stations), @orders, i, @opened_at, time)
    }
  }

  claim every i, finish in result {
    if @is_over() and finish is :stuck_at(step) {
      is_stuck_at(runs_of(@stations), @orders, i, step)
    }
  }

  var finishes = List<Finish>()
  for order in 0..@orders.size { finishes.push(@finish(order)) }
  finishes
}

fn Floor.finish(self, order: Size) -> Finish {
  proved require order < @orders.size
  claim if result is :at(time) { @finished_at[order] == time } else { @finished_at[order] is none }
  claim if @is_over() and result is :stuck_at(step) {
    is_stuck_at(runs_of(@stations), @orders, order, step)
  }

  if @finished_at[order] is some(time) { return :at(time) }
  for step in 0..@orders[order].steps.size {
    proof if @is_over() { is_stuck_at_first_with_pieces(self, order, step) }
    if @lots[order].has_more_coming(step + 1) { return :stuck_at(step) }
  }

  never  // An order that isn't finished has pieces at some step.
}
