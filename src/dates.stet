// When the orders in a simulation are finished.

// An order is `stuck_at` the first step that it can't complete before the shifts run out.
pub type Finish = at(Int) | stuck_at(Size)

// Both lists have an entry for each order.
pub data Dates { finishes: List<Finish>, part_dates: List<Int?> }

pub spec fn Dates.are_for(self, order_count: Int) -> Bool {
  @finishes.size == order_count and @part_dates.size == order_count
}
