// When the orders in a simulation are finished, and when they have to be.

import ./orders { Shipment }

// An order is `stuck_at` the first step that it can't complete before the shifts run out.
pub type Finish = at(Int) | stuck_at(Size)

// Both lists have an entry for each order.
pub data Dates { finishes: List<Finish>, part_dates: List<Int?> }

pub spec fn Dates.are_for(self, order_count: Int) -> Bool {
  @finishes.size == order_count and @part_dates.size == order_count
}

pub spec fn Dates.has(self, order: Int) -> Bool {
  0 <= order < @finishes.size and order < @part_dates.size
}

// It's none if the shipment is never finished, or is a part that wasn't promised.
pub fn Dates.date_of(self, order: Size, shipment: Shipment) -> Int? {
  proved require @has(order)

  if shipment is :part { return @part_dates[order] }
  if @finishes[order] is :at(time) { time } else { none }
}

// One of an order's shipments has to be finished by `time`.
pub data Deadline { time: Int, order: Size, shipment: Shipment }
