// Why a simulation that meets its deadlines ends just as one that had none, and one that stops
// early wouldn't have met them.

part of dispatch

fn stepped(take simulation: Simulation) -> (Simulation, Bool) {
  claim (old simulation).floor.leads_to(result.0.floor)

  var next = simulation
  goes_on = next.step()
  (next, goes_on)
}

// The floor once there's no step left to take.
pub spec fn Simulation.outcome(self) -> Floor {
  opaque

  decreases @floor.time_left()
  claim @floor.leads_to(result)

  if not (stepped(self) returns _) { return @floor }
  (next, goes_on) = stepped(self)
  if goes_on and next.floor.now > @floor.now { next.outcome() } else { next.floor }
}

pub spec fn meets(floor: Floor, deadline: Deadline) -> Bool {
  dates = if deadline.shipment is :part { floor.part_finished_at } else { floor.finished_at }
  dates.get(deadline.order) is some(some(time)) and time <= deadline.time
}
