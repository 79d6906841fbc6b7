// What the shop has to work with.

import ./machines { Machine }
import ./operators { Operator }

// Steps and schedules name each of these by its position in its list.
pub data Plant { machines: List<Machine>, operators: List<Operator> }
