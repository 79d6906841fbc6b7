// What the shop has to work with.

import ./machines { Machine }
import ./operators { Operator }

// One way of running an oven. Pieces can share a load only if they have the same recipe.
pub data Recipe {
  // The skill that's needed to load the oven and set it going, and how long that takes.
  skill: Int,
  load_seconds: Int,
  // How long the oven then runs, with no operator, whatever is in it.
  bake_seconds: Int,
}

// Steps and schedules name each of these by its position in its list.
pub data Plant { machines: List<Machine>, operators: List<Operator>, recipes: List<Recipe> = [] }
