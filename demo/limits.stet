import arcs { Arc, Circle }

// Returns the positions of the numbers from `low` through `high`.
pub fn between(circle: Circle, low: Int, high: Int) -> Arc {
  require low <= high, "the low limit is above the high one"

  circle.at(low).through(circle.at(high))
}
