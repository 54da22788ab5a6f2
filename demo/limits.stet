import arcs { Arc, Circle, Turn }

// Returns the positions of the numbers from `low` through `high`.
pub fn between(circle: Circle, low: Int, high: Int) -> Arc {
  require low <= high, "the low limit is above the high one"

  first = circle.at(low)
  spans_a_lap = i128(high) - low >= circle.period  // An Int could overflow here.
  first.through(if spans_a_lap { first.rotated(Turn(-1)) } else { circle.at(high) })
}

fn main() {
  compass = Circle(360)
  Console.print("{between(compass, -180, 180).clamp(compass.at(10)).tick}")  // 10
  Console.print("{between(compass, -30, 30).clamp(compass.at(90)).tick}")    // 30
}
