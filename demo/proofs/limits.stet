// Proves README.md's way to make an arc from limits. The claims are kept out of limits.stet, so
// that it stays short enough to copy.
import arcs { Circle }
import ../limits

pub proof fn the_arc_holds_just_the_numbers_between(circle: Circle, low: Int, high: Int) {
  require low <= high

  spec arc = limits.between(circle, low, high)
  claim arc.first.circle == circle
  claim every tick in 0..circle.period {
    arc.holds(tick) == any number in low..=high { number.floor_mod(circle.period) == tick }
  }

  // The first number from `low` up that lands on a tick is less than a lap above it.
  prove every tick in 0..circle.period {
    spec first = low + (tick - low).floor_mod(circle.period)
    first.floor_mod(circle.period) == tick and arc.holds(tick) == (first <= high)
  }
}

pub fn any_limits_in_order(circle: Circle, low: Int, high: Int) {
  require low <= high
  claim never panics

  _ = limits.between(circle, low, high)
}
