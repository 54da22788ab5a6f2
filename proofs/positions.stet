// Laws about the turns between positions, and about interpolating.
import ../arcs { Position, Turn }

pub proof fn no_turn_is_shorter_than_the_shortest(start: Position, turn: Turn) {
  claim Int(start.turn_to(start.rotated(turn), :shortest)).abs() <= max(Int(turn), -Int(turn))
}

pub proof fn the_way_back_visits_the_same_ticks(a: Position, b: Position, step: Int, steps: Int) {
  require a.circle == b.circle, steps >= 1, 0 <= step <= steps
  claim a.interpolate(b, :forward, step, steps) == b.interpolate(a, :backward, steps - step, steps)

  there = Int(a.turn_to(a.interpolate(b, :forward, step, steps), :forward))
  back = Int(b.turn_to(b.interpolate(a, :backward, steps - step, steps), :backward))
  whole = Int(a.turn_to(b, :forward))
  prove Int(b.turn_to(a, :backward)) == -whole

  // Both ways round the same exact point, so they differ by less than a tick.
  prove -steps < (there - back - whole) * steps < steps
  prove there == back + whole
}

// At exactly half a lap the shortest way is forward from both ends, so those two trips differ.
pub proof fn the_shortest_way_back_does_too(a: Position, b: Position, step: Int, steps: Int) {
  require a.circle == b.circle, steps >= 1, 0 <= step <= steps
  require 2 * a.distance_to(b) != a.circle.period
  claim a.interpolate(b, :shortest, step, steps) == b.interpolate(a, :shortest, steps - step, steps)

  if Int(a.turn_to(b, :shortest)) >= 0 {
    prove b.turn_to(a, :shortest) == b.turn_to(a, :backward)
    prove a.turn_to(b, :shortest) == a.turn_to(b, :forward)
    the_way_back_visits_the_same_ticks(a, b, step, steps)
  } else {
    prove a.turn_to(b, :shortest) == a.turn_to(b, :backward)
    prove b.turn_to(a, :shortest) == b.turn_to(a, :forward)
    the_way_back_visits_the_same_ticks(b, a, steps - step, steps)
  }
}
