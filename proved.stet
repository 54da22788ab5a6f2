// Laws that relate several calls. This file is only here for its proofs, and users can't import it.
import ./arcs { Arc, ArcSet, Circle, Position, Turn }

pub proof fn no_turn_is_shorter_than_the_shortest(start: Position, turn: Turn) {
  claim Int(start.turn_to(start.rotated(turn), :shortest)).abs() <= max(Int(turn), -Int(turn))
}

pub proof fn the_way_back_visits_the_same_ticks(a: Position, b: Position, step: Int, steps: Int) {
  require a.circle == b.circle, steps >= 1, 0 <= step <= steps
  claim a.interpolate(b, :forward, step, steps) == b.interpolate(a, :backward, steps - step, steps)

  there = Int(a.turn_to(a.interpolate(b, :forward, step, steps), :forward))
  back = Int(b.turn_to(b.interpolate(a, :backward, steps - step, steps), :backward))
  whole = Int(a.turn_to(b, :forward))
  prove Int(b.turn_to(a, :backward)) == -whole

  // Both ways round the same exact point, so they differ by less than a tick.
  prove -steps < (there - back - whole) * steps < steps
  prove there == back + whole
}

// At exactly half a lap the shortest way is forward from both ends, so those two trips differ.
pub proof fn the_shortest_way_back_does_too(a: Position, b: Position, step: Int, steps: Int) {
  require a.circle == b.circle, steps >= 1, 0 <= step <= steps
  require 2 * a.distance_to(b) != a.circle.period
  claim a.interpolate(b, :shortest, step, steps) == b.interpolate(a, :shortest, steps - step, steps)

  if Int(a.turn_to(b, :shortest)) >= 0 {
    prove b.turn_to(a, :shortest) == b.turn_to(a, :backward)
    prove a.turn_to(b, :shortest) == a.turn_to(b, :forward)
    the_way_back_visits_the_same_ticks(a, b, step, steps)
  } else {
    prove a.turn_to(b, :shortest) == a.turn_to(b, :backward)
    prove b.turn_to(a, :shortest) == b.turn_to(a, :forward)
    the_way_back_visits_the_same_ticks(b, a, steps - step, steps)
  }
}

pub proof fn order_and_repeats_never_change_a_covering_arc(a: [Position], b: [Position]) {
  require every position in a { b.has(position) and position.circle == a[0].circle }
  require every position in b { a.has(position) }
  claim Arc.covering(a) == Arc.covering(b)
}

pub proof fn no_gap_is_wider_than_the_one_left_out(positions: [Position], gap: Arc) {
  require positions.size > 0
  require every position in positions {
    position.circle == gap.first.circle and not gap.contains(position)
  }

  claim Arc.covering(positions) is some(arc) and gap.size() <= gap.first.circle.period - arc.size()

  // The rest of the circle is an arc that holds them all.
  rest = gap.end().through(gap.first.rotated(Turn(-1)))
  prove rest.covers(positions)
}

pub proof fn a_set_rotates_with_its_positions(set: ArcSet, position: Position, turn: Turn) {
  require set.circle == position.circle
  claim set.rotated(turn).contains(position.rotated(turn)) == set.contains(position)
}

pub proof fn rotating_commutes_with_intersecting(a: ArcSet, b: ArcSet, turn: Turn) {
  require a.circle == b.circle
  claim a.rotated(turn).intersection(b.rotated(turn)) == a.intersection(b).rotated(turn)

  arcs.sets_with_the_same_ticks_are_equal(
    a.rotated(turn).intersection(b.rotated(turn)),
    a.intersection(b).rotated(turn),
  )
}

pub proof fn no_set_is_both_empty_and_full(set: ArcSet) {
  claim not (set.is_empty() and set.is_full())
}

pub proof fn no_fewer_arcs_make_the_same_set(circle: Circle, given: [Arc]) {
  require every arc in given { arc.first.circle == circle }
  claim ArcSet.of(circle, given).arcs().size <= given.size

  set = ArcSet.of(circle, given)
  if not set.is_full() {
    prove every arc in set.arcs() { set.holds(arc.first.tick) }

    // A listed arc starts just after a gap, so one of the given arcs has to start there too.
    prove every arc in set.arcs() {
      any other in given { other.first.tick == arc.first.tick }
    }

    pigeonhole(set.arcs(), arc => arc.first.tick, given.map(arc => arc.first.tick))
  }
}
