// Laws that relate several calls. This file is only here for its proofs, and users can't import it.
import ./arcs { Arc, ArcSet, Circle, Direction, Position, Turn }

pub proof fn no_turn_is_shorter_than_the_shortest(start: Position, turn: Turn) {
  claim Int(start.turn_to(start.rotated(turn), :shortest)).abs() <= max(Int(turn), -Int(turn))
}

pub proof fn the_way_back_visits_the_same_ticks(a: Position, b: Position, step: Int, steps: Int) {
  require a.circle == b.circle, steps >= 1, 0 <= step <= steps
  claim a.interpolate(b, :forward, step, steps) == b.interpolate(a, :backward, steps - step, steps)

  there = Int(a.turn_to(a.interpolate(b, :forward, step, steps), :forward))
  back = Int(b.turn_to(b.interpolate(a, :backward, steps - step, steps), :backward))
  whole = Int(a.turn_to(b, :forward))
  prove Int(b.turn_to(a, :backward)) == -whole

  // Both ways round the same exact point, so they differ by less than a tick.
  prove -steps < (there - back - whole) * steps < steps
  prove there == back + whole
}

// At exactly half a lap the shortest way is forward from both ends, so those two trips differ.
pub proof fn the_shortest_way_back_does_too(a: Position, b: Position, step: Int, steps: Int) {
  require a.circle == b.circle, steps >= 1, 0 <= step <= steps
  require 2 * a.distance_to(b) != a.circle.period
  claim a.interpolate(b, :shortest, step, steps) == b.interpolate(a, :shortest, steps - step, steps)

  if Int(a.turn_to(b, :shortest)) >= 0 {
    prove b.turn_to(a, :shortest) == b.turn_to(a, :backward)
    prove a.turn_to(b, :shortest) == a.turn_to(b, :forward)
    the_way_back_visits_the_same_ticks(a, b, step, steps)
  } else {
    prove a.turn_to(b, :shortest) == a.turn_to(b, :backward)
    prove b.turn_to(a, :shortest) == b.turn_to(a, :forward)
    the_way_back_visits_the_same_ticks(b, a, steps - step, steps)
  }
}

pub proof fn order_and_repeats_never_change_a_covering_arc(a: [Position], b: [Position]) {
  require every position in a { b.has(position) and position.circle == a[0].circle }
  require every position in b { a.has(position) }
  claim Arc.covering(a) == Arc.covering(b)
}

pub proof fn no_gap_is_wider_than_the_one_left_out(positions: [Position], gap: Arc) {
  require positions.size > 0
  require every position in positions {
    position.circle == gap.first.circle and not gap.contains(position)
  }

  claim Arc.covering(positions) is some(arc) and gap.size() <= gap.first.circle.period - arc.size()

  // The rest of the circle is an arc that holds them all.
  rest = gap.end().through(gap.first.rotated(Turn(-1)))
  prove rest.covers(positions)
}

pub proof fn a_set_rotates_with_its_positions(set: ArcSet, position: Position, turn: Turn) {
  require set.circle == position.circle
  claim set.rotated(turn).contains(position.rotated(turn)) == set.contains(position)
}

pub proof fn rotating_commutes_with_intersecting(a: ArcSet, b: ArcSet, turn: Turn) {
  require a.circle == b.circle
  claim a.rotated(turn).intersection(b.rotated(turn)) == a.intersection(b).rotated(turn)

  arcs.sets_with_the_same_ticks_are_equal(
    a.rotated(turn).intersection(b.rotated(turn)),
    a.intersection(b).rotated(turn),
  )
}

pub proof fn no_set_is_both_empty_and_full(set: ArcSet) {
  claim not (set.is_empty() and set.is_full())
}

pub proof fn no_fewer_arcs_make_the_same_set(circle: Circle, given: [Arc]) {
  require every arc in given { arc.first.circle == circle }
  claim ArcSet.of(circle, given).arcs().size <= given.size

  set = ArcSet.of(circle, given)
  if not set.is_full() {
    prove every arc in set.arcs() { set.holds(arc.first.tick) }

    // A listed arc starts just after a gap, so one of the given arcs has to start there too.
    prove every arc in set.arcs() {
      any other in given { other.first.tick == arc.first.tick }
    }

    pigeonhole(set.arcs(), arc => arc.first.tick, given.map(arc => arc.first.tick))
  }
}

pub proof fn rotating_keeps_every_turn_between(
  a: Position,
  b: Position,
  turn: Turn,
  way: Direction,
) {
  require a.circle == b.circle
  claim a.rotated(turn).turn_to(b.rotated(turn), way) == a.turn_to(b, way)
}

pub proof fn the_nearest_inside_rotates(set: ArcSet, start: Position, way: Direction, turn: Turn) {
  require set.circle == start.circle

  spec before = set.nearest_inside(start, way)
  spec after = set.rotated(turn).nearest_inside(start.rotated(turn), way)
  claim after == before.map(found => found.rotated(turn))

  if before is some(found) {
    a_set_rotates_with_its_positions(set, found, turn)
    rotating_keeps_every_turn_between(start, found, turn, way)
  }

  if after is some(found) {
    was = unrotated(found, turn)
    a_set_rotates_with_its_positions(set, was, turn)
    rotating_keeps_every_turn_between(start, was, turn, way)
  }
}

pub proof fn the_nearest_outside_rotates(set: ArcSet, start: Position, way: Direction, turn: Turn) {
  require set.circle == start.circle

  spec before = set.nearest_outside(start, way)
  spec after = set.rotated(turn).nearest_outside(start.rotated(turn), way)
  claim after == before.map(found => found.rotated(turn))

  if before is some(found) {
    a_set_rotates_with_its_positions(set, found, turn)
    rotating_keeps_every_turn_between(start, found, turn, way)
  }

  if after is some(found) {
    was = unrotated(found, turn)
    a_set_rotates_with_its_positions(set, was, turn)
    rotating_keeps_every_turn_between(start, was, turn, way)
  }
}

pub proof fn the_nearest_slot_rotates(
  set: ArcSet,
  start: Position,
  way: Direction,
  length: Int,
  turn: Turn,
) {
  require set.circle == start.circle, length >= 1

  spec before = set.nearest_slot(start, way, length)
  spec after = set.rotated(turn).nearest_slot(start.rotated(turn), way, length)
  claim after == before.map(slot => slot.first.rotated(turn).through(slot.last.rotated(turn)))

  if before is some(slot) {
    a_set_rotates_with_its_slots(set, slot, length, turn)
    rotating_keeps_every_turn_between(start, slot.first, turn, way)
  }

  if after is some(slot) {
    was = unrotated(slot.first, turn).through(unrotated(slot.last, turn))
    a_set_rotates_with_its_slots(set, was, length, turn)
    rotating_keeps_every_turn_between(start, was.first, turn, way)
  }
}

proof fn a_set_rotates_with_its_slots(set: ArcSet, arc: Arc, length: Int, turn: Turn) {
  require set.circle == arc.first.circle

  spec moved = arc.first.rotated(turn).through(arc.last.rotated(turn))
  claim moved.size() == arc.size()
  claim set.rotated(turn).has_slot(moved, length) == set.has_slot(arc, length)

  rotating_keeps_every_turn_between(arc.first, arc.last, turn, :forward)
  prove every tick in 0..set.circle.period {
    if set.has_slot(arc, length) and moved.holds(tick) { set.rotated(turn).holds(tick) }
  } by {
    was = unrotated(set.circle.at(tick), turn)
    an_arc_rotates_with_its_positions(arc, was, turn)
    a_set_rotates_with_its_positions(set, was, turn)
  }

  prove every tick in 0..set.circle.period {
    if set.rotated(turn).has_slot(moved, length) and arc.holds(tick) { set.holds(tick) }
  } by {
    an_arc_rotates_with_its_positions(arc, set.circle.at(tick), turn)
    a_set_rotates_with_its_positions(set, set.circle.at(tick), turn)
  }
}

proof fn an_arc_rotates_with_its_positions(arc: Arc, position: Position, turn: Turn) {
  require arc.first.circle == position.circle

  spec moved = arc.first.rotated(turn).through(arc.last.rotated(turn))
  claim moved.contains(position.rotated(turn)) == arc.contains(position)

  rotating_keeps_every_turn_between(arc.first, arc.last, turn, :forward)
  rotating_keeps_every_turn_between(arc.first, position, turn, :forward)
}

pub proof fn rotating_keeps_the_counted_turn(set: ArcSet, start: Position, count: Int, turn: Turn) {
  require set.circle == start.circle

  spec before = set.turn_to_use_up(start, count)
  spec after = set.rotated(turn).turn_to_use_up(start.rotated(turn), count)
  claim after == before

  if before is some(found) { rotating_keeps_what_is_passed(set, start, Int(found), turn) }
  if after is some(found) { rotating_keeps_what_is_passed(set, start, Int(found), turn) }
}

proof fn rotating_keeps_what_is_passed(set: ArcSet, start: Position, ticks: Int, turn: Turn) {
  require set.circle == start.circle
  claim set.rotated(turn).count_passed(start.rotated(turn), ticks) == set.count_passed(start, ticks)
  decreases max(ticks, -ticks)

  if ticks != 0 {
    rotating_keeps_what_is_passed(set, start, if ticks > 0 { ticks - 1 } else { ticks + 1 }, turn)

    // The last step passes one more tick, which both sets hold or neither does.
    period = set.circle.period
    offset = if ticks > 0 { ticks - 1 } else { ticks }
    passed = set.circle.at((start.tick + offset).floor_mod(period))
    prove passed.rotated(turn).tick == (start.rotated(turn).tick + offset).floor_mod(period)
    a_set_rotates_with_its_positions(set, passed, turn)
    a_step_passes_one_tick(set, start, offset)
    a_step_passes_one_tick(set.rotated(turn), start.rotated(turn), offset)
  }
}

proof fn a_step_passes_one_tick(set: ArcSet, start: Position, ticks: Int) {
  claim set.count_passed(start, ticks + 1) - set.count_passed(start, ticks)
    == Int(set.holds((start.tick + ticks).floor_mod(set.circle.period)))
}

// The position that a turn takes to this one. The lowest turn can't be negated.
spec fn unrotated(position: Position, turn: Turn) -> Position {
  claim result.circle == position.circle and result.rotated(turn) == position

  position.circle.at((position.tick - Int(turn)).floor_mod(position.circle.period))
}

// So no two sets of a circle save alike, and the full circle never comes back as the empty set.
pub proof fn a_saved_set_loads_as_itself(set: ArcSet) {
  claim ArcSet.of_pairs(set.circle, set.pairs()) == set

  if ArcSet.of_pairs(set.circle, set.pairs()) is some(loaded) {
    arcs.sets_with_the_same_ticks_are_equal(loaded, set)
  }
}

pub proof fn order_and_repeats_never_change_a_loaded_set(
  circle: Circle,
  a: [(Int, Int)],
  b: [(Int, Int)],
) {
  require every pair in a { b.has(pair) }
  require every pair in b { a.has(pair) }
  claim ArcSet.of_pairs(circle, a) == ArcSet.of_pairs(circle, b)

  if ArcSet.of_pairs(circle, a) is some(one) and ArcSet.of_pairs(circle, b) is some(other) {
    arcs.sets_with_the_same_ticks_are_equal(one, other)
  }
}
