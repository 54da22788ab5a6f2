// Laws that say that rotating first gives the same answer as rotating afterward. Each helper comes
// just before the first law that uses it.
import ../arcs { Arc, ArcSet, Direction, Position, Turn }

pub proof fn rotating_keeps_every_turn_between(
  a: Position,
  b: Position,
  turn: Turn,
  direction: Direction,
) {
  require a.circle == b.circle
  claim a.rotated(turn).turn_to(b.rotated(turn), direction) == a.turn_to(b, direction)
}

pub proof fn a_set_rotates_with_its_positions(set: ArcSet, position: Position, turn: Turn) {
  require set.circle == position.circle
  claim set.rotated(turn).contains(position.rotated(turn)) == set.contains(position)
}

pub proof fn rotating_commutes_with_intersecting(a: ArcSet, b: ArcSet, turn: Turn) {
  require a.circle == b.circle
  claim a.rotated(turn).intersection(b.rotated(turn)) == a.intersection(b).rotated(turn)

  arcs.sets_with_the_same_ticks_are_equal(
    a.rotated(turn).intersection(b.rotated(turn)),
    a.intersection(b).rotated(turn),
  )
}

// The position that a turn takes to this one. The lowest turn can't be negated.
spec fn unrotated(position: Position, turn: Turn) -> Position {
  claim result.circle == position.circle and result.rotated(turn) == position

  position.circle.at((position.tick - Int(turn)).floor_mod(position.circle.period))
}

// This is the law for `nearest_inside` if `is_inside`, and otherwise for `nearest_outside`.
pub proof fn the_nearest_position_rotates(
  set: ArcSet,
  start: Position,
  direction: Direction,
  is_inside: Bool,
  turn: Turn,
) {
  require set.circle == start.circle

  spec before = if is_inside {
    set.nearest_inside(start, direction)
  } else {
    set.nearest_outside(start, direction)
  }

  spec after = if is_inside {
    set.rotated(turn).nearest_inside(start.rotated(turn), direction)
  } else {
    set.rotated(turn).nearest_outside(start.rotated(turn), direction)
  }

  claim after == before.map(found => found.rotated(turn))

  if before is some(found) {
    a_set_rotates_with_its_positions(set, found, turn)
    rotating_keeps_every_turn_between(start, found, turn, direction)
  }

  if after is some(found) {
    was = unrotated(found, turn)
    a_set_rotates_with_its_positions(set, was, turn)
    rotating_keeps_every_turn_between(start, was, turn, direction)
  }
}

proof fn an_arc_rotates_with_its_positions(arc: Arc, position: Position, turn: Turn) {
  require arc.first.circle == position.circle

  spec moved = arc.first.rotated(turn).through(arc.last.rotated(turn))
  claim moved.contains(position.rotated(turn)) == arc.contains(position)

  rotating_keeps_every_turn_between(arc.first, arc.last, turn, :forward)
  rotating_keeps_every_turn_between(arc.first, position, turn, :forward)
}

proof fn a_set_rotates_with_its_slots(set: ArcSet, arc: Arc, length: Int, turn: Turn) {
  require set.circle == arc.first.circle

  spec moved = arc.first.rotated(turn).through(arc.last.rotated(turn))
  claim moved.size() == arc.size()
  claim set.rotated(turn).has_slot(moved, length) == set.has_slot(arc, length)

  rotating_keeps_every_turn_between(arc.first, arc.last, turn, :forward)
  prove every tick in 0..set.circle.period {
    if set.has_slot(arc, length) and moved.holds(tick) { set.rotated(turn).holds(tick) }
  } by {
    was = unrotated(set.circle.at(tick), turn)
    an_arc_rotates_with_its_positions(arc, was, turn)
    a_set_rotates_with_its_positions(set, was, turn)
  }

  prove every tick in 0..set.circle.period {
    if set.rotated(turn).has_slot(moved, length) and arc.holds(tick) { set.holds(tick) }
  } by {
    an_arc_rotates_with_its_positions(arc, set.circle.at(tick), turn)
    a_set_rotates_with_its_positions(set, set.circle.at(tick), turn)
  }
}

pub proof fn the_nearest_slot_rotates(
  set: ArcSet,
  start: Position,
  direction: Direction,
  length: Int,
  turn: Turn,
) {
  require set.circle == start.circle, length >= 1

  spec before = set.nearest_slot(start, direction, length)
  spec after = set.rotated(turn).nearest_slot(start.rotated(turn), direction, length)
  claim after == before.map(slot => slot.first.rotated(turn).through(slot.last.rotated(turn)))

  if before is some(slot) {
    a_set_rotates_with_its_slots(set, slot, length, turn)
    rotating_keeps_every_turn_between(start, slot.first, turn, direction)
  }

  if after is some(slot) {
    was = unrotated(slot.first, turn).through(unrotated(slot.last, turn))
    a_set_rotates_with_its_slots(set, was, length, turn)
    rotating_keeps_every_turn_between(start, was.first, turn, direction)
  }
}

proof fn a_step_passes_one_tick(set: ArcSet, start: Position, ticks: Int) {
  claim set.count_passed(start, ticks + 1) - set.count_passed(start, ticks)
    == Int(set.holds((start.tick + ticks).floor_mod(set.circle.period)))
}

proof fn rotating_keeps_what_is_passed(set: ArcSet, start: Position, ticks: Int, turn: Turn) {
  require set.circle == start.circle
  claim set.rotated(turn).count_passed(start.rotated(turn), ticks) == set.count_passed(start, ticks)
  decreases max(ticks, -ticks)

  if ticks != 0 {
    rotating_keeps_what_is_passed(set, start, if ticks > 0 { ticks - 1 } else { ticks + 1 }, turn)

    // The last step passes one more tick, which both sets hold or neither does.
    period = set.circle.period
    offset = if ticks > 0 { ticks - 1 } else { ticks }
    passed = set.circle.at((start.tick + offset).floor_mod(period))
    prove passed.rotated(turn).tick == (start.rotated(turn).tick + offset).floor_mod(period)
    a_set_rotates_with_its_positions(set, passed, turn)
    a_step_passes_one_tick(set, start, offset)
    a_step_passes_one_tick(set.rotated(turn), start.rotated(turn), offset)
  }
}

pub proof fn rotating_keeps_the_counted_turn(set: ArcSet, start: Position, count: Int, turn: Turn) {
  require set.circle == start.circle

  spec before = set.turn_to_use_up(start, count)
  spec after = set.rotated(turn).turn_to_use_up(start.rotated(turn), count)
  claim after == before

  if before is some(found) { rotating_keeps_what_is_passed(set, start, Int(found), turn) }
  if after is some(found) { rotating_keeps_what_is_passed(set, start, Int(found), turn) }
}
