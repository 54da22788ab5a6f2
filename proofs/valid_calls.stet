// Proves that every call that README.md allows is accepted, and returns. `must not panic` takes
// each `require` as given, so it wouldn't notice one that asked too much. This file is only here
// for its proofs, and users can't import it.
import ../arcs { Arc, ArcSet, Circle, Direction, Position, Turn }

pub fn any_period_from_1_and_any_ticks(period: Int, ticks: Int) {
  require period >= 1
  claim never panics
  claim terminates

  _ = Circle(period).at(ticks).rotated(Turn(ticks))
}

pub fn any_positions_of_one_circle(a: Position, b: Position, turn: Turn, direction: Direction) {
  require a.circle == b.circle
  claim never panics
  claim terminates

  _ = (a.rotated(turn), a.turn_to(b, direction), a.distance_to(b), a.through(b), a.until(b))
}

pub fn any_fraction(a: Position, b: Position, direction: Direction, step: Int, steps: Int) {
  require a.circle == b.circle, steps >= 1, 0 <= step <= steps
  claim never panics
  claim terminates

  _ = a.interpolate(b, direction, step, steps)
}

pub fn any_arc(arc: Arc, position: Position) {
  require arc.first.circle == position.circle
  claim never panics
  claim terminates

  _ = (arc.contains(position), arc.clamp(position), arc.size(), arc.end(), "{arc}")
}

pub fn any_lists_of_one_circle(circle: Circle, positions: [Position], given: [Arc]) {
  require every position in positions { position.circle == circle }
  require every arc in given { arc.first.circle == circle }
  claim never panics
  claim terminates

  _ = Arc.covering(positions)
  _ = (ArcSet.of(circle, given), ArcSet.empty(circle), ArcSet.full(circle))
}

pub fn any_pairs(circle: Circle, pairs: [(Int, Int)]) {
  claim never panics
  claim terminates

  _ = ArcSet.of_pairs(circle, pairs)
}

pub fn any_set(set: ArcSet, position: Position, turn: Turn, margin: Int) {
  require set.circle == position.circle, margin >= 0
  claim never panics
  claim terminates

  _ = (set.contains(position), set.size(), set.is_empty(), set.is_full(), set.arcs(), "{set}")
  _ = (set.complement(), set.rotated(turn), set.widened(margin), set.pairs())
}

pub fn any_search(set: ArcSet, start: Position, direction: Direction, length: Int) {
  require set.circle == start.circle, length >= 1
  claim never panics
  claim terminates

  _ = (set.nearest_inside(start, direction), set.nearest_outside(start, direction))
  _ = set.nearest_slot(start, direction, length)
}

pub fn any_count(set: ArcSet, start: Position, count: Int) {
  require set.circle == start.circle
  claim never panics
  claim terminates

  _ = set.turn_to_use_up(start, count)
}

pub fn any_sets_of_one_circle(a: ArcSet, b: ArcSet) {
  require a.circle == b.circle
  claim never panics
  claim terminates

  _ = (a.union(b), a.intersection(b), a.difference(b))
}
