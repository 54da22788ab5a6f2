// Proves that every mistake that README.md lists is refused. A claim is about the calls that
// return, so each of these says that if the call returned, its arguments were valid. This file is
// only here for its proofs, and users can't import it.
import ../arcs { Arc, ArcSet, Circle, Direction, Position }

pub fn circle_returned(period: Int) {
  claim period >= 1

  _ = Circle(period)
}

pub fn turn_to_returned(a: Position, b: Position, direction: Direction) {
  claim a.circle == b.circle

  _ = a.turn_to(b, direction)
}

pub fn distance_to_returned(a: Position, b: Position) {
  claim a.circle == b.circle

  _ = a.distance_to(b)
}

pub fn interpolate_returned(a: Position, b: Position, direction: Direction, step: Int, steps: Int) {
  claim a.circle == b.circle and steps >= 1 and 0 <= step <= steps

  _ = a.interpolate(b, direction, step, steps)
}

pub fn through_returned(a: Position, b: Position) {
  claim a.circle == b.circle

  _ = a.through(b)
}

pub fn until_returned(a: Position, b: Position) {
  claim a.circle == b.circle

  _ = a.until(b)
}

pub fn arc_contains_returned(arc: Arc, position: Position) {
  claim arc.first.circle == position.circle

  _ = arc.contains(position)
}

pub fn clamp_returned(arc: Arc, position: Position) {
  claim arc.first.circle == position.circle

  _ = arc.clamp(position)
}

pub fn covering_returned(positions: [Position]) {
  claim every position in positions { position.circle == positions[0].circle }

  _ = Arc.covering(positions)
}

pub fn set_of_returned(circle: Circle, given: [Arc]) {
  claim every arc in given { arc.first.circle == circle }

  _ = ArcSet.of(circle, given)
}

pub fn set_contains_returned(set: ArcSet, position: Position) {
  claim set.circle == position.circle

  _ = set.contains(position)
}

pub fn union_returned(a: ArcSet, b: ArcSet) {
  claim a.circle == b.circle

  _ = a.union(b)
}

pub fn intersection_returned(a: ArcSet, b: ArcSet) {
  claim a.circle == b.circle

  _ = a.intersection(b)
}

pub fn difference_returned(a: ArcSet, b: ArcSet) {
  claim a.circle == b.circle

  _ = a.difference(b)
}

pub fn widened_returned(set: ArcSet, margin: Int) {
  claim margin >= 0

  _ = set.widened(margin)
}

pub fn nearest_inside_returned(set: ArcSet, start: Position, direction: Direction) {
  claim set.circle == start.circle

  _ = set.nearest_inside(start, direction)
}

pub fn nearest_outside_returned(set: ArcSet, start: Position, direction: Direction) {
  claim set.circle == start.circle

  _ = set.nearest_outside(start, direction)
}

pub fn nearest_slot_returned(set: ArcSet, start: Position, direction: Direction, length: Int) {
  claim set.circle == start.circle and length >= 1

  _ = set.nearest_slot(start, direction, length)
}

pub fn turn_to_use_up_returned(set: ArcSet, start: Position, count: Int) {
  claim set.circle == start.circle

  _ = set.turn_to_use_up(start, count)
}
