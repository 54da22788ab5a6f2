// Proves the costs that README.md gives. A step is about one pass of a loop, and no limit here
// depends on the period. This file is only here for its proofs, and users can't import it.
//
// `ArcSet.of` and `Arc.covering` are left to tests/large.tests, since `sort_by_int` claims no cost.
import cost
import ./arcs { Arc, ArcSet, Circle, Direction, Position, Turn }

pub fn positions_need_no_loop(
  a: Position,
  b: Position,
  turn: Turn,
  direction: Direction,
  step: Int,
  steps: Int,
) {
  claim cost.steps() <= 0

  _ = Circle(a.circle.period).at(Int(turn))
  _ = (a.rotated(turn), a.turn_to(b, direction), a.distance_to(b), a.through(b), a.until(b))
  _ = a.interpolate(b, direction, step, steps)
}

pub fn an_arc_needs_no_loop(arc: Arc, position: Position) {
  claim cost.steps() <= 0

  _ = (arc.contains(position), arc.clamp(position), arc.size(), arc.end())
}

pub fn empty_and_full_need_no_loop(set: ArcSet) {
  claim cost.steps() <= 0

  _ = (ArcSet.empty(set.circle), ArcSet.full(set.circle), set.is_empty(), set.is_full())
}

// A binary search takes a step for each bit of a list's size.
pub fn a_lookup_never_scans_the_set(set: ArcSet, position: Position) {
  claim cost.steps() <= 64

  _ = set.contains(position)
}

pub fn calls_on_one_set_are_linear(set: ArcSet, turn: Turn, margin: Int) {
  claim cost.steps() <= 8 * (set.piece_count() + 1)

  _ = (set.size(), set.arcs(), set.complement(), set.rotated(turn), set.widened(margin))
}

pub fn calls_on_two_sets_are_linear(a: ArcSet, b: ArcSet) {
  claim cost.steps() <= 4 * (a.piece_count() + b.piece_count() + 1)

  _ = (a.union(b), a.intersection(b), a.difference(b))
}
