// Sets as pairs of plain numbers, for settings and database rows.
part of arcs

// Returns a (start, end) pair for each of the set's arcs, in the order of `arcs()`. The end is the
// tick just after the arc's last, so it's 0 for an arc that stops at midnight. Only the full circle
// ends at the period, since (0, 0) holds nothing.
pub fn ArcSet.pairs(self) -> List<(Int, Int)> {
  claim if @is_full() {
    result == [(0, @circle.period)]
  } else {
    result == @arcs().map(arc => (arc.first.tick, arc.end().tick))
  }

  if @is_full() { return [(0, @circle.period)] }
  @arcs().map(arc => (arc.first.tick, arc.end().tick))
}
