// Sets as pairs of plain numbers, for settings and database rows.
part of arcs

// Returns a (start, end) pair for each of the set's arcs, in the order of `arcs()`. The end is the
// tick just after the arc's last, so it's 0 for an arc that stops at midnight. Only the full circle
// ends at the period, since (0, 0) holds nothing.
pub fn ArcSet.pairs(self) -> List<(Int, Int)> {
  claim if @is_full() {
    result == [(0, @circle.period)]
  } else {
    result == @arcs().map(arc => (arc.first.tick, arc.end().tick))
  }

  if @is_full() { return [(0, @circle.period)] }
  @arcs().map(arc => (arc.first.tick, arc.end().tick))
}

// Returns the positions that are on any of the (start, end) pairs, which may overlap and be in any
// order. A pair holds the ticks from its start forward to just before its end, and nothing if the
// two are the same. A start is from 0 to just below the period, and an end may also be the period.
// If any number is out of range, the whole answer is none.
pub fn ArcSet.of_pairs(circle: Circle, pairs: [(Int, Int)]) -> ArcSet? {
  claim (result is not none) == every pair in pairs { circle.is_in_range(pair) }

  claim if result is some(set) {
    set.circle == circle and every tick in 0..circle.period {
      set.holds(tick) == any pair in pairs { is_on_pair(tick, pair) }
    }
  }

  var arcs = List<Arc>()
  for at, (start, end) in pairs {
    invariant every tick in 0..circle.period {
      (any arc in arcs { arc.holds(tick) }) == any done in pairs[..at] { is_on_pair(tick, done) }
    }

    if not (0 <= start < circle.period and 0 <= end <= circle.period) { return none }

    // This doesn't use `until`, to which 0 and the period are the same position.
    if start != end { arcs.push(circle.at(start).through(circle.at(end - 1))) }
  }

  ArcSet.of(circle, arcs)
}

// Whether both of a pair's numbers can be loaded on this circle.
pub spec fn Circle.is_in_range(self, pair: (Int, Int)) -> Bool {
  (start, end) = pair
  0 <= start < @period and 0 <= end <= @period
}

// Whether a pair that's in range holds this tick, which is one of its circle's.
pub spec fn is_on_pair(tick: Int, pair: (Int, Int)) -> Bool {
  (start, end) = pair
  if start <= end { start <= tick < end } else { tick >= start or tick < end }
}
