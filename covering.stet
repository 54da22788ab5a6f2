// The smallest arc that holds a group of positions.
part of arcs

// Returns the smallest arc that holds all the positions, or none if there aren't any. It leaves out
// the widest gap between them. If several are as wide, the arc that starts at the lowest tick wins.
pub fn Arc.covering(positions: [Position]) -> Arc? {
  require every i in 0..positions.size { positions[i].circle == positions[0].circle },
    "the positions are on different circles"
  claim (result is none) == positions.is_empty()
  claim if result is some(arc) { arc.is_best_cover_of(positions) }

  if positions.is_empty() { return none }
  var sorted = copy positions
  sorted.sort_by_int(position => position.tick)
  cover_sorted(sorted)
}

fn cover_sorted(sorted: [Position]) -> Arc {
  require sorted.size > 0
  proved require every position in sorted { position.circle == sorted[0].circle }
  proved require sorted.sorted((a, b) => a.tick < b.tick)
  claim result.is_best_cover_of(sorted)

  // The gap across zero goes first, since leaving it out starts the arc at the lowest tick.
  highest = sorted[sorted.size - 1]
  var best = sorted[0].through(highest)
  for i in 1..sorted.size {
    invariant best.covers(sorted) and best.first.tick <= sorted[i - 1].tick

    // Only an arc that starts in a gap that's still to come could be better.
    invariant every other: Arc {
      if other.covers(sorted) {
        best.is_as_good_as(other) or sorted[i - 1].tick < other.first.tick <= highest.tick
      }
    }

    if sorted[i] == sorted[i - 1] { continue }
    candidate = sorted[i].through(sorted[i - 1])
    if candidate.size() < best.size() { best = candidate }
  }

  best
}

pub spec fn Arc.is_best_cover_of(self, positions: [Position]) -> Bool {
  @covers(positions) and every other: Arc {
    if other.covers(positions) { @is_as_good_as(other) }
  }
}

pub spec fn Arc.covers(self, positions: [Position]) -> Bool {
  every position in positions { position.circle == @first.circle and @holds(position.tick) }
}

// Whether this arc is smaller than the other, or is the same size and starts no later.
pub spec fn Arc.is_as_good_as(self, other: Arc) -> Bool {
  @size() < other.size() or (@size() == other.size() and @first.tick <= other.first.tick)
}
