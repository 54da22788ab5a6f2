// Searches of a set from a starting position.
part of arcs

// Returns the position in the set that's the least turn from `start`, going that way. That may be
// `start` itself, and a tie goes forward. The empty set gives none.
pub fn ArcSet.nearest_inside(self, start: Position, direction: Direction) -> Position? {
  require @circle == start.circle, "the position is on a different circle"
  claim (result is none) == @is_empty()
  claim if result is some(found) { found.circle == @circle and @contains(found) }

  claim every other: Position {
    if other.circle == @circle and @contains(other) {
      result is some(found) and start.reaches_first(found, other, direction)
    }
  }

  if @contains(start) { start } else { @nearest_unlike(start, direction) }
}

// Returns the position outside the set that's the least turn from `start`, going that way. That
// may be `start` itself, and a tie goes forward. The full circle gives none.
pub fn ArcSet.nearest_outside(self, start: Position, direction: Direction) -> Position? {
  require @circle == start.circle, "the position is on a different circle"
  claim (result is none) == @is_full()
  claim if result is some(found) { found.circle == @circle and not @contains(found) }

  claim every other: Position {
    if other.circle == @circle and not @contains(other) {
      result is some(found) and start.reaches_first(found, other, direction)
    }
  }

  if @contains(start) { @nearest_unlike(start, direction) } else { start }
}

// Returns the arc of exactly `length` ticks, all in the set, whose first position is the least turn
// from `start`, going that way. A tie goes forward. The arc always runs forward from its first
// position, and may run over `start`. If no such arc fits, it returns none.
pub fn ArcSet.nearest_slot(self, start: Position, direction: Direction, length: Int) -> Arc? {
  require @circle == start.circle, "the position is on a different circle"
  require length >= 1, "the length is below 1"
  claim if result is some(slot) { @has_slot(slot, length) }

  claim every other: Arc {
    if @has_slot(other, length) {
      result is some(slot) and start.reaches_first(slot.first, other.first, direction)
    }
  }

  if length > @circle.period { return none }
  firsts = ArcSet { circle: @circle, spans: spans.slot_starts(@spans, length, @circle.period) }
  first = try firsts.nearest_inside(start, direction)
  first.through(first.advanced(length - 1))
}

// Whether the arc has exactly `length` ticks, and the set holds them all.
pub spec fn ArcSet.has_slot(self, arc: Arc, length: Int) -> Bool {
  arc.first.circle == @circle and arc.size() == length and every tick in 0..@circle.period {
    if arc.holds(tick) { @holds(tick) }
  }
}

// Whether `a` is a smaller turn from here than `b` is, or is as small and wins the tie by being
// forward. It's also true if they're the same position.
pub spec fn Position.reaches_first(self, a: Position, b: Position, direction: Direction) -> Bool {
  require a.circle == @circle and b.circle == @circle

  to_a = Int(@turn_to(a, direction))
  to_b = Int(@turn_to(b, direction))
  max(to_a, -to_a) < max(to_b, -to_b) or to_a == to_b or (to_a == -to_b and to_a > 0)
}

// Returns the nearest position that's outside the set if `start` is in it, or in it if not.
fn ArcSet.nearest_unlike(self, start: Position, direction: Direction) -> Position? {
  require @circle == start.circle
  claim if result is some(found) {
    found.circle == @circle and @holds(found.tick) != @holds(start.tick)
  }

  claim every other: Position {
    if other.circle == @circle and @holds(other.tick) != @holds(start.tick) {
      result is some(found) and start.reaches_first(found, other, direction)
    }
  }

  around = try @stretch_or_gap_at(start)
  ahead = around.end()
  behind = around.first.rotated(Turn(-1))
  match direction {
    :forward => ahead
    :backward => behind
    :shortest => if start.ticks_ahead(ahead) <= behind.ticks_ahead(start) { ahead } else { behind }
  }
}

// Returns the stretch that holds a position, or else the gap that does. Either may cross zero. It
// returns none if that's the whole circle.
fn ArcSet.stretch_or_gap_at(self, position: Position) -> Arc? {
  require @circle == position.circle
  claim every tick in 0..@circle.period {
    if result is none { @holds(tick) == @holds(position.tick) }
  }

  claim if result is some(around) {
    around.first.circle == @circle
      and around.holds(position.tick)
      and @holds(around.end().tick) != @holds(position.tick)
      and @holds(around.first.rotated(Turn(-1)).tick) != @holds(position.tick)
      and every tick in 0..@circle.period {
        if around.holds(tick) { @holds(tick) == @holds(position.tick) }
      }
  }

  period = @circle.period
  around = spans.span_or_gap_at(@spans, position.tick, period)
  if around.start == 0 and around.end == period { return none }

  // The spans are cut at zero, so what reaches the cut may go on from its other side.
  var start = around.start, end = around.end
  reaches_cut = around.start == 0 or around.end == period
  if reaches_cut and spans.contains(@spans, 0) == spans.contains(@spans, period - 1) {
    if around.start == 0 {
      start = spans.span_or_gap_at(@spans, period - 1, period).start
    }

    if around.end == period { end = spans.span_or_gap_at(@spans, 0, period).end }
  }

  @circle.at(start).through(@circle.at(end - 1))
}
