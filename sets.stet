// Sets of arcs.
//
// A stretch is a row of held ticks that can't be made longer, and a gap is such a row of ticks that
// aren't held. A stretch is stored as one span, or as two if it crosses zero.
part of arcs

// Any set of a circle's positions, from none to all of them. Two sets on a circle are `==` if they
// hold the same positions, however they were made.
pub type ArcSet { pub readonly circle: Circle, spans: List<Span> }
  claim spans.is_tidy(@spans) and spans.all_end_by(@spans, @circle.period)

ArcSet is Equal

ArcSet is Shown {
  fn text(self) -> Text {
    if @is_empty() { return "empty" }
    if @is_full() { return "full circle" }
    @arcs().map(arc => "{arc}").join(", ")
  }
}

// Whether the set holds this tick. It never holds one that's outside its circle.
pub spec fn ArcSet.holds(self, tick: Int) -> Bool { spans.holds(@spans, tick) }

pub fn ArcSet.empty(circle: Circle) -> ArcSet {
  claim result.circle == circle and result.is_empty()

  ArcSet { circle, spans: [] }
}

pub fn ArcSet.full(circle: Circle) -> ArcSet {
  claim result.circle == circle and result.is_full()

  ArcSet { circle, spans: [Span { start: 0, end: circle.period }] }
}

// Returns the positions that are on any of the arcs, which may overlap and be in any order.
pub fn ArcSet.of(circle: Circle, arcs: [Arc]) -> ArcSet {
  require every i in 0..arcs.size { arcs[i].first.circle == circle },
    "an arc is on a different circle"
  claim result.circle == circle

  claim every tick in 0..circle.period {
    result.holds(tick) == any arc in arcs { arc.holds(tick) }
  }

  var pieces = List<Span>()
  for at, arc in arcs {
    invariant every tick: Int {
      spans.holds(pieces, tick)
        == (0 <= tick < circle.period and any done in arcs[..at] { done.holds(tick) })
    }

    start = arc.first.tick
    end = arc.last.tick + 1
    if start < end {
      pieces.push(Span { start, end })
    } else {
      pieces.push(Span { start, end: circle.period })
      pieces.push(Span { start: 0, end })
    }
  }

  ArcSet { circle, spans: spans.tidied(pieces) }
}

pub fn ArcSet.contains(self, position: Position) -> Bool {
  require @circle == position.circle, "the position is on a different circle"
  claim result == @holds(position.tick)

  spans.contains(@spans, position.tick)
}

pub fn ArcSet.is_empty(self) -> Bool {
  claim result == every tick in 0..@circle.period { not @holds(tick) }

  prove if @spans.size > 0 { @holds(@spans[0].start) }
  @spans.is_empty()
}

pub fn ArcSet.is_full(self) -> Bool {
  claim result == every tick in 0..@circle.period { @holds(tick) }

  // Spans never touch, so a full set can only be a single one.
  prove if @spans.size > 0 { not @holds(@spans[0].end) }
  @spans.first() == Span { start: 0, end: @circle.period }
}

// Returns how many ticks the set holds.
pub fn ArcSet.size(self) -> Int {
  claim result == range_list(0, @circle.period).count(tick => @holds(tick))
  claim 0 <= result <= @circle.period
  claim (result == 0) == @is_empty() and (result == @circle.period) == @is_full()

  // The period would give the same count, but with this constant the compiler drops the tests of
  // each span against it. That's about twice as fast.
  proof spans.only_held_ticks_count(@spans, @circle.period, Int.max_value())
  spans.count_below(@spans, Int.max_value())
}

// Returns the set as the fewest arcs, in the order of their first ticks. So a stretch that crosses
// zero is a single arc, which comes last. The full circle is one arc that starts at 0.
pub fn ArcSet.arcs(self) -> List<Arc> {
  claim every arc in result { arc.first.circle == @circle }
  claim every tick in 0..@circle.period {
    @holds(tick) == any arc in result { arc.holds(tick) }
  }

  claim every j in 0..result.size {
    every i in 0..j { result[i].first.tick < result[j].first.tick }
  }

  // Each arc is a whole stretch of the set, so it can't be made longer at either end.
  claim @is_full() or every arc in result { @has_gaps_around(arc) }
  claim if @is_full() { result.size == 1 and result[0].first.tick == 0 }

  var arcs = @spans.map(span => @circle.at(span.start).through(@circle.at(span.end - 1)))
  if arcs.size > 1 and arcs[arcs.size - 1].end() == arcs[0].first {
    after_zero = arcs.remove(0)
    arcs[arcs.size - 1] = arcs[arcs.size - 1].first.through(after_zero.last)
  }

  arcs
}

// Whether the set holds neither the tick just before the arc nor the one just after it.
pub spec fn ArcSet.has_gaps_around(self, arc: Arc) -> Bool {
  before = if arc.first.tick == 0 { @circle.period - 1 } else { arc.first.tick - 1 }
  after = if arc.last.tick == @circle.period - 1 { 0 } else { arc.last.tick + 1 }
  not @holds(before) and not @holds(after)
}

pub fn ArcSet.union(self, other: ArcSet) -> ArcSet {
  require @circle == other.circle, "the sets are on different circles"
  claim result.circle == @circle
  claim every tick: Int { result.holds(tick) == (@holds(tick) or other.holds(tick)) }

  ArcSet { circle: @circle, spans: spans.union(@spans, other.spans) }
}

pub fn ArcSet.intersection(self, other: ArcSet) -> ArcSet {
  require @circle == other.circle, "the sets are on different circles"
  claim result.circle == @circle
  claim every tick: Int { result.holds(tick) == (@holds(tick) and other.holds(tick)) }

  ArcSet { circle: @circle, spans: spans.intersection(@spans, other.spans) }
}

pub fn ArcSet.complement(self) -> ArcSet {
  claim result.circle == @circle
  claim every tick in 0..@circle.period { result.holds(tick) != @holds(tick) }
  claim result.is_empty() == @is_full() and result.is_full() == @is_empty()

  ArcSet { circle: @circle, spans: spans.gaps(@spans, @circle.period) }
}

// Returns the positions that are in this set and not in the other.
pub fn ArcSet.difference(self, other: ArcSet) -> ArcSet {
  require @circle == other.circle, "the sets are on different circles"
  claim result.circle == @circle
  claim every tick: Int {
    result.holds(tick) == (@holds(tick) and not other.holds(tick))
  }

  @intersection(other.complement())
}

pub fn ArcSet.rotated(self, turn: Turn) -> ArcSet {
  claim result.circle == @circle

  claim every tick in 0..@circle.period {
    result.holds(tick) == @holds((tick - Int(turn)).floor_mod(@circle.period))
  }

  offset = Int(turn).floor_mod(@circle.period)
  ArcSet { circle: @circle, spans: spans.rotated(@spans, offset, @circle.period) }
}

// Returns every position that's within `margin` ticks of the set, on either side. The empty set
// stays empty, however wide the margin.
pub fn ArcSet.widened(self, margin: Int) -> ArcSet {
  require margin >= 0, "the margin is negative"
  claim result.circle == @circle

  claim every tick in 0..@circle.period {
    result.holds(tick)
      == any held in 0..@circle.period { @holds(held) and @circle.is_within(held, tick, margin) }
  }

  // The tick of a span that's nearest to a given one is an end of it, or else that tick itself.
  prove every span in @spans { @holds(span.start) and @holds(span.end - 1) }
  ArcSet { circle: @circle, spans: spans.widened(@spans, margin, @circle.period) }
}

// Whether two of a circle's ticks are at most `margin` apart, one way around or the other.
pub spec fn Circle.is_within(self, a: Int, b: Int, margin: Int) -> Bool {
  max(a - b, b - a) <= margin or @period - max(a - b, b - a) <= margin
}
