// A single unbroken arc.
part of arcs

// The ticks from `first` forward to `last`, with both of those. An arc is never empty. It's the
// full circle if `last` is just behind `first`, and even then its ends count in `==`.
pub type Arc { pub readonly first: Position, pub readonly last: Position }
  where first.circle == last.circle

Arc is Equal

Arc is Shown {
  fn text(self) -> Text { "{@first.tick} through {@last.tick}" }
}

// Returns the arc from here forward to `last`, which it includes.
pub fn Position.through(self, last: Position) -> Arc {
  require @circle == last.circle, "the positions are on different circles"
  claim result.first == self and result.last == last

  Arc { first: self, last }
}

// Returns the arc from here forward to just before `end`, as in "22:00 until 06:00". If the two are
// the same it returns none, since that could mean no ticks or all of them.
pub fn Position.until(self, end: Position) -> Arc? {
  require @circle == end.circle, "the positions are on different circles"
  claim (result is none) == (self == end)
  claim if result is some(arc) {
    arc.first == self and arc.end() == end and not arc.contains(end)
  }

  if self == end { return none }
  Arc { first: self, last: end.advanced(@circle.period - 1) }
}

// Returns the position just after `last`.
pub fn Arc.end(self) -> Position {
  claim result == @last.circle.at(@last.tick + 1)

  @last.rotated(Turn(1))
}

// Returns how many ticks the arc holds, which is one more than the turn from `first` to `last`.
pub fn Arc.size(self) -> Int {
  claim 1 <= result <= @first.circle.period
  claim result == Int(@first.turn_to(@last, :forward)) + 1

  @first.ticks_ahead(@last) + 1
}

pub fn Arc.contains(self, position: Position) -> Bool {
  require @first.circle == position.circle, "the position is on a different circle"
  claim result == @holds(position.tick)

  @first.ticks_ahead(position) < @size()
}

// Returns the nearest position on the arc. One that's equally far from both ends moves forward, to
// `first`.
pub fn Arc.clamp(self, position: Position) -> Position {
  require @first.circle == position.circle, "the position is on a different circle"
  claim result.circle == position.circle and @contains(result)
  claim if @contains(position) { result == position }

  claim every other: Position {
    if other.circle == position.circle and @contains(other) {
      position.distance_to(result) <= position.distance_to(other)
    }
  }

  claim if position.distance_to(result) == position.distance_to(@first) { result == @first }

  if @contains(position) { return position }
  if position.ticks_ahead(@first) <= @last.ticks_ahead(position) { @first } else { @last }
}

// Whether the arc holds this tick, which is one of its circle's.
pub spec fn Arc.holds(self, tick: Int) -> Bool {
  if @first.tick <= @last.tick {
    @first.tick <= tick <= @last.tick
  } else {
    tick >= @first.tick or tick <= @last.tick
  }
}
