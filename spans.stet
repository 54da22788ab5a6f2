// Sets of ticks on a straight line, which is what a circle becomes when it's cut open at zero.
//
// A set is a tidy list of spans: they're in order, and there's a gap between each and the next. A
// set has only one such list, so `==` on the lists compares the sets.

// The ticks from `start` up to just before `end`.
pub data Span { start: Int, end: Int } where 0 <= start < end

pub spec fn Span.holds(self, tick: Int) -> Bool { @start <= tick < @end }

pub spec fn holds(spans: [Span], tick: Int) -> Bool {
  any span in spans { span.holds(tick) }
}

pub spec fn is_tidy(spans: [Span]) -> Bool {
  every j in 0..spans.size {
    every i in 0..j { spans[i].end < spans[j].start }
  }
}

pub spec fn all_start_by(spans: [Span], limit: Int) -> Bool {
  every span in spans { span.start <= limit }
}

pub spec fn all_end_by(spans: [Span], limit: Int) -> Bool {
  every span in spans { span.end <= limit }
}

pub proof fn ends_follow_from_ticks(spans: [Span], limit: Int) {
  about all_end_by(spans, limit)
  claim if every tick: Int {
    if holds(spans, tick) { tick < limit }
  } {
    all_end_by(spans, limit)
  }

  prove every span in spans { holds(spans, span.end - 1) }
}

pub fn contains(spans: [Span], tick: Int) -> Bool {
  proved require is_tidy(spans)
  claim result == holds(spans, tick)

  started = spans.partition_point(span => span.start <= tick)
  started > 0 and tick < spans[started - 1].end
}

// Returns the span that holds a tick, or else the gap that does. The last gap ends at `limit`.
pub fn run_around(spans: [Span], tick: Int, limit: Int) -> Span {
  require 0 <= tick < limit
  proved require is_tidy(spans) and all_end_by(spans, limit)
  claim result.holds(tick) and result.end <= limit
  claim every other in result.start..result.end { holds(spans, other) == holds(spans, tick) }
  claim result.start == 0 or holds(spans, result.start - 1) != holds(spans, tick)
  claim result.end == limit or holds(spans, result.end) != holds(spans, tick)

  started = spans.partition_point(span => span.start <= tick)
  if started > 0 and tick < spans[started - 1].end { return spans[started - 1] }

  Span {
    start: if started > 0 { spans[started - 1].end } else { 0 },
    end: if started < spans.size { spans[started].start } else { limit },
  }
}

// Adds a span that starts no earlier than the others, and merges it with the last if they touch.
pub fn append(edit spans: List<Span>, span: Span) {
  proved require is_tidy(spans) and all_start_by(spans, span.start)
  claim is_tidy(spans) and all_start_by(spans, span.start)
  claim every tick: Int {
    holds(spans, tick) == (holds(old spans, tick) or span.holds(tick))
  }

  if spans.last() is some(last) and span.start <= last.end {
    spans[spans.size - 1] = Span { start: last.start, end: max(last.end, span.end) }
  } else {
    spans.push(span)
  }
}

// Makes a tidy list from spans that may overlap, and may be in any order.
pub fn tidied(take pieces: List<Span>) -> List<Span> {
  claim is_tidy(result)
  claim every tick: Int { holds(result, tick) == holds(old pieces, tick) }

  pieces.sort_by_int(piece => piece.start)
  var spans = List<Span>()
  for at, piece in pieces {
    invariant every tick: Int { holds(spans, tick) == holds(pieces[..at], tick) }

    append(edit spans, piece)
  }

  spans
}

pub fn union(a: [Span], b: [Span]) -> List<Span> {
  proved require is_tidy(a) and is_tidy(b)
  claim is_tidy(result)
  claim every tick: Int { holds(result, tick) == (holds(a, tick) or holds(b, tick)) }

  var spans = List<Span>(), i = 0, j = 0
  while i < a.size or j < b.size {
    invariant every tick: Int {
      holds(spans, tick) == (holds(a[..i], tick) or holds(b[..j], tick))
    }

    decreases a.size - i + b.size - j

    if j == b.size or (i < a.size and a[i].start <= b[j].start) {
      append(edit spans, a[i])
      i += 1
    } else {
      append(edit spans, b[j])
      j += 1
    }
  }

  spans
}

pub fn intersection(a: [Span], b: [Span]) -> List<Span> {
  proved require is_tidy(a) and is_tidy(b)
  claim is_tidy(result)
  claim every tick: Int { holds(result, tick) == (holds(a, tick) and holds(b, tick)) }

  var spans = List<Span>(), i = 0, j = 0
  while i < a.size and j < b.size {
    invariant i == a.size or j == b.size or all_start_by(spans, max(a[i].start, b[j].start))

    invariant every tick: Int {
      (holds(a, tick) and holds(b, tick))
        == (holds(spans, tick) or (holds(a[i..], tick) and holds(b[j..], tick)))
    }

    decreases a.size - i + b.size - j

    start = max(a[i].start, b[j].start)
    end = min(a[i].end, b[j].end)
    if start < end { append(edit spans, Span { start, end }) }

    // The span that ends first can't overlap anything else.
    if a[i].end <= b[j].end { i += 1 } else { j += 1 }
  }

  spans
}

// Returns the ticks from 0 up to just before `limit` that aren't in the set.
pub fn gaps(spans: [Span], limit: Int) -> List<Span> {
  proved require is_tidy(spans) and all_end_by(spans, limit)
  claim is_tidy(result)
  claim every tick: Int {
    holds(result, tick) == (0 <= tick < limit and not holds(spans, tick))
  }

  var found = List<Span>(), start = 0
  for at, span in spans {
    invariant start == if at == 0 { 0 } else { spans[at - 1].end }
    invariant every tick: Int {
      holds(found, tick) == (0 <= tick < start and not holds(spans, tick))
    }

    if start < span.start { append(edit found, Span { start, end: span.start }) }
    start = span.end
  }

  if start < limit { append(edit found, Span { start, end: limit }) }
  found
}

// Moves every tick up by `step`. Those that reach `period` come around again from 0.
pub fn rotated(spans: [Span], step: Int, period: Int) -> List<Span> {
  require 0 <= step < period
  proved require is_tidy(spans) and all_end_by(spans, period)
  claim is_tidy(result)

  claim every tick: Int {
    holds(result, tick)
      == (0 <= tick < period
        and holds(spans, if tick < step { tick - step + period } else { tick - step }))
  }

  room = period - step
  var moved = List<Span>()
  append_moved(edit moved, spans, room, period, 0)
  append_moved(edit moved, spans, 0, room, step)
  moved
}

// Appends the part of a set that's from `low` up to just before `high`, moved so that `low` lands
// on `place`.
fn append_moved(edit moved: List<Span>, spans: [Span], low: Int, high: Int, place: Int) {
  require 0 <= low <= high and 0 <= place <= Int.max_value() - (high - low)
  proved require is_tidy(spans) and is_tidy(moved) and all_start_by(moved, place)
  claim is_tidy(moved) and all_start_by(moved, place + high - low)

  claim every tick: Int {
    holds(moved, tick)
      == (holds(old moved, tick)
        or (0 <= tick - place < high - low and holds(spans, tick - place + low)))
  }

  for at, span in spans {
    invariant at == spans.size or all_start_by(moved, max(spans[at].start, low) - low + place)

    start = max(span.start, low)
    end = min(span.end, high)
    if start < end {
      append(edit moved, Span { start: start - low + place, end: end - low + place })
    }
  }
}

// Whether a tick is within `margin` of a span, on the straight line.
spec fn is_near(spans: [Span], tick: Int, margin: Int) -> Bool {
  any span in spans { span.start - margin <= tick < span.end + margin }
}

// Grows every span by `margin` at both ends. What passes 0 or `period` comes in at the other end.
pub fn widened(spans: [Span], margin: Int, period: Int) -> List<Span> {
  require margin >= 0 and period >= 1
  proved require is_tidy(spans) and all_end_by(spans, period)
  claim is_tidy(result) and all_end_by(result, period)

  claim every tick in 0..period {
    holds(result, tick)
      == (is_near(spans, tick + period, margin)
        or is_near(spans, tick, margin)
        or is_near(spans, tick - period, margin))
  }

  if spans.is_empty() { return [] }

  // Of all the spans, the last reaches furthest past the end, and the first furthest before 0.
  past_end = min(margin - (period - spans[spans.size - 1].end), period)
  before_zero = min(margin - spans[0].start, period)

  var wide = List<Span>()
  if past_end > 0 { append(edit wide, Span { start: 0, end: past_end }) }
  for at, span in spans {
    invariant is_tidy(wide)
      and all_start_by(wide, if at == 0 { 0 } else { max(spans[at - 1].start - margin, 0) })

    invariant every tick: Int {
      holds(wide, tick)
        == (0 <= tick < period and (tick < past_end or is_near(spans[..at], tick, margin)))
    }

    start = span.start - min(margin, span.start)
    end = span.end + min(margin, period - span.end)
    append(edit wide, Span { start, end })
  }

  if before_zero > 0 {
    append(edit wide, Span { start: period - before_zero, end: period })
  }

  wide
}

// Whether the set holds `length` ticks in a row from `first`, coming around to 0 at `period`.
pub spec fn has_room(spans: [Span], first: Int, length: Int, period: Int) -> Bool {
  every tick in 0..period {
    if first <= tick < first + length or tick < first + length - period { holds(spans, tick) }
  }
}

// Returns the ticks at which `length` of the set's ticks in a row begin. The row may reach `period`
// and come around again from 0.
pub fn slot_starts(spans: [Span], length: Int, period: Int) -> List<Span> {
  require 1 <= length <= period
  proved require is_tidy(spans) and all_end_by(spans, period)
  claim is_tidy(result) and all_end_by(result, period)
  claim every tick in 0..period { holds(result, tick) == has_room(spans, tick, length, period) }

  after_zero = if spans.first() is some(first) and first.start == 0 { first.end } else { 0 }
  var starts = List<Span>()
  for at, span in spans {
    invariant is_tidy(starts) and all_end_by(starts, if at == 0 { 0 } else { spans[at - 1].end })
    invariant every tick in 0..period {
      holds(starts, tick) == (holds(spans[..at], tick) and has_room(spans, tick, length, period))
    }

    // A slot that starts too near a span's end doesn't fit, unless the set goes on across zero.
    beyond = if span.end == period { after_zero } else { 0 }
    end = span.end - max(length - 1 - beyond, 0)
    prove not holds(spans, span.end) and not holds(spans, after_zero)

    if span.start < end { append(edit starts, Span { start: span.start, end }) }
  }

  starts
}

// How many of the set's ticks are below `limit`.
pub spec fn held_below(spans: [Span], limit: Int) -> Int {
  range_list(0, limit).count(tick => holds(spans, tick))
}

pub fn count_below(spans: [Span], limit: Int) -> Int {
  require limit >= 0
  proved require is_tidy(spans)
  claim result == held_below(spans, limit)

  var total = 0
  spec var reached = 0
  for at, span in spans {
    invariant reached == if at == 0 { 0 } else { min(spans[at - 1].end, limit) }
    invariant total == held_below(spans, reached) and 0 <= total <= reached

    start = min(span.start, limit)
    end = min(span.end, limit)
    proof runs_count_all_or_nothing(spans, reached, start)
    proof runs_count_all_or_nothing(spans, start, end)
    total += end - start
    spec reached = end
  }

  proof runs_count_all_or_nothing(spans, reached, limit)
  total
}

// Returns the tick of the set that has `index` of the others below it.
pub fn tick_at(spans: [Span], index: Int, limit: Int) -> Int {
  proved require is_tidy(spans) and all_end_by(spans, limit)
  proved require 0 <= index < held_below(spans, limit)
  claim 0 <= result < limit and holds(spans, result) and held_below(spans, result) == index

  var at = 0, left = index
  while left >= spans[at].end - spans[at].start {
    invariant held_below(spans, spans[at].start) + left == index
    decreases spans.size - at

    spec next = if at + 1 < spans.size { spans[at + 1].start } else { limit }
    proof runs_count_all_or_nothing(spans, spans[at].start, spans[at].end)
    proof runs_count_all_or_nothing(spans, spans[at].end, next)
    left -= spans[at].end - spans[at].start
    at += 1
  }

  proof runs_count_all_or_nothing(spans, spans[at].start, spans[at].start + left)
  spans[at].start + left
}

// A run of the set's ticks adds its length to the count, and a gap adds nothing.
pub proof fn runs_count_all_or_nothing(spans: [Span], low: Int, high: Int) {
  require 0 <= low <= high

  spec added = held_below(spans, high) - held_below(spans, low)
  claim if every tick in low..high { holds(spans, tick) } { added == high - low }
  claim if every tick in low..high { not holds(spans, tick) } { added == 0 }

  decreases high - low

  if low < high { runs_count_all_or_nothing(spans, low, high - 1) }
}

// A set has only one tidy list.
pub proof fn same_ticks_same_spans(a: [Span], b: [Span]) {
  require is_tidy(a), is_tidy(b), every tick: Int { holds(a, tick) == holds(b, tick) }
  claim a == b
  decreases a.size

  prove if a.size > 0 { holds(a, a[0].start) and not holds(a, a[0].end) }
  prove if b.size > 0 { holds(b, b[0].start) and not holds(b, b[0].end) }

  if a.size > 0 { same_ticks_same_spans(a[1..], b[1..]) }
}

// Tidy spans don't overlap, so adding up their lengths counts each tick once.
pub proof fn lengths_add_up_to_the_count(spans: [Span], limit: Int) {
  require is_tidy(spans), all_end_by(spans, limit)
  claim spans.sum(span => span.end - span.start)
    == range_list(0, limit).count(tick => holds(spans, tick))
  decreases spans.size

  if spans.last() is some(last) {
    earlier = spans[..spans.size - 1]
    lengths_add_up_to_the_count(earlier, last.start)
    count_same(range_list(0, last.start), tick => holds(earlier, tick), tick => holds(spans, tick))
    prove range_list(last.start, last.end).count(tick => holds(spans, tick))
      == last.end - last.start
    prove range_list(last.end, limit).count(tick => holds(spans, tick)) == 0
  }
}
