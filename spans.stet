// Sets of ticks on a straight line, which is what a circle becomes when it's cut open at zero.
//
// A set is a tidy list of spans: they're in order, and there's a gap between each and the next. A
// set has only one such list, so `==` on the lists compares the sets.

// The ticks from `start` up to just before `end`.
pub data Span { start: Int, end: Int } where 0 <= start < end

pub spec fn Span.holds(self, tick: Int) -> Bool { @start <= tick < @end }

pub spec fn holds(spans: [Span], tick: Int) -> Bool {
  any span in spans { span.holds(tick) }
}

pub spec fn is_tidy(spans: [Span]) -> Bool {
  every j in 0..spans.size {
    every i in 0..j { spans[i].end < spans[j].start }
  }
}

pub spec fn all_start_by(spans: [Span], limit: Int) -> Bool {
  every span in spans { span.start <= limit }
}

pub spec fn all_end_by(spans: [Span], limit: Int) -> Bool {
  every span in spans { span.end <= limit }
}

pub proof fn ends_follow_from_ticks(spans: [Span], limit: Int) {
  about all_end_by(spans, limit)
  claim if every tick: Int {
    if holds(spans, tick) { tick < limit }
  } {
    all_end_by(spans, limit)
  }

  prove every span in spans { holds(spans, span.end - 1) }
}

pub fn contains(spans: [Span], tick: Int) -> Bool {
  proved require is_tidy(spans)
  claim result == holds(spans, tick)

  started = spans.partition_point(span => span.start <= tick)
  started > 0 and tick < spans[started - 1].end
}

// Adds a span that starts no earlier than the others, and merges it with the last if they touch.
pub fn append(edit spans: List<Span>, span: Span) {
  proved require is_tidy(spans) and all_start_by(spans, span.start)
  claim is_tidy(spans) and all_start_by(spans, span.start)
  claim every tick: Int {
    holds(spans, tick) == (holds(old spans, tick) or span.holds(tick))
  }

  if spans.last() is some(last) and span.start <= last.end {
    spans[spans.size - 1] = Span { start: last.start, end: max(last.end, span.end) }
  } else {
    spans.push(span)
  }
}

// Makes a tidy list from spans that may overlap, and may be in any order.
pub fn tidied(take pieces: List<Span>) -> List<Span> {
  claim is_tidy(result)
  claim every tick: Int { holds(result, tick) == holds(old pieces, tick) }

  pieces.sort_by_int(piece => piece.start)
  var spans = List<Span>()
  for at, piece in pieces {
    invariant is_tidy(spans) and (at == pieces.size or all_start_by(spans, pieces[at].start))
    invariant every tick: Int { holds(spans, tick) == holds(pieces[..at], tick) }

    append(edit spans, piece)
  }

  spans
}

pub fn union(a: [Span], b: [Span]) -> List<Span> {
  proved require is_tidy(a) and is_tidy(b)
  claim is_tidy(result)
  claim every tick: Int { holds(result, tick) == (holds(a, tick) or holds(b, tick)) }

  var spans = List<Span>(), i = 0, j = 0
  while i < a.size or j < b.size {
    invariant 0 <= i <= a.size and 0 <= j <= b.size and is_tidy(spans)
    invariant i == a.size or all_start_by(spans, a[i].start)
    invariant j == b.size or all_start_by(spans, b[j].start)
    invariant every tick: Int {
      holds(spans, tick) == (holds(a[..i], tick) or holds(b[..j], tick))
    }

    decreases a.size - i + b.size - j

    if j == b.size or (i < a.size and a[i].start <= b[j].start) {
      append(edit spans, a[i])
      i += 1
    } else {
      append(edit spans, b[j])
      j += 1
    }
  }

  spans
}

pub fn intersection(a: [Span], b: [Span]) -> List<Span> {
  proved require is_tidy(a) and is_tidy(b)
  claim is_tidy(result)
  claim every tick: Int { holds(result, tick) == (holds(a, tick) and holds(b, tick)) }

  var spans = List<Span>(), i = 0, j = 0
  while i < a.size and j < b.size {
    invariant 0 <= i <= a.size and 0 <= j <= b.size and is_tidy(spans)
    invariant i == a.size or j == b.size or all_start_by(spans, max(a[i].start, b[j].start))

    invariant every tick: Int {
      (holds(a, tick) and holds(b, tick))
        == (holds(spans, tick) or (holds(a[i..], tick) and holds(b[j..], tick)))
    }

    decreases a.size - i + b.size - j

    start = max(a[i].start, b[j].start)
    end = min(a[i].end, b[j].end)
    if start < end { append(edit spans, Span { start, end }) }

    // The span that ends first can't overlap anything else.
    if a[i].end <= b[j].end { i += 1 } else { j += 1 }
  }

  spans
}

// Returns the ticks from 0 up to just before `limit` that aren't in the set.
pub fn gaps(spans: [Span], limit: Int) -> List<Span> {
  proved require is_tidy(spans) and all_end_by(spans, limit)
  claim is_tidy(result)
  claim every tick: Int {
    holds(result, tick) == (0 <= tick < limit and not holds(spans, tick))
  }

  var found = List<Span>(), start = 0
  for at, span in spans {
    invariant start == if at == 0 { 0 } else { spans[at - 1].end }
    invariant is_tidy(found) and all_start_by(found, start)
    invariant every tick: Int {
      holds(found, tick) == (0 <= tick < start and not holds(spans, tick))
    }

    if start < span.start { append(edit found, Span { start, end: span.start }) }
    start = span.end
  }

  if start < limit { append(edit found, Span { start, end: limit }) }
  found
}
