// The union, intersection and complement of sets.
part of spans

pub fn union(a: [Span], b: [Span]) -> List<Span> {
  proved require is_tidy(a) and is_tidy(b)
  claim is_tidy(result)
  claim every tick: Int { holds(result, tick) == (holds(a, tick) or holds(b, tick)) }

  var spans = List<Span>(), i = 0, j = 0
  while i < a.size or j < b.size {
    invariant every tick: Int {
      holds(spans, tick) == (holds(a[..i], tick) or holds(b[..j], tick))
    }

    decreases a.size - i + b.size - j

    if j == b.size or (i < a.size and a[i].start <= b[j].start) {
      append(edit spans, a[i])
      i += 1
    } else {
      append(edit spans, b[j])
      j += 1
    }
  }

  spans
}

pub fn intersection(a: [Span], b: [Span]) -> List<Span> {
  proved require is_tidy(a) and is_tidy(b)
  claim is_tidy(result)
  claim every tick: Int { holds(result, tick) == (holds(a, tick) and holds(b, tick)) }

  var spans = List<Span>(), i = 0, j = 0
  while i < a.size and j < b.size {
    invariant i == a.size or j == b.size or all_start_by(spans, max(a[i].start, b[j].start))

    invariant every tick: Int {
      (holds(a, tick) and holds(b, tick))
        == (holds(spans, tick) or (holds(a[i..], tick) and holds(b[j..], tick)))
    }

    decreases a.size - i + b.size - j

    start = max(a[i].start, b[j].start)
    end = min(a[i].end, b[j].end)
    if start < end { append(edit spans, Span { start, end }) }

    // The span that ends first can't overlap anything else.
    if a[i].end <= b[j].end { i += 1 } else { j += 1 }
  }

  spans
}

// Returns the ticks from 0 up to just before `period` that aren't in the set.
pub fn gaps(spans: [Span], period: Int) -> List<Span> {
  proved require is_tidy(spans) and all_end_by(spans, period)
  claim is_tidy(result)
  claim every tick: Int {
    holds(result, tick) == (0 <= tick < period and not holds(spans, tick))
  }

  var found = List<Span>(), start = 0
  for at, span in spans {
    invariant start == if at == 0 { 0 } else { spans[at - 1].end }
    invariant every tick: Int {
      holds(found, tick) == (0 <= tick < start and not holds(spans, tick))
    }

    if start < span.start { append(edit found, Span { start, end: span.start }) }
    start = span.end
  }

  if start < period { append(edit found, Span { start, end: period }) }
  found
}
