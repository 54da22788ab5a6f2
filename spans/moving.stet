// Rotating and widening, which carry ticks across the cut at zero.
part of spans

// Moves every tick up by `offset`. Those that reach `period` come around again from 0.
pub fn rotated(spans: [Span], offset: Int, period: Int) -> List<Span> {
  require 0 <= offset < period
  proved require is_tidy(spans) and all_end_by(spans, period)
  claim is_tidy(result)

  claim every tick: Int {
    holds(result, tick)
      == (0 <= tick < period
        and holds(spans, if tick < offset { tick - offset + period } else { tick - offset }))
  }

  room = period - offset
  var moved = List<Span>()
  append_moved(edit moved, spans, room, period, 0)
  append_moved(edit moved, spans, 0, room, offset)
  moved
}

// Appends the part of a set that's from `low` up to just before `high`, moved so that `low` lands
// on `place`.
fn append_moved(edit moved: List<Span>, spans: [Span], low: Int, high: Int, place: Int) {
  require 0 <= low <= high and 0 <= place <= Int.max_value() - (high - low)
  proved require is_tidy(spans) and is_tidy(moved) and all_start_by(moved, place)
  claim is_tidy(moved) and all_start_by(moved, place + high - low)

  claim every tick: Int {
    holds(moved, tick)
      == (holds(old moved, tick)
        or (0 <= tick - place < high - low and holds(spans, tick - place + low)))
  }

  for at, span in spans {
    invariant at == spans.size or all_start_by(moved, max(spans[at].start, low) - low + place)

    start = max(span.start, low)
    end = min(span.end, high)
    if start < end {
      append(edit moved, Span { start: start - low + place, end: end - low + place })
    }
  }
}

// Whether a tick is within `margin` of a span, on the straight line.
spec fn is_near(spans: [Span], tick: Int, margin: Int) -> Bool {
  any span in spans { span.start - margin <= tick < span.end + margin }
}

// Grows every span by `margin` at both ends. What passes 0 or `period` comes in at the other end.
pub fn widened(spans: [Span], margin: Int, period: Int) -> List<Span> {
  require margin >= 0 and period >= 1
  proved require is_tidy(spans) and all_end_by(spans, period)
  claim is_tidy(result) and all_end_by(result, period)

  claim every tick in 0..period {
    holds(result, tick)
      == (is_near(spans, tick + period, margin)
        or is_near(spans, tick, margin)
        or is_near(spans, tick - period, margin))
  }

  if spans.is_empty() { return [] }

  // Of all the spans, the last reaches furthest past the end, and the first furthest before 0.
  past_end = min(margin - (period - spans[spans.size - 1].end), period)
  before_zero = min(margin - spans[0].start, period)

  var wide = List<Span>()
  if past_end > 0 { append(edit wide, Span { start: 0, end: past_end }) }
  for at, span in spans {
    invariant is_tidy(wide)
      and all_start_by(wide, if at == 0 { 0 } else { max(spans[at - 1].start - margin, 0) })

    invariant every tick: Int {
      holds(wide, tick)
        == (0 <= tick < period and (tick < past_end or is_near(spans[..at], tick, margin)))
    }

    start = span.start - min(margin, span.start)
    end = span.end + min(margin, period - span.end)
    append(edit wide, Span { start, end })
  }

  if before_zero > 0 {
    append(edit wide, Span { start: period - before_zero, end: period })
  }

  wide
}
