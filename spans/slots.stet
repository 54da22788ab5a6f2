// Finding where a slot of a given length fits.
part of spans

// Whether the set holds `length` ticks in a row from `first`, coming around to 0 at `period`.
pub spec fn has_room(spans: [Span], first: Int, length: Int, period: Int) -> Bool {
  every tick in 0..period {
    if first <= tick < first + length or tick < first + length - period { holds(spans, tick) }
  }
}

// Returns the ticks at which `length` of the set's ticks in a row begin. The row may reach `period`
// and come around again from 0.
pub fn slot_starts(spans: [Span], length: Int, period: Int) -> List<Span> {
  require 1 <= length <= period
  proved require is_tidy(spans) and all_end_by(spans, period)
  claim is_tidy(result) and all_end_by(result, period)
  claim every tick in 0..period { holds(result, tick) == has_room(spans, tick, length, period) }

  after_zero = if spans.first() is some(first) and first.start == 0 { first.end } else { 0 }
  var starts = List<Span>()
  for at, span in spans {
    invariant is_tidy(starts) and all_end_by(starts, if at == 0 { 0 } else { spans[at - 1].end })
    invariant every tick in 0..period {
      holds(starts, tick) == (holds(spans[..at], tick) and has_room(spans, tick, length, period))
    }

    // A slot that starts too near a span's end doesn't fit, unless the set goes on across zero.
    beyond = if span.end == period { after_zero } else { 0 }
    end = span.end - max(length - 1 - beyond, 0)
    prove not holds(spans, span.end) and not holds(spans, after_zero)

    if span.start < end { append(edit starts, Span { start: span.start, end }) }
  }

  starts
}
