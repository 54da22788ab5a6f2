// Finding where a tick falls, by binary search.
part of spans

pub fn contains(spans: [Span], tick: Int) -> Bool {
  proved require is_tidy(spans)
  claim result == holds(spans, tick)

  started = started_by(spans, tick)
  started > 0 and tick < spans[started - 1].end
}

// Returns the span that holds a tick, or else the gap that does. The last gap ends at `period`.
pub fn span_or_gap_at(spans: [Span], tick: Int, period: Int) -> Span {
  require 0 <= tick < period
  proved require is_tidy(spans) and all_end_by(spans, period)
  claim result.holds(tick) and result.end <= period
  claim every other in result.start..result.end { holds(spans, other) == holds(spans, tick) }
  claim result.start == 0 or holds(spans, result.start - 1) != holds(spans, tick)
  claim result.end == period or holds(spans, result.end) != holds(spans, tick)

  started = started_by(spans, tick)
  if started > 0 and tick < spans[started - 1].end { return spans[started - 1] }

  Span {
    start: if started > 0 { spans[started - 1].end } else { 0 },
    end: if started < spans.size { spans[started].start } else { period },
  }
}

// Returns how many spans start at or before a tick. Only the last of those can hold it. It's inline
// because a call would be a large share of a lookup in a small set.
inline fn started_by(spans: [Span], tick: Int) -> Int {
  spans.partition_point(span => span.start <= tick)
}
