// Counting a set's ticks, and finding the tick that a count leads to.
part of spans

// How many of the set's ticks are below `limit`.
pub spec fn held_below(spans: [Span], limit: Int) -> Int {
  range_list(0, limit).count(tick => holds(spans, tick))
}

// It's inline so that a constant limit costs nothing, which `ArcSet.size` relies on.
pub inline fn count_below(spans: [Span], limit: Int) -> Int {
  require limit >= 0
  proved require is_tidy(spans)
  claim result == held_below(spans, limit)

  var total = 0
  spec var reached = 0
  for at, span in spans {
    invariant reached == if at == 0 { 0 } else { min(spans[at - 1].end, limit) }
    invariant total == held_below(spans, reached) and 0 <= total <= reached

    start = min(span.start, limit)
    end = min(span.end, limit)
    proof runs_count_all_or_nothing(spans, reached, start)
    proof runs_count_all_or_nothing(spans, start, end)
    total += end - start
    spec reached = end
  }

  proof runs_count_all_or_nothing(spans, reached, limit)
  total
}

// Returns the tick of the set that has `index` of the others below it.
pub fn tick_at(spans: [Span], index: Int, limit: Int) -> Int {
  proved require is_tidy(spans) and all_end_by(spans, limit)
  proved require 0 <= index < held_below(spans, limit)
  claim 0 <= result < limit and holds(spans, result) and held_below(spans, result) == index

  var at = 0, left = index
  while left >= spans[at].end - spans[at].start {
    invariant held_below(spans, spans[at].start) + left == index
    decreases spans.size - at

    spec next = if at + 1 < spans.size { spans[at + 1].start } else { limit }
    proof runs_count_all_or_nothing(spans, spans[at].start, spans[at].end)
    proof runs_count_all_or_nothing(spans, spans[at].end, next)
    left -= spans[at].end - spans[at].start
    at += 1
  }

  proof runs_count_all_or_nothing(spans, spans[at].start, spans[at].start + left)
  spans[at].start + left
}
