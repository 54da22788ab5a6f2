// Counting a set's ticks, and finding the tick that a count leads to.
part of spans

// How many of the set's ticks are below `cutoff`, by looking at each one. Only claims use it.
pub spec fn held_below(spans: [Span], cutoff: Int) -> Int {
  range_list(0, cutoff).count(tick => holds(spans, tick))
}

// Returns how many of the set's ticks are below `cutoff`. It's inline so that a constant cutoff
// costs nothing, which `ArcSet.size` relies on.
pub inline fn count_below(spans: [Span], cutoff: Int) -> Int {
  require cutoff >= 0
  proved require is_tidy(spans)
  claim result == held_below(spans, cutoff)

  var total = 0
  spec var reached = 0
  for at, span in spans {
    invariant reached == if at == 0 { 0 } else { min(spans[at - 1].end, cutoff) }
    invariant total == held_below(spans, reached) and 0 <= total <= reached

    start = min(span.start, cutoff)
    end = min(span.end, cutoff)
    proof only_held_ticks_count(spans, reached, start)
    proof only_held_ticks_count(spans, start, end)
    total += end - start
    spec reached = end
  }

  proof only_held_ticks_count(spans, reached, cutoff)
  total
}

// Returns the tick of the set that has `rank` of the others below it.
pub fn tick_of_rank(spans: [Span], rank: Int, period: Int) -> Int {
  proved require is_tidy(spans) and all_end_by(spans, period)
  proved require 0 <= rank < held_below(spans, period)
  claim 0 <= result < period and holds(spans, result) and held_below(spans, result) == rank

  var at = 0, left = rank
  while left >= spans[at].end - spans[at].start {
    invariant held_below(spans, spans[at].start) + left == rank
    decreases spans.size - at

    spec next = if at + 1 < spans.size { spans[at + 1].start } else { period }
    proof only_held_ticks_count(spans, spans[at].start, spans[at].end)
    proof only_held_ticks_count(spans, spans[at].end, next)
    left -= spans[at].end - spans[at].start
    at += 1
  }

  proof only_held_ticks_count(spans, spans[at].start, spans[at].start + left)
  spans[at].start + left
}
