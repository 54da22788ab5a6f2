// The lemmas that the claims in spans.stet and its parts rest on.
part of spans

pub proof fn ends_follow_from_ticks(spans: [Span], cutoff: Int) {
  about all_end_by(spans, cutoff)
  claim if every tick: Int {
    if holds(spans, tick) { tick < cutoff }
  } {
    all_end_by(spans, cutoff)
  }

  prove every span in spans { holds(spans, span.end - 1) }
}

// A row of held ticks adds its length to the count, and a gap adds nothing.
pub proof fn only_held_ticks_count(spans: [Span], low: Int, high: Int) {
  require 0 <= low <= high

  spec added = held_below(spans, high) - held_below(spans, low)
  claim if every tick in low..high { holds(spans, tick) } { added == high - low }
  claim if every tick in low..high { not holds(spans, tick) } { added == 0 }

  decreases high - low

  if low < high { only_held_ticks_count(spans, low, high - 1) }
}

// A set has only one tidy list.
pub proof fn same_ticks_same_spans(a: [Span], b: [Span]) {
  require is_tidy(a), is_tidy(b), every tick: Int { holds(a, tick) == holds(b, tick) }
  claim a == b
  decreases a.size

  prove if a.size > 0 { holds(a, a[0].start) and not holds(a, a[0].end) }
  prove if b.size > 0 { holds(b, b[0].start) and not holds(b, b[0].end) }

  if a.size > 0 { same_ticks_same_spans(a[1..], b[1..]) }
}
