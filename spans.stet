// Sets of ticks on a straight line, which is what a circle becomes when it's cut open at zero.
//
// A set is a tidy list of spans: they're in order, and there's a gap between each and the next. A
// set has only one such list, so `==` on the lists compares the sets. This file defines those lists
// and builds them, and each part does one job with them.
//
// In all of them, `period` is where the line ends, and a `cutoff` may be any number.

part spans/lookup, spans/combining, spans/moving, spans/slots, spans/counting
part proofs/lemmas/spans

// The ticks from `start` up to just before `end`.
pub data Span { start: Int, end: Int } where 0 <= start < end

pub spec fn Span.holds(self, tick: Int) -> Bool { @start <= tick < @end }

pub spec fn holds(spans: [Span], tick: Int) -> Bool {
  any span in spans { span.holds(tick) }
}

pub spec fn is_tidy(spans: [Span]) -> Bool {
  every j in 0..spans.size {
    every i in 0..j { spans[i].end < spans[j].start }
  }
}

pub spec fn all_start_by(spans: [Span], cutoff: Int) -> Bool {
  every span in spans { span.start <= cutoff }
}

pub spec fn all_end_by(spans: [Span], cutoff: Int) -> Bool {
  every span in spans { span.end <= cutoff }
}

// Adds a span that starts no earlier than the others, and merges it with the last if they touch.
pub fn append(edit spans: List<Span>, span: Span) {
  proved require is_tidy(spans) and all_start_by(spans, span.start)
  claim is_tidy(spans) and all_start_by(spans, span.start)
  claim every tick: Int {
    holds(spans, tick) == (holds(old spans, tick) or span.holds(tick))
  }

  if spans.last() is some(last) and span.start <= last.end {
    spans[spans.size - 1] = Span { start: last.start, end: max(last.end, span.end) }
  } else {
    spans.push(span)
  }
}

// Makes a tidy list from spans that may overlap, and may be in any order.
pub fn tidied(take pieces: List<Span>) -> List<Span> {
  claim is_tidy(result)
  claim every tick: Int { holds(result, tick) == holds(old pieces, tick) }

  pieces.sort_by_int(piece => piece.start)
  var spans = List<Span>()
  for at, piece in pieces {
    invariant every tick: Int { holds(spans, tick) == holds(pieces[..at], tick) }

    append(edit spans, piece)
  }

  spans
}
