// The lemma that laws use to show that two sets are equal.
part of arcs

// This has to be in a part of `arcs`, and not beside the laws, since its proof reads a set's
// private spans. It's `pub` for those laws, and users' own proofs may call it too.
pub proof fn sets_with_the_same_ticks_are_equal(a: ArcSet, b: ArcSet) {
  require a.circle == b.circle, every tick in 0..a.circle.period { a.holds(tick) == b.holds(tick) }
  claim a == b

  spans.same_ticks_same_spans(a.spans, b.spans)
}
