// The lemmas that the claims in counting.stet rest on. They turn counts into ranks.
part of arcs

proof fn a_step_adds_its_tick(set: ArcSet, tick: Int) {
  claim set.rank(tick + 1) == set.rank(tick) + Int(set.holds(tick.floor_mod(set.circle.period)))

  period = set.circle.period
  within = tick.floor_mod(period)
  spans.only_held_ticks_count(set.spans, within, within + 1)
}

proof fn counting_is_a_change_of_rank(set: ArcSet, low: Int, high: Int) {
  require low <= high
  claim set.count_between(low, high) == set.rank(high) - set.rank(low)
  claim set.rank(low) <= set.rank(high)
  decreases high - low

  if low < high {
    counting_is_a_change_of_rank(set, low, high - 1)
    a_step_adds_its_tick(set, high - 1)
  }
}

proof fn passing_is_a_change_of_rank(set: ArcSet, start: Position) {
  claim every turn: Int {
    set.count_passed(start, turn) == set.rank(start.tick + turn) - set.rank(start.tick)
  } by {
    end = start.tick + turn
    counting_is_a_change_of_rank(set, min(start.tick, end), max(start.tick, end))
  }
}
