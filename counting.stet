// The turn that uses up a count of a set's ticks.
//
// This file unrolls the circle into an endless line, on which the set repeats in every lap.
part of arcs

// Returns the least turn from `start` that passes `count` of the set's positions, which count again
// on each lap. A positive count goes forward, and takes in `start` but not the landing place. A
// negative count goes backward, and takes in the landing place but not `start`. It returns none if
// the set is empty and the count isn't 0, or if the turn doesn't fit in an Int.
pub fn ArcSet.turn_to_use_up(self, start: Position, count: Int) -> Turn? {
  require @circle == start.circle, "the position is on a different circle"
  claim if result is some(turn) { @count_passed(start, Int(turn)) == count }

  claim every other: Int {
    if @count_passed(start, other) == count {
      result is some(turn) and max(Int(turn), -Int(turn)) <= max(other, -other)
    }
  }

  claim if count == 0 { result == Turn(0) }
  claim if count != 0 and @is_empty() { result is none }

  proof passing_is_a_change_of_rank(self, start)
  if count == 0 { return Turn(0) }
  if @is_empty() { return none }

  // Going forward, the turn lands just after the last tick that it counts. Going back, it lands on
  // that tick.
  overshoot = if count > 0 { 1 } else { 0 }
  last = @tick_of_rank(i128(spans.count_below(@spans, start.tick)) + count - overshoot)

  proof a_step_adds_its_tick(self, last)
  prove every other: Int {
    if start.tick + other <= last {
      @rank(start.tick + other) <= @rank(last)
    } else {
      @rank(start.tick + other) > @rank(last)
    }
  } by {
    counting_is_a_change_of_rank(self, min(start.tick + other, last), last)
    counting_is_a_change_of_rank(self, last + 1, max(start.tick + other, last + 1))
  }

  Turn(try Int.of(last + overshoot - start.tick))
}

// How many of the set's positions a turn passes. That's negative for a backward turn.
pub spec fn ArcSet.count_passed(self, start: Position, turn: Int) -> Int {
  if turn >= 0 {
    @count_between(start.tick, start.tick + turn)
  } else {
    -@count_between(start.tick + turn, start.tick)
  }
}

// How many ticks of the line the set holds, from `low` up to just before `high`.
pub spec fn ArcSet.count_between(self, low: Int, high: Int) -> Int {
  range_list(low, high).count(tick => @holds(tick.floor_mod(@circle.period)))
}

// Numbers the set's ticks along the line, so that the first at or after 0 has rank 0. A tick that
// isn't in the set has the rank of the next that is.
spec fn ArcSet.rank(self, tick: Int) -> Int {
  tick.floor_div(@circle.period) * spans.held_below(@spans, @circle.period)
    + spans.held_below(@spans, tick.floor_mod(@circle.period))
}

// Returns the set's tick on the line that has this rank.
fn ArcSet.tick_of_rank(self, rank: i128) -> i128 {
  proved require not @is_empty() and Int.min_value() <= rank <= 2 * Int.max_value()
  claim @holds(result.floor_mod(@circle.period)) and @rank(result) == rank
  claim Int.min_value() * Int.max_value() <= result <= (2 * Int.max_value() + 1) * Int.max_value()

  per_lap = @size()
  laps = rank.floor_div(per_lap)
  tick = spans.tick_of_rank(@spans, Int(rank.floor_mod(per_lap)), @circle.period)
  laps * @circle.period + tick
}
