// Circles, the positions on them, and the turns between those.
part of arcs

// The number of ticks in one lap, such as 360 for degrees or 1440 for the minutes of a day.
pub type Period = Int where it >= 1

pub data Circle { period: Period }

// A place on a circle. Positions can't be added or put in order, since a circle has no first place.
pub type Position { pub readonly circle: Circle, pub readonly tick: Int }
  where 0 <= tick < circle.period

Position is Equal

// A signed number of ticks, which is positive for a forward turn. It belongs to no circle, so two
// laps are a different turn from none. Ordinary arithmetic that overflows an Int panics, and a turn
// wraps only with a wrapping operator, such as `+%`.
pub type Turn = distinct Int

// Which way to go around. At exactly half a lap, `shortest` goes forward.
pub type Direction = forward | backward | shortest

pub fn Circle.new(period: Period) -> Circle {
  claim result.period == period

  Circle { period }
}

// Returns the position that's this many ticks from 0. Any number will do, so -10 degrees is 350.
pub fn Circle.at(self, ticks: Int) -> Position {
  claim result.circle == self and result.tick == ticks.floor_mod(@period)

  Position { circle: self, tick: ticks.floor_mod(@period) }
}

pub fn Position.rotated(self, turn: Turn) -> Position {
  claim result.circle == @circle and result.tick == (@tick + Int(turn)).floor_mod(@circle.period)

  @advanced(Int(turn).floor_mod(@circle.period))
}

// Returns the turn of less than a lap that leads to the target. From a position to itself, that's 0
// in every direction.
pub fn Position.turn_to(self, target: Position, direction: Direction) -> Turn {
  require @circle == target.circle, "the positions are on different circles"
  claim @rotated(result) == target

  claim match direction {
    :forward => 0 <= Int(result) < @circle.period
    :backward => -@circle.period < Int(result) <= 0
    :shortest => -@circle.period < 2 * Int(result) <= @circle.period
  }

  ahead = @ticks_ahead(target)
  behind = target.ticks_ahead(self)
  match direction {
    :forward => Turn(ahead)
    :backward => Turn(-behind)
    :shortest => Turn(if ahead <= behind { ahead } else { -behind })
  }
}

// Returns how many ticks apart two positions are, the short way around.
pub fn Position.distance_to(self, other: Position) -> Int {
  require @circle == other.circle, "the positions are on different circles"
  claim result == Int(@turn_to(other, :shortest)).abs()

  min(@ticks_ahead(other), other.ticks_ahead(self))
}

// Returns the position that's `step` out of `steps` of the way to the target, to the nearest tick.
// Halfway between two ticks it takes the forward one, whichever way it's going, so that coming
// back over the same arc visits the same ticks.
pub fn Position.interpolate(
  self,
  target: Position,
  direction: Direction,
  step: Int,
  steps: Int,
) -> Position {
  require @circle == target.circle, "the positions are on different circles"
  require steps >= 1 and 0 <= step <= steps, "the fraction isn't between 0 and 1"

  spec whole = Int(@turn_to(target, direction))
  spec done = Int(@turn_to(result, direction))
  claim result.circle == @circle
  claim -steps < 2 * (done * steps - whole * step) <= steps

  // It starts here and ends at the target, and never strays from the chosen way between them.
  claim if step == 0 { result == self }
  claim if step == steps { result == target }
  claim min(0, whole) <= done <= max(0, whole)

  @rotated(share_of(@turn_to(target, direction), step, steps))
}

// Returns `turn * step / steps`, rounded to the nearest tick, with a tie going forward.
fn share_of(turn: Turn, step: Int, steps: Int) -> Turn {
  require steps >= 1 and 0 <= step <= steps
  claim -steps < 2 * (Int(result) * steps - Int(turn) * step) <= steps
  claim min(0, Int(turn)) <= Int(result) <= max(0, Int(turn))

  Turn(Int((i128(Int(turn)) * step + steps / 2).floor_div(steps)))
}

// Moves forward by less than a lap. It tests before it adds, since the plain sum could overflow.
fn Position.advanced(self, ticks: Int) -> Position {
  require 0 <= ticks < @circle.period
  claim result.circle == @circle and result.tick == (@tick + ticks).floor_mod(@circle.period)

  room = @circle.period - @tick
  Position { circle: @circle, tick: if ticks < room { @tick + ticks } else { ticks - room } }
}

// Counts the ticks from here forward to the target.
fn Position.ticks_ahead(self, target: Position) -> Int {
  require @circle == target.circle
  claim result == (target.tick - @tick).floor_mod(@circle.period)

  difference = target.tick - @tick
  if difference >= 0 { difference } else { difference + @circle.period }
}
