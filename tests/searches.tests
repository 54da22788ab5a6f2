import arcs { ArcSet, Circle, Direction, Period }
import sim
import tasks

const compass = Circle(360)
const day = Circle(1440)
const most = Int.max_value()

// Makes a set from the first and last of each arc.
fn set_on(period: Period, ends: [(Int, Int)]) -> ArcSet {
  circle = Circle(period)
  ArcSet.of(circle, ends.map(((first, last)) => circle.at(first).through(circle.at(last))))
}

fn channels() -> ArcSet { set_on(360, [(350, 10), (90, 120)]) }

fn inside(start: Int, direction: Direction) -> Int? {
  channels().nearest_inside(compass.at(start), direction)?.tick
}

test inside {
  50, :forward   => 90
  50, :backward  => 10
  50, :shortest  => 90
  200, :forward  => 350
  200, :backward => 120
  200, :shortest => 120
  355, :forward  => 355
  355, :backward => 355
  355, :shortest => 355
}

fn outside(start: Int, direction: Direction) -> Int? {
  channels().nearest_outside(compass.at(start), direction)?.tick
}

test outside {
  355, :forward  => 11
  355, :backward => 349
  355, :shortest => 349
  0, :forward    => 11
  0, :backward   => 349
  0, :shortest   => 11
  50, :forward   => 50
  50, :backward  => 50
  50, :shortest  => 50
}

test "nothing is outside the full circle, or inside the empty set" {
  start = compass.at(200)
  direction = each(Direction.all)
  expect ArcSet.full(compass).nearest_inside(start, direction) == start
  expect ArcSet.full(compass).nearest_outside(start, direction) is none
  expect ArcSet.empty(compass).nearest_inside(start, direction) is none
  expect ArcSet.empty(compass).nearest_outside(start, direction) == start
}

test "the nearest position is found across zero on the largest circle" {
  five = set_on(most, [(5, 5)])
  start = five.circle.at(each(most - 1, 4, 6))
  direction = each(Direction.all)
  expect five.nearest_inside(start, direction) == five.circle.at(5)
  expect five.complement().nearest_outside(start, direction) == five.circle.at(5)
}

test "a start from a different circle is refused, whatever the set" {
  sim.allow_panics(2)
  set = each(channels(), ArcSet.empty(compass), ArcSet.full(compass))
  expect tasks.isolated(() => set.nearest_inside(day.at(0), :forward)) fails _
  expect tasks.isolated(() => set.nearest_outside(day.at(0), :forward)) fails _
}
