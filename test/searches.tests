import arcs { ArcSet, Circle, Direction, Period, Turn }
import sim
import tasks
import ./helpers { compass, day, least, most, set_on }

fn channels() -> ArcSet { set_on(360, [(350, 10), (90, 120)]) }

fn inside(start: Int, direction: Direction) -> Int? {
  channels().nearest_inside(compass.at(start), direction)?.tick
}

test inside {
  50, :forward   => 90
  50, :backward  => 10
  50, :shortest  => 90
  200, :forward  => 350
  200, :backward => 120
  200, :shortest => 120
  355, :forward  => 355
  355, :backward => 355
  355, :shortest => 355
}

fn outside(start: Int, direction: Direction) -> Int? {
  channels().nearest_outside(compass.at(start), direction)?.tick
}

test outside {
  355, :forward  => 11
  355, :backward => 349
  355, :shortest => 349
  0, :forward    => 11
  0, :backward   => 349
  0, :shortest   => 11
  50, :forward   => 50
  50, :backward  => 50
  50, :shortest  => 50
}

test "nothing is outside the full circle, or inside the empty set" {
  start = compass.at(200)
  direction = each(Direction.all)
  expect ArcSet.full(compass).nearest_inside(start, direction) == start
  expect ArcSet.full(compass).nearest_outside(start, direction) is none
  expect ArcSet.empty(compass).nearest_inside(start, direction) is none
  expect ArcSet.empty(compass).nearest_outside(start, direction) == start
}

test "the nearest position is found across zero on the largest circle" {
  five = set_on(most, [(5, 5)])
  start = five.circle.at(each(most - 1, 4, 6))
  direction = each(Direction.all)
  expect five.nearest_inside(start, direction) == five.circle.at(5)
  expect five.complement().nearest_outside(start, direction) == five.circle.at(5)
}

fn slot(start: Int, direction: Direction, length: Int) -> Text? {
  channels().nearest_slot(compass.at(start), direction, length).map(arc => "{arc}")
}

test slot {
  355, :forward, 16  => "355 through 10"
  355, :backward, 16 => "355 through 10"
  355, :shortest, 16 => "355 through 10"
  355, :forward, 21  => "90 through 110"
  355, :backward, 21 => "350 through 10"
  355, :shortest, 21 => "350 through 10"
  91, :forward, 31   => "90 through 120"
  91, :backward, 31  => "90 through 120"
  91, :shortest, 31  => "90 through 120"
  91, :forward, 32   => none
  91, :backward, 32  => none
  91, :shortest, 32  => none
}

test "the nearest slot is measured to its first position, and a tie goes forward" {
  set = set_on(360, [(10, 30), (90, 120)])
  expect set.nearest_slot(compass.at(54), :shortest, 11) == compass.at(20).through(compass.at(30))
  expect set.nearest_slot(compass.at(55), :shortest, 11) == compass.at(90).through(compass.at(100))
}

test "a slot on the full circle begins at the start, and is at most a lap" {
  start = compass.at(200)
  direction = each(Direction.all)
  full = ArcSet.full(compass)
  expect full.nearest_slot(start, direction, 360) == start.through(compass.at(199))
  expect full.nearest_slot(start, direction, each(361, most)) is none
  expect ArcSet.empty(compass).nearest_slot(start, direction, 1) is none
}

test "a slot can be all or nearly all of the largest circle" {
  circle = Circle(most)
  start = circle.at(-1)
  direction = each(Direction.all)
  expect ArcSet.full(circle).nearest_slot(start, direction, most) == start.through(circle.at(-2))

  all_but_five = set_on(most, [(6, 4)])
  expect all_but_five.nearest_slot(start, direction, most - 1) == circle.at(6).through(circle.at(4))
  expect all_but_five.nearest_slot(start, direction, most) is none
}

test "a length below 1 is refused, whatever the set" {
  sim.allow_panics(1)
  set = each(channels(), ArcSet.empty(compass), ArcSet.full(compass))
  length = each(0, -1, least)
  expect tasks.isolated(() => set.nearest_slot(compass.at(0), :forward, length)) fails _
}

test "rotating the set and the start together rotates what's found" (
  period: Period,
  ends: List<(Int, Int)>,
  tick: Int,
  direction: Direction,
  length: Period,
  turn: Turn,
) {
  // A few random arcs soon fill a circle, so this also tries what they leave out.
  covered = set_on(period, ends)
  for set in [covered, covered.complement()] {
    start = set.circle.at(tick)
    moved = set.rotated(turn)
    moved_start = start.rotated(turn)
    expect moved.nearest_inside(moved_start, direction)
      == set.nearest_inside(start, direction)?.rotated(turn)
    expect moved.nearest_outside(moved_start, direction)
      == set.nearest_outside(start, direction)?.rotated(turn)
    expect moved.nearest_slot(moved_start, direction, length)
      == set.nearest_slot(start, direction, length)
        .map(arc => arc.first.rotated(turn).through(arc.last.rotated(turn)))
  }
}

test "a start from a different circle is refused, whatever the set" {
  sim.allow_panics(3)
  set = each(channels(), ArcSet.empty(compass), ArcSet.full(compass))
  expect tasks.isolated(() => set.nearest_inside(day.at(0), :forward)) fails _
  expect tasks.isolated(() => set.nearest_outside(day.at(0), :forward)) fails _
  expect tasks.isolated(() => set.nearest_slot(day.at(0), :forward, 1)) fails _
}
