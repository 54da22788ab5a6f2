import arcs { ArcSet, Circle, Direction, Period, Turn }
import sim
import tasks
import ./helpers { compass, day, least, most, set_on }

fn channels() -> ArcSet { set_on(360, [(350, 10), (90, 120)]) }

fn inside(start: Int, direction: Direction) -> Int? {
  channels().nearest_inside(compass.at(start), direction)?.tick
}

test inside {
  50, :forward   => 90
  50, :backward  => 10
  50, :shortest  => 90
  200, :forward  => 350
  200, :backward => 120
  200, :shortest => 120
  355, :forward  => 355
  355, :backward => 355
  355, :shortest => 355
}

fn outside(start: Int, direction: Direction) -> Int? {
  channels().nearest_outside(compass.at(start), direction)?.tick
}

test outside {
  355, :forward  => 11
  355, :backward => 349
  355, :shortest => 349
  0, :forward    => 11
  0, :backward   => 349
  0, :shortest   => 11
  50, :forward   => 50
  50, :backward  => 50
  50, :shortest  => 50
}

test "nothing is outside the full circle, or inside the empty set" {
  start = compass.at(200)
  direction = each(Direction.all)
  expect ArcSet.full(compass).nearest_inside(start, direction) == start
  expect ArcSet.full(compass).nearest_outside(start, direction) is none
  expect ArcSet.empty(compass).nearest_inside(start, direction) is none
  expect ArcSet.empty(compass).nearest_outside(start, direction) == start
}

test "the nearest position is found across zero on the largest circle" {
  five = set_on(most, [(5, 5)])
  start = five.circle.at(each(most - 1, 4, 6))
  direction = each(Direction.all)
  expect five.nearest_inside(start, direction) == five.circle.at(5)
  expect five.complement().nearest_outside(start, direction) == five.circle.at(5)
}

fn slot(start: Int, direction: Direction, length: Int) -> Text? {
  channels().nearest_slot(compass.at(start), direction, length).map(arc => "{arc}")
}

test slot {
  355, :forward, 16  => "355 through 10"
  355, :backward, 16 => "355 through 10"
  355, :shortest, 16 => "355 through 10"
  355, :forward, 21  => "90 through 110"
  355, :backward, 21 => "350 through 10"
  355, :shortest, 21 => "350 through 10"
  91, :forward, 31   => "90 through 120"
  91, :backward, 31  => "90 through 120"
  91, :shortest, 31  => "90 through 120"
  91, :forward, 32   => none
  91, :backward, 32  => none
  91, :shortest, 32  => none
}

test "a slot on the full circle begins at the start, and is at most a lap" {
  start = compass.at(200)
  direction = each(Direction.all)
  full = ArcSet.full(compass)
  expect full.nearest_slot(start, direction, 360) == start.through(compass.at(199))
  expect full.nearest_slot(start, direction, each(361, most)) is none
  expect ArcSet.empty(compass).nearest_slot(start, direction, 1) is none
}

test "a slot can be all or nearly all of the largest circle" {
  circle = Circle(most)
  start = circle.at(-1)
  direction = each(Direction.all)
  expect ArcSet.full(circle).nearest_slot(start, direction, most) == start.through(circle.at(-2))

  all_but_five = set_on(most, [(6, 4)])
  expect all_but_five.nearest_slot(start, direction, most - 1) == circle.at(6).through(circle.at(4))
  expect all_but_five.nearest_slot(start, direction, most) is none
}

test "a length below 1 is refused, whatever the set" {
  sim.allow_panics(1)
  set = each(channels(), ArcSet.empty(compass), ArcSet.full(compass))
  length = each(0, -1, least)
  expect tasks.isolated(() => set.nearest_slot(compass.at(0), :forward, length)) fails _
}

fn office_turn(start: Int, count: Int) -> Turn? {
  set_on(1440, [(540, 1019)]).turn_to_use_up(day.at(start), count)
}

test office_turn {
  960, 60   => Turn(60)
  960, 61   => Turn(1021)
  960, 1020 => Turn(2940)
  600, -60  => Turn(-60)
  600, -61  => Turn(-1021)
}

fn night_shift_turn(count: Int) -> Turn? {
  set_on(1440, [(1320, 359)]).turn_to_use_up(day.at(720), count)
}

test night_shift_turn {
  0    => Turn(0)
  480  => Turn(1080)
  481  => Turn(2041)
  -480 => Turn(-840)
}

test "the full circle uses up a tick at every step, however many" {
  circle = Circle(each(1, 360, most))
  count = each(-1000, 0, 1000, least, most)
  expect ArcSet.full(circle).turn_to_use_up(circle.at(each(200, -1)), count) == Turn(count)
}

test "the empty set only uses up a count of 0" {
  empty = ArcSet.empty(compass)
  expect empty.turn_to_use_up(compass.at(200), 0) == Turn(0)
  expect empty.turn_to_use_up(compass.at(200), each(1, -1, least, most)) is none
}

fn turn_past_five(start: Int, count: Int) -> Turn? {
  five = set_on(most, [(5, 5)])
  five.turn_to_use_up(five.circle.at(start), count)
}

test "a turn is none as soon as it's outside an Int, and no sooner" {
  expect turn_past_five(6, 1) == Turn(most)
  expect turn_past_five(each(5, 6), each(2, most)) is none
  expect turn_past_five(6, -1) == Turn(-1)
  expect turn_past_five(6, -2) == Turn(least)
  expect turn_past_five(7, each(-2, least)) is none
}

test "rotating the set and the start together rotates what's found, and keeps the counted turn" (
  period: Period,
  ends: List<(Int, Int)>,
  tick: Int,
  direction: Direction,
  length: Period,
  count: Int,
  turn: Turn,
) {
  // A few random arcs soon fill a circle, so this also tries what they leave out.
  covered = set_on(period, ends)
  for set in [covered, covered.complement()] {
    start = set.circle.at(tick)
    moved = set.rotated(turn)
    moved_start = start.rotated(turn)
    expect moved.nearest_inside(moved_start, direction)
      == set.nearest_inside(start, direction)?.rotated(turn)
    expect moved.nearest_outside(moved_start, direction)
      == set.nearest_outside(start, direction)?.rotated(turn)
    expect moved.nearest_slot(moved_start, direction, length)
      == set.nearest_slot(start, direction, length)
        .map(arc => arc.first.rotated(turn).through(arc.last.rotated(turn)))
    expect moved.turn_to_use_up(moved_start, count) == set.turn_to_use_up(start, count)
  }
}

test "a start from a different circle is refused, whatever the set" {
  sim.allow_panics(4)
  set = each(channels(), ArcSet.empty(compass), ArcSet.full(compass))
  expect tasks.isolated(() => set.nearest_inside(day.at(0), :forward)) fails _
  expect tasks.isolated(() => set.nearest_outside(day.at(0), :forward)) fails _
  expect tasks.isolated(() => set.nearest_slot(day.at(0), :forward, 1)) fails _
  expect tasks.isolated(() => set.turn_to_use_up(day.at(0), 0)) fails _
}
