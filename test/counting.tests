import arcs { ArcSet, Circle, Period, Turn }
import sim
import tasks
import ./helpers { compass, day, least, most, set_on }

fn office_turn(start: Int, count: Int) -> Turn? {
  set_on(1440, [(540, 1019)]).turn_to_use_up(day.at(start), count)
}

test office_turn {
  960, 60   => Turn(60)
  960, 61   => Turn(1021)
  960, 1020 => Turn(2940)
  600, -60  => Turn(-60)
  600, -61  => Turn(-1021)
}

fn turn_with_a_lunch_break(start: Int, count: Int) -> Turn? {
  ArcSet.of_pairs(day, [(540, 720), (780, 1020)])?.turn_to_use_up(day.at(start), count)
}

test turn_with_a_lunch_break {
  690, 30   => Turn(30)
  690, 31   => Turn(91)

  // These start in the break.
  750, -30  => Turn(-60)
  750, 420  => Turn(1410)
  750, -420 => Turn(-1410)
}

fn night_shift_turn(count: Int) -> Turn? {
  set_on(1440, [(1320, 359)]).turn_to_use_up(day.at(720), count)
}

test night_shift_turn {
  0    => Turn(0)
  480  => Turn(1080)
  481  => Turn(2041)
  -480 => Turn(-840)
}

test "the full circle uses up a tick at every step, however many" {
  circle = Circle(each(1, 360, most))
  count = each(-1000, 0, 1000, least, most)
  expect ArcSet.full(circle).turn_to_use_up(circle.at(each(200, -1)), count) == Turn(count)
}

test "the empty set only uses up a count of 0" {
  empty = ArcSet.empty(compass)
  expect empty.turn_to_use_up(compass.at(200), 0) == Turn(0)
  expect empty.turn_to_use_up(compass.at(200), each(1, -1, least, most)) is none
}

fn turn_past_five(start: Int, count: Int) -> Turn? {
  five = set_on(most, [(5, 5)])
  five.turn_to_use_up(five.circle.at(start), count)
}

test "a turn is none as soon as it's outside an Int, and no sooner" {
  expect turn_past_five(6, 1) == Turn(most)
  expect turn_past_five(each(5, 6), each(2, most)) is none
  expect turn_past_five(6, -1) == Turn(-1)
  expect turn_past_five(6, -2) == Turn(least)
  expect turn_past_five(7, each(-2, least)) is none
}

test "rotating the set and the start together keeps the counted turn" (
  period: Period,
  ends: List<(Int, Int)>,
  tick: Int,
  count: Int,
  turn: Turn,
) {
  // A few random arcs soon fill a circle, so this also tries what they leave out.
  covered = set_on(period, ends)
  for set in [covered, covered.complement()] {
    start = set.circle.at(tick)
    expect set.rotated(turn).turn_to_use_up(start.rotated(turn), count)
      == set.turn_to_use_up(start, count)
  }
}

test "a start from a different circle is refused, whatever the set" {
  sim.allow_panics(1)
  set = each(set_on(360, [(350, 10), (90, 120)]), ArcSet.empty(compass), ArcSet.full(compass))
  expect tasks.isolated(() => set.turn_to_use_up(day.at(0), 0)) fails _
}
