import arcs { Arc, ArcSet, Circle, Period }
import sim
import tasks
import ./helpers { compass, most }

fn arc(first: Int, last: Int) -> Arc { compass.at(first).through(compass.at(last)) }

test "an arc holds both of its ends, across zero too" {
  north = arc(350, 10)
  expect north.size() == 21 and north.end().tick == 11
  expect north.contains(compass.at(each(350, 359, 0, 10)))
  expect not north.contains(compass.at(each(349, 11, 180)))
  expect "{north}" == "350 through 10"
}

test "an arc runs from one tick up to the full circle" {
  expect arc(5, 5).size() == 1
  expect arc(5, 4).size() == 360

  circle = Circle(most)
  expect circle.at(5).through(circle.at(4)).size() == most
}

test "an arc's ends are positions, so any laps between their numbers are lost" {
  expect "{arc(-180, 180)}" == "180 through 180" and arc(-180, 180).size() == 1
  expect arc(-180, 180).clamp(compass.at(10)).tick == 180
  expect arc(0, 360).size() == 1 and arc(-200, 200).size() == 41
  expect compass.at(0).until(compass.at(400)) == arc(0, 39)
}

test "full arcs with different ends differ, though their sets don't" {
  expect arc(5, 4) != arc(0, 359)
  expect ArcSet.of(compass, [arc(5, 4)]) == ArcSet.of(compass, [arc(0, 359)])
}

test "any arc prints as its two ends" (period: Period, from: Int, to: Int) {
  first = Circle(period).at(from)
  last = Circle(period).at(to)
  expect "{first.through(last)}" == "{first.tick} through {last.tick}"
}

test "until leaves out its end, and doesn't guess between nothing and everything" {
  expect compass.at(350).until(compass.at(0)) == arc(350, 359)
  expect compass.at(9).until(compass.at(9)) is none
  expect compass.at(0).until(compass.at(360)) is none
}

fn clamped(first: Int, last: Int, tick: Int) -> Int {
  arc(first, last).clamp(compass.at(tick)).tick
}

test clamped {
  350, 10, 5   => 5
  350, 10, 11  => 10
  350, 10, 179 => 10
  350, 10, 180 => 350  // Both ends are 170 away.
  10, 20, 355  => 10
  340, 350, 5  => 350
  90, 90, 270  => 90
  5, 4, 123    => 123
}

test "positions of different circles are refused" {
  sim.allow_panics(4)
  hour = Circle(24).at(1)
  expect tasks.isolated(() => compass.at(1).through(hour)) fails _
  expect tasks.isolated(() => compass.at(1).until(hour)) fails _
  expect tasks.isolated(() => arc(0, 9).contains(hour)) fails _
  expect tasks.isolated(() => arc(0, 9).clamp(hour)) fails _
}
