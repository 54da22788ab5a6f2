import arcs { Circle, Direction, Period, Turn }
import sim
import tasks
import ./helpers { compass, least, most }

test "any number of ticks is a position" {
  expect compass.at(360).tick == 0
  expect compass.at(-10).tick == 350
  expect compass.at(725) == compass.at(5)
  expect Circle(1).at(least).tick == 0
}

test "positions can be keys, and those of different circles are different" {
  expect Set.of([compass.at(5), compass.at(365), Circle(24).at(5)]).size == 2
}

test "rotating crosses zero in both directions" {
  expect compass.at(350).rotated(Turn(20)).tick == 10
  expect compass.at(10).rotated(Turn(-20)).tick == 350
  expect compass.at(10).rotated(Turn(-720)).tick == 10
}

test "a turn goes the way that was asked for" {
  expect compass.at(350).turn_to(compass.at(10), :forward) == Turn(20)
  expect compass.at(350).turn_to(compass.at(10), :backward) == Turn(-340)
  expect compass.at(350).turn_to(compass.at(10), :shortest) == Turn(20)
  expect compass.at(10).turn_to(compass.at(350), :shortest) == Turn(-20)
  expect compass.at(10).distance_to(compass.at(350)) == 20
}

test "the shortest turn goes forward at half a lap" {
  expect compass.at(90).turn_to(compass.at(270), :shortest) == Turn(180)
  expect compass.at(270).turn_to(compass.at(90), :shortest) == Turn(180)
}

test "staying put is never a whole lap" {
  expect compass.at(7).turn_to(compass.at(7), each(Direction.all)) == Turn(0)
}

test "the largest period and turns don't overflow" {
  circle = Circle(most)
  last = circle.at(-1)
  expect last.rotated(Turn(most - 1)) == circle.at(-2)
  expect last.rotated(Turn(least)) == circle.at(-2)
  expect circle.at(0).turn_to(last, :forward) == Turn(most - 1)
  expect circle.at(0).turn_to(last, :shortest) == Turn(-1)
}

test "rotating agrees with wide arithmetic" (period: Period, start: Int, ticks: Int) {
  rotated = Circle(period).at(start).rotated(Turn(ticks))
  expect i128(rotated.tick) == (i128(start) + ticks).floor_mod(period)
}

test "positions of different circles are refused" {
  sim.allow_panics(2)
  hour = Circle(24).at(1)
  expect tasks.isolated(() => compass.at(1).turn_to(hour, :forward)) fails _
  expect tasks.isolated(() => compass.at(1).distance_to(hour)) fails _
}

test "a period below 1 is refused" {
  sim.allow_panics(1)
  period = each(0, -360)
  expect Period.of(period) is none
  expect tasks.isolated(() => Circle(period)) fails _
}
