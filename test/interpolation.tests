import arcs { Circle, Direction, Turn }
import sim
import tasks
import ./helpers { compass, most }

fn quarters(start: Int, target: Int, direction: Direction) -> List<Int> {
  List.filled_by(5, step => {
    compass.at(start).interpolate(compass.at(target), direction, step, 4).tick
  })
}

test quarters {
  350, 10, :forward  => [350, 355, 0, 5, 10]
  350, 10, :backward => [350, 265, 180, 95, 10]
  10, 350, :shortest => [10, 5, 0, 355, 350]
  7, 7, :backward    => [7, 7, 7, 7, 7]

  // At half a lap the shortest way is forward from both ends, so the way back is the other half.
  0, 180, :shortest  => [0, 45, 90, 135, 180]
  180, 0, :shortest  => [180, 225, 270, 315, 0]

  // The middle step is halfway between two ticks.
  359, 0, :forward   => [359, 359, 0, 0, 0]
  0, 359, :backward  => [0, 0, 0, 359, 359]
}

test "on an odd period, the shortest way turns backward just past half a lap" {
  week = Circle(7)
  start = week.at(0)
  (target, turn, halfway) = each((3, 3, 2), (4, -3, 6))
  expect start.turn_to(week.at(target), :shortest) == Turn(turn)
  expect start.interpolate(week.at(target), :shortest, 1, 2).tick == halfway
  expect start.distance_to(week.at(target)) == 3
}

test "the way back visits the same ticks" {
  circle = Circle(each(1..=7))
  for a in 0..circle.period {
    for b in 0..circle.period {
      for steps in 1..=6 {
        for step in 0..=steps {
          there = circle.at(a).interpolate(circle.at(b), :forward, step, steps)
          expect there == circle.at(b).interpolate(circle.at(a), :backward, steps - step, steps)
        }
      }
    }
  }
}

test "the largest period and fraction stay exact" {
  circle = Circle(most)
  expect circle.at(0).interpolate(circle.at(-1), :forward, most - 1, most).tick == most - 2
  expect circle.at(-1).interpolate(circle.at(0), :backward, most - 1, most).tick == 1
}

test "a fraction outside 0 to 1 is refused" {
  sim.allow_panics(1)
  (step, steps) = each((-1, 4), (5, 4), (0, 0))
  expect tasks.isolated(
    () => compass.at(0).interpolate(compass.at(9), :forward, step, steps)
  ) fails _
}
