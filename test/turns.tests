import arcs { Circle, Turn }
import sim
import tasks
import ./helpers { compass, least, most }

test "turns are added, negated and scaled without wrapping" {
  turn = compass.at(10).turn_to(compass.at(350), :forward)
  expect turn + turn == Turn(680)
  expect turn - Turn(700) == Turn(-360)
  expect -turn == Turn(-340)
  expect turn * 18 == Turn(6120)
}

test "ordinary arithmetic that takes a turn outside an Int panics" {
  sim.allow_panics(4)
  circle = Circle(most)
  nearly_a_lap = circle.at(0).turn_to(circle.at(-1), :forward)
  lowest = -nearly_a_lap - Turn(2)
  expect nearly_a_lap + Turn(1) == Turn(most) and lowest == Turn(least)

  expect tasks.isolated(() => nearly_a_lap + nearly_a_lap) fails _
  expect tasks.isolated(() => lowest - nearly_a_lap) fails _
  expect tasks.isolated(() => nearly_a_lap * 2) fails _
  expect tasks.isolated(() => -lowest) fails _
}

test "turns that are too large to add can be made one after the other" {
  circle = Circle(most)
  nearly_a_lap = circle.at(0).turn_to(circle.at(-1), :forward)
  expect circle.at(0).rotated(nearly_a_lap).rotated(nearly_a_lap) == circle.at(-2)
}

test "a turn wraps only with a wrapping operator" {
  sim.allow_panics(3)
  largest = Turn(most)
  lowest = Turn(least)
  expect tasks.isolated(() => largest + Turn(1)) fails _
  expect tasks.isolated(() => largest << 1) fails _
  expect tasks.isolated(() => lowest / -1) fails _

  expect largest +% Turn(1) == lowest
  expect lowest -% Turn(1) == largest
  expect largest *% 2 == Turn(-2) and largest <<% 1 == Turn(-2)
}
