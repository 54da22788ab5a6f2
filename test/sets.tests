import arcs { ArcSet, Circle, Period, Turn }
import sim
import tasks
import ./helpers { compass, least, most, set_on }

fn headings(ends: [(Int, Int)]) -> ArcSet { set_on(compass.period, ends) }

test "a set holds what's on any of its arcs" {
  set = headings([(350, 10), (90, 90)])
  expect set.contains(compass.at(each(350, 359, 0, 10, 90)))
  expect not set.contains(compass.at(each(349, 11, 89, 91)))
}

test "sets with the same positions are equal" {
  expect headings([(20, 30), (10, 19), (12, 14)]) == headings([(10, 30)])
  expect headings([(0, 10), (350, 359)]) == headings([(350, 10)])
  expect headings([(10, 18), (20, 30)]) != headings([(10, 30)])
}

test "sets of different circles are never equal" {
  expect ArcSet.empty(compass) != ArcSet.empty(Circle(24))
  expect headings([(0, 23)]) != ArcSet.full(Circle(24))
}

test "the empty set and the full circle are never confused" {
  circle = Circle(each(1, 2, 360, most))
  empty = ArcSet.empty(circle)
  full = ArcSet.full(circle)
  expect empty != full
  expect empty.is_empty() and not empty.is_full()
  expect full.is_full() and not full.is_empty()
  expect "{empty}" == "empty" and "{full}" == "full circle"
  expect ArcSet.of(circle, []) == empty
  expect ArcSet.of(circle, [circle.at(5).through(circle.at(4))]) == full
}

fn listed(ends: [(Int, Int)]) -> Text { "{headings(ends)}" }

test listed {
  []                              => "empty"
  [(180, 0), (1, 179)]            => "full circle"
  [(180, 0), (2, 179)]            => "2 through 0"
  [(200, 210), (0, 5)]            => "0 through 5, 200 through 210"
  [(0, 10), (90, 90), (350, 359)] => "90 through 90, 350 through 10"
}

test "the full circle is one arc, and the empty set is none" {
  expect headings([(5, 4)]).arcs() == [compass.at(0).through(compass.at(359))]
  expect ArcSet.empty(compass).arcs().is_empty()
}

test "a set's size counts each tick once" {
  expect headings([(350, 10), (5, 19), (90, 90)]).size() == 31
  expect ArcSet.empty(compass).size() == 0
  expect ArcSet.full(Circle(most)).size() == most
}

test "sets are joined, intersected and subtracted across zero" {
  north = headings([(300, 60)])
  south = headings([(50, 310)])
  expect north.union(south).is_full()
  expect north.intersection(south) == headings([(50, 60), (300, 310)])
  expect north.difference(south) == headings([(311, 49)])
  expect north.complement() == headings([(61, 299)])
}

test "rotating carries arcs across zero, and mends the cut there" {
  expect headings([(340, 355)]).rotated(Turn(10)) == headings([(350, 5)])
  expect headings([(350, 10)]).rotated(Turn(-90 - 720)) == headings([(260, 280)])
}

test "rotating and intersecting can be done in either order" (
  period: Period,
  a_ends: List<(Int, Int)>,
  b_ends: List<(Int, Int)>,
  turn: Turn,
) {
  // A few random arcs soon fill a circle, so one set is what its arcs leave out.
  a = set_on(period, a_ends)
  b = set_on(period, b_ends).complement()
  expect a.rotated(turn).intersection(b.rotated(turn)) == a.intersection(b).rotated(turn)
}

test "widening reaches across zero, and merges arcs that meet" {
  expect headings([(2, 10)]).widened(5) == headings([(357, 15)])
  expect headings([(350, 358), (9, 20)]).widened(5) == headings([(345, 25)])
}

test "widening stops at the full circle, and leaves the empty set empty" {
  expect headings([(0, 0)]).widened(179).complement() == headings([(180, 180)])
  expect headings([(0, 0)]).widened(each(180, 361, most)).is_full()
  expect ArcSet.empty(compass).widened(most).is_empty()
}

test "the largest period can be widened and rotated" {
  expect set_on(most, [(-2, -2)]).widened(5) == set_on(most, [(-7, 3)])
  expect set_on(most, [(-2, -2)]).widened(most).is_full()
  expect set_on(most, [(-2, 3)]).rotated(Turn(least)) == set_on(most, [(-3, 2)])
}

test "a negative margin is refused" {
  sim.allow_panics(1)
  expect tasks.isolated(() => ArcSet.full(compass).widened(-1)) fails _
}

test "values of a different circle are refused" {
  sim.allow_panics(5)
  hour = Circle(24).at(1)
  hours = ArcSet.empty(Circle(24))
  full = ArcSet.full(compass)
  expect tasks.isolated(() => ArcSet.of(compass, [hour.through(hour)])) fails _
  expect tasks.isolated(() => full.contains(hour)) fails _
  expect tasks.isolated(() => full.union(hours)) fails _
  expect tasks.isolated(() => full.intersection(hours)) fails _
  expect tasks.isolated(() => full.difference(hours)) fails _
}
