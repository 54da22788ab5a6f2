// What the tests share.
import arcs { ArcSet, Circle, Period }

pub const compass = Circle(360)
pub const day = Circle(1440)
pub const most = Int.max_value()
pub const least = Int.min_value()

// Makes a set from the first and last of each arc.
pub fn set_on(period: Period, ends: [(Int, Int)]) -> ArcSet {
  circle = Circle(period)
  ArcSet.of(circle, ends.map(((first, last)) => circle.at(first).through(circle.at(last))))
}
