import arcs { ArcSet, Circle, Period }

const most = Int.max_value()

// Makes a set from the first and last of each arc.
fn set_on(period: Period, ends: [(Int, Int)]) -> ArcSet {
  circle = Circle(period)
  ArcSet.of(circle, ends.map(((first, last)) => circle.at(first).through(circle.at(last))))
}

fn saved(period: Period, ends: [(Int, Int)]) -> List<(Int, Int)> { set_on(period, ends).pairs() }

test saved {
  1440, [(540, 1019)]          => [(540, 1020)]
  1440, [(1320, 359)]          => [(1320, 360)]
  1440, [(1080, 1439)]         => [(1080, 0)]
  1440, [(1, 1439)]            => [(1, 0)]
  1440, [(0, 1438)]            => [(0, 1439)]
  360, [(350, 10), (90, 120)]  => [(90, 121), (350, 11)]
  360, [(0, 0)]                => [(0, 1)]
  most, [(most - 1, most - 1)] => [(most - 1, 0)]
}

test "the full circle saves with the period as its end, and the empty set as no pairs" {
  circle = Circle(each(1, 2, 1440, most))
  expect ArcSet.full(circle).pairs() == [(0, circle.period)]
  expect saved(circle.period, [(5, 4)]) == [(0, circle.period)]
  expect ArcSet.empty(circle).pairs().is_empty()
}
