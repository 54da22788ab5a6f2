import arcs { ArcSet, Circle, Period }
import ./helpers { day, least, most, set_on }

fn saved(period: Period, ends: [(Int, Int)]) -> List<(Int, Int)> { set_on(period, ends).pairs() }

test saved {
  1440, [(540, 1019)]          => [(540, 1020)]
  1440, [(1320, 359)]          => [(1320, 360)]
  1440, [(1080, 1439)]         => [(1080, 0)]
  1440, [(1, 1439)]            => [(1, 0)]
  1440, [(0, 1438)]            => [(0, 1439)]
  360, [(350, 10), (90, 120)]  => [(90, 121), (350, 11)]
  360, [(0, 0)]                => [(0, 1)]
  most, [(most - 1, most - 1)] => [(most - 1, 0)]
}

test "the full circle saves with the period as its end, and the empty set as no pairs" {
  circle = Circle(each(1, 2, 1440, most))
  expect ArcSet.full(circle).pairs() == [(0, circle.period)]
  expect saved(circle.period, [(5, 4)]) == [(0, circle.period)]
  expect ArcSet.empty(circle).pairs().is_empty()
}

fn loaded(period: Period, pairs: [(Int, Int)]) -> Text {
  set = ArcSet.of_pairs(Circle(period), pairs) else return "none"
  "{set}"
}

test loaded {
  1440, [(780, 1020), (540, 720), (700, 780)]  => "540 through 1019"
  1440, [(1320, 360), (300, 420), (1320, 360)] => "1320 through 419"
  1440, [(1080, 1440)]                         => "1080 through 1439"
  1440, [(1080, 0)]                            => "1080 through 1439"
  1440, [(1080, 1440), (0, 120)]               => "1080 through 119"
  1440, [(600, 600), (540, 560)]               => "540 through 559"
  1440, [(600, 600)]                           => "empty"
  1440, []                                     => "empty"
  most, [(most - 1, most)]                     => "9223372036854775806 through 9223372036854775806"
  most, [(most - 1, 2)]                        => "9223372036854775806 through 1"
}

test "pairs that meet at midnight save again as one" {
  expect ArcSet.of_pairs(day, [(1080, 1440), (0, 120)])?.pairs() == [(1080, 120)]
}

test "pairs don't record their period, so another circle reads them differently" {
  pairs = saved(360, [(350, 10)])
  expect pairs == [(350, 11)]
  expect loaded(1440, pairs) == "350 through 10" and ArcSet.of_pairs(day, pairs)?.size() == 1101
  expect loaded(24, pairs) == "none"
}

test "0 until the period is the full circle, and 0 until 0 is nothing" {
  circle = Circle(each(1, 2, 1440, most))
  expect ArcSet.of_pairs(circle, [(0, circle.period)]) == ArcSet.full(circle)
  expect ArcSet.of_pairs(circle, [(0, 0)]) == ArcSet.empty(circle)
}

test "one number that's out of range makes the whole answer none" {
  bad = each((-1, 60), (1440, 60), (60, 1441), (60, -1), (2000, 2000), (1440, 1440), (1440, 0))
  expect ArcSet.of_pairs(day, [bad]) is none
  expect ArcSet.of_pairs(day, [bad, (540, 1020)]) is none
  expect ArcSet.of_pairs(day, [(540, 1020), bad]) is none
  expect ArcSet.of_pairs(day, [(0, 1440), bad]) is none
}

test "the edges of an Int are out of range, and don't stop the program" {
  bad = each((least, 0), (0, least), (least, least), (least, most), (most, 0), (most, most))
  expect ArcSet.of_pairs(Circle(each(1, 1440, most)), [bad]) is none
}
