import arcs { Arc, ArcSet, Circle, Turn }

// `ArcSet.of` or `Arc.covering` would time out here if it compared every pair, or visited each
// tick. The other calls' costs are proved in costs.stet.
test "many arcs on a huge circle" {
  count = 100_000
  pitch = 4_000_000_000_000
  circle = Circle(count * pitch)

  // These are evenly spaced, but out of order.
  starts = List.filled_by(count, i => circle.at(i * 7919 % count * pitch))
  comb = ArcSet.of(circle, starts.map(start => start.through(start.rotated(Turn(pitch / 2 - 1)))))
  expect comb.arcs().size == count and comb.size() == circle.period / 2
  expect starts.all(start => comb.contains(start))

  shifted = comb.rotated(Turn(-pitch / 2))
  expect shifted == comb.complement()
  expect comb.union(shifted).is_full() and comb.intersection(shifted).is_empty()
  expect comb.widened(pitch / 4 - 1).complement().size() == 2 * count
  expect Arc.covering(starts) == circle.at(0).through(circle.at(-pitch))
}
