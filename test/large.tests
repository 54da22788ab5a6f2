import arcs { Arc, ArcSet, Circle, Turn }

// Work that's quadratic in the number of arcs, or that visits each tick, would time out here.
test "many arcs on a huge circle" {
  count = 100_000
  pitch = 4_000_000_000_000
  circle = Circle(count * pitch)

  // These are evenly spaced, but out of order.
  starts = List.filled_by(count, i => circle.at(i * 7919 % count * pitch))
  comb = ArcSet.of(circle, starts.map(start => start.through(start.rotated(Turn(pitch / 2 - 1)))))
  expect comb.arcs().size == count and comb.size() == circle.period / 2
  expect starts.all(start => comb.contains(start))

  shifted = comb.rotated(Turn(-pitch / 2))
  expect shifted == comb.complement()
  expect comb.union(shifted).is_full() and comb.intersection(shifted).is_empty()
  expect comb.difference(shifted) == comb and comb.difference(comb).is_empty()
  expect comb.widened(pitch / 4 - 1).complement().size() == 2 * count
  expect Arc.covering(starts) == circle.at(0).through(circle.at(-pitch))
  expect "{comb}".count(", ") == count - 1
  expect comb.pairs() == List.filled_by(count, i => (i * pitch, i * pitch + pitch / 2))
  expect ArcSet.of_pairs(circle, starts.map(start => (start.tick, start.tick + pitch / 2))) == comb

  // Only the furthest tooth is long enough for this slot.
  long = circle.at(-pitch).through(circle.at(-pitch / 2))
  uneven = comb.union(ArcSet.of(circle, [long]))
  expect uneven.nearest_slot(circle.at(0), :forward, long.size()) == long

  // These counts run out in the furthest tooth, after ten whole laps.
  far = 11 * circle.period - pitch / 2
  expect comb.turn_to_use_up(circle.at(0), 11 * comb.size()) == Turn(far)
  expect comb.turn_to_use_up(circle.at(-pitch / 2), -11 * comb.size()) == Turn(-far)
}

// A scan is quick enough to pass the test above, so this one makes many more lookups.
test "a lookup doesn't scan the set" {
  circle = Circle(2_000_000)
  teeth = List.filled_by(100_000, i => circle.at(i * 20))
  comb = ArcSet.of(circle, teeth.map(tooth => tooth.through(tooth)))
  expect every tick in 0..circle.period { comb.contains(circle.at(tick)) == (tick % 20 == 0) }
}

test "finding the nearest position doesn't scan or copy the set" {
  circle = Circle(400_000)
  teeth = List.filled_by(100_000, i => circle.at(i * 4))
  comb = ArcSet.of(circle, teeth.map(tooth => tooth.through(tooth.rotated(Turn(1)))))
  expect every tick in 0..circle.period {
    comb.nearest_inside(circle.at(tick), :shortest) == circle.at(tick + [0, 0, -1, 1][tick % 4])
      and comb.nearest_outside(circle.at(tick), :shortest)
        == circle.at(tick + [-1, 1, 0, 0][tick % 4])
  }
}

// Every distance here is too long to walk a tick at a time.
test "calls on positions and arcs don't visit each tick" {
  ninth = 1_000_000_000_000_000_000
  circle = Circle(9 * ninth)
  start = circle.at(7 * ninth)
  end = circle.at(2 * ninth)
  expect start.rotated(Turn(4 * ninth)) == end and start.distance_to(end) == 4 * ninth
  expect start.turn_to(end, each(:forward, :shortest)) == Turn(4 * ninth)
  expect start.turn_to(end, :backward) == Turn(-5 * ninth)
  expect start.interpolate(end, :forward, ninth, 2 * ninth) == circle.at(0)

  arc = start.through(end)
  expect start.until(arc.end()) == arc and arc.size() == 4 * ninth + 1
  expect arc.contains(circle.at(0)) and arc.clamp(circle.at(0)) == circle.at(0)
  expect arc.clamp(circle.at(4 * ninth)) == end and arc.clamp(circle.at(5 * ninth)) == start
  expect ArcSet.full(circle).difference(ArcSet.of(circle, [arc])).size() == 5 * ninth - 1
}
