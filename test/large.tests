// Work that's quadratic in the number of arcs, or that visits each tick, would time out here. Each
// test is about one job, so that a timeout says which was slow.
import arcs { Arc, ArcSet, Circle, Position, Turn }

const tooth_count = 100_000
const pitch = 4_000_000_000_000
const huge = Circle(tooth_count * pitch)

// These are evenly spaced, but out of order.
fn tooth_starts() -> List<Position> {
  List.filled_by(tooth_count, i => huge.at(i * 7919 % tooth_count * pitch))
}

// Each tooth is half a pitch long, and so is each gap.
fn huge_comb() -> ArcSet {
  ArcSet.of(huge, tooth_starts().map(start => start.through(start.rotated(Turn(pitch / 2 - 1)))))
}

test "making a set of many arcs" {
  comb = huge_comb()
  expect comb.arcs().size == tooth_count and comb.size() == huge.period / 2
  expect tooth_starts().all(start => comb.contains(start))
}

test "rotating and complementing many arcs" {
  comb = huge_comb()
  expect comb.rotated(Turn(-pitch / 2)) == comb.complement()
}

test "combining sets of many arcs" {
  comb = huge_comb()
  shifted = comb.rotated(Turn(-pitch / 2))
  expect comb.union(shifted).is_full() and comb.intersection(shifted).is_empty()
  expect comb.difference(shifted) == comb and comb.difference(comb).is_empty()
}

test "widening many arcs" {
  expect huge_comb().widened(pitch / 4 - 1).complement().size() == 2 * tooth_count
}

test "covering many positions" {
  expect Arc.covering(tooth_starts()) == huge.at(0).through(huge.at(-pitch))
}

test "printing many arcs" { expect "{huge_comb()}".count(", ") == tooth_count - 1 }

test "saving many pairs" {
  expect huge_comb().pairs() == List.filled_by(tooth_count, i => (i * pitch, i * pitch + pitch / 2))
}

test "loading many pairs" {
  pairs = tooth_starts().map(start => (start.tick, start.tick + pitch / 2))
  expect ArcSet.of_pairs(huge, pairs) == huge_comb()
}

test "finding a slot among many arcs" {
  // Only the furthest tooth is long enough for this slot.
  long = huge.at(-pitch).through(huge.at(-pitch / 2))
  uneven = huge_comb().union(ArcSet.of(huge, [long]))
  expect uneven.nearest_slot(huge.at(0), :forward, long.size()) == long
}

test "using up a count over many arcs" {
  // These counts run out in the furthest tooth, after ten whole laps.
  comb = huge_comb()
  far = 11 * huge.period - pitch / 2
  expect comb.turn_to_use_up(huge.at(0), 11 * comb.size()) == Turn(far)
  expect comb.turn_to_use_up(huge.at(-pitch / 2), -11 * comb.size()) == Turn(-far)
}

// A scan is quick enough to pass the tests above, so this one makes many more lookups.
test "a lookup doesn't scan the set" {
  circle = Circle(2_000_000)
  teeth = List.filled_by(100_000, i => circle.at(i * 20))
  comb = ArcSet.of(circle, teeth.map(tooth => tooth.through(tooth)))
  expect every tick in 0..circle.period { comb.contains(circle.at(tick)) == (tick % 20 == 0) }
}

test "finding the nearest position doesn't scan or copy the set" {
  circle = Circle(400_000)
  teeth = List.filled_by(100_000, i => circle.at(i * 4))
  comb = ArcSet.of(circle, teeth.map(tooth => tooth.through(tooth.rotated(Turn(1)))))
  expect every tick in 0..circle.period {
    comb.nearest_inside(circle.at(tick), :shortest) == circle.at(tick + [0, 0, -1, 1][tick % 4])
      and comb.nearest_outside(circle.at(tick), :shortest)
        == circle.at(tick + [-1, 1, 0, 0][tick % 4])
  }
}

// Every distance here is too long to walk a tick at a time.
test "calls on positions and arcs don't visit each tick" {
  ninth = 1_000_000_000_000_000_000
  circle = Circle(9 * ninth)
  start = circle.at(7 * ninth)
  end = circle.at(2 * ninth)
  expect start.rotated(Turn(4 * ninth)) == end and start.distance_to(end) == 4 * ninth
  expect start.turn_to(end, each(:forward, :shortest)) == Turn(4 * ninth)
  expect start.turn_to(end, :backward) == Turn(-5 * ninth)
  expect start.interpolate(end, :forward, ninth, 2 * ninth) == circle.at(0)

  arc = start.through(end)
  expect start.until(arc.end()) == arc and arc.size() == 4 * ninth + 1
  expect arc.contains(circle.at(0)) and arc.clamp(circle.at(0)) == circle.at(0)
  expect arc.clamp(circle.at(4 * ninth)) == end and arc.clamp(circle.at(5 * ninth)) == start
  expect ArcSet.full(circle).difference(ArcSet.of(circle, [arc])).size() == 5 * ninth - 1
}
