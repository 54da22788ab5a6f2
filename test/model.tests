// Compares every set on a small circle, and some larger sets, with a plain model that has a Bool
// for each tick.
import arcs { ArcSet, Circle, Direction, Turn }

fn every_model(period: Int) -> List<List<Bool>> {
  List.filled_by(1 << period, bits => List.filled_by(period, tick => (bits >> tick) % 2 == 1))
}

fn set_of(model: [Bool]) -> ArcSet {
  circle = Circle(model.size)
  held =
    List.filled_by(model.size, tick => circle.at(tick)).filter(position => model[position.tick])
  ArcSet.of(circle, held.map(position => position.through(position)))
}

// Checks all that a set can say about itself.
fn expect_same(set: ArcSet, model: [Bool]) {
  period = model.size
  expect set == set_of(model)
  expect every tick in 0..period { set.contains(set.circle.at(tick)) == model[tick] }
  expect set.size() == model.count(held => held)
  expect set.is_empty() == not model.has(true)
  expect set.is_full() == not model.has(false)
}

// Checks that a set's arcs are its stretches, in order, and that it prints and saves as those.
fn expect_stretches(set: ArcSet, model: [Bool]) {
  period = model.size
  var stretches = List<(Int, Int)>()
  if not model.has(false) { stretches.push((0, period)) }
  for first in 0..period {
    if not model[first] or model[(first + period - 1) % period] { continue }
    var size = 1
    while model[(first + size) % period] { size += 1 }
    stretches.push((first, size))
  }

  expect set.arcs().map(arc => (arc.first.tick, arc.size())) == stretches
  expect ArcSet.of(set.circle, set.arcs()) == set
  expect ArcSet.of_pairs(set.circle, set.pairs()) == set

  if model.has(true) and model.has(false) {
    printed = stretches.map(((first, size)) => "{first} through {(first + size - 1) % period}")
    expect "{set}" == printed.join(", ")
    expect set.pairs() == stretches.map(((first, size)) => (first, (first + size) % period))
  }
}

test "a set's arcs are its stretches, in order" {
  for model in every_model(each(1..=8)) {
    expect_same(set_of(model), model)
    expect_stretches(set_of(model), model)
  }
}

// Has this many stretches and as many gaps, of 1 to 3 ticks each. The first stretch is 3 ticks
// long, and starts `shift` ticks before zero.
fn striped_model(stretches: Int, shift: Int) -> List<Bool> {
  var stripes = List<Bool>()
  for stretch in 0..stretches {
    stripes.grow_by(3 - stretch % 3, true)
    stripes.grow_by(1 + stretch / 2 % 3, false)
  }

  stripes[shift..] + stripes[..shift]
}

test "a set of many arcs agrees with the model, wherever zero falls" {
  model = striped_model(each(1, 2, 8, 9, 10, 17, 33, 100, 257, 999, 1000), each(0..=3))
  expect_same(set_of(model), model)
  expect_stretches(set_of(model), model)
}

test "sets combine as their ticks do" {
  period = each(1..=6)
  for a in every_model(period) {
    set = set_of(a)
    expect_same(set.complement(), a.map(held => not held))
    for b in every_model(period) {
      other = set_of(b)
      expect_same(set.union(other), List.filled_by(period, tick => a[tick] or b[tick]))
      expect_same(set.intersection(other), List.filled_by(period, tick => a[tick] and b[tick]))
      expect_same(set.difference(other), List.filled_by(period, tick => a[tick] and not b[tick]))
    }
  }
}

test "a set rotates as its ticks do" {
  period = each(1..=7)
  for model in every_model(period) {
    for ticks in -2 * period..=2 * period {
      var moved = List.filled(period, false)
      for tick, held in model { moved[(tick + ticks + 2 * period) % period] = held }
      expect_same(set_of(model).rotated(Turn(ticks)), moved)
    }
  }
}

test "a set widens as if each tick spread to its neighbors, once for each tick of margin" {
  period = each(1..=8)
  for model in every_model(period) {
    var spread = copy model
    for margin in 0..=2 * period {
      expect_same(set_of(model).widened(margin), spread)
      spread = List.filled_by(period, tick => {
        spread[(tick + period - 1) % period] or spread[tick] or spread[(tick + 1) % period]
      })
    }
  }
}

// Walks from each pair's start until it meets the end, and marks the ticks on the way.
fn walk_pairs(period: Int, pairs: [(Int, Int)]) -> List<Bool>? {
  var model = List.filled(period, false)
  for (start, end) in pairs {
    if start < 0 or start >= period or end < 0 or end > period { return none }
    var tick = start
    while tick != end {
      model[tick] = true
      tick += 1
      if tick == period and end != period { tick = 0 }
    }
  }

  model
}

test "any two pairs load as a walk marks them, or not at all" {
  period = each(1..=6)
  numbers = List.filled_by(period + 3, i => i - 1)
  pairs = numbers.flat_map(start => numbers.map(end => (start, end)))
  for a in pairs {
    for b in pairs {
      expect ArcSet.of_pairs(Circle(period), [a, b])
        == walk_pairs(period, [a, b]).map(model => set_of(model))
    }
  }
}

// Walks away from the start a tick at a time, and returns the first tick that's wanted.
fn walk_to(period: Int, start: Int, direction: Direction, is_wanted: fn(Int) -> Bool) -> Int? {
  for ticks in 0..period {
    ahead = (start + ticks) % period
    behind = (start - ticks + period) % period
    if direction != :backward and is_wanted(ahead) { return ahead }
    if direction != :forward and is_wanted(behind) { return behind }
  }

  none
}

// Every set of up to 8 ticks, and some with enough arcs to make a binary search work.
fn models_to_search() -> List<List<Bool>> {
  var models = List<List<Bool>>()
  for period in 1..=8 { models.append(every_model(period)) }
  for shift in 0..=3 { models.push(striped_model(17, shift)) }
  models
}

test "the nearest position is the first that a walk meets" {
  direction = each(Direction.all)
  for model in models_to_search() {
    set = set_of(model)
    for tick in 0..model.size {
      start = set.circle.at(tick)
      inside = walk_to(model.size, tick, direction, at => model[at])
      outside = walk_to(model.size, tick, direction, at => not model[at])
      expect set.nearest_inside(start, direction) == inside.map(at => set.circle.at(at))
      expect set.nearest_outside(start, direction) == outside.map(at => set.circle.at(at))
    }
  }
}

test "the nearest slot starts at the first tick with room that a walk meets" {
  direction = each(Direction.all)
  for model in models_to_search() {
    set = set_of(model)
    period = model.size
    for length in 1..=period + 1 {
      has_room = List.filled_by(period, first => {
        length <= period and every i in 0..length { model[(first + i) % period] }
      })

      for tick in 0..period {
        first = walk_to(period, tick, direction, at => has_room[at])
        expect set.nearest_slot(set.circle.at(tick), direction, length)
          == first.map(at => set.circle.at(at).through(set.circle.at(at + length - 1)))
      }
    }
  }
}

// Walks a tick at a time, until it has used up the count.
fn walk_off(model: [Bool], start: Int, count: Int) -> Turn? {
  if count != 0 and not model.has(true) { return none }
  var turn = 0, left = count
  while left > 0 {
    if model[(start + turn) % model.size] { left -= 1 }
    turn += 1
  }

  while left < 0 {
    turn -= 1
    if model[(start + turn).floor_mod(model.size)] { left += 1 }
  }

  Turn(turn)
}

test "a count is used up where a walk uses it up, over several laps each way" {
  for model in models_to_search() {
    set = set_of(model)
    highest_count = 3 * model.count(held => held) + 1
    for tick in 0..model.size {
      for count in -highest_count..=highest_count {
        expect set.turn_to_use_up(set.circle.at(tick), count) == walk_off(model, tick, count)
      }
    }
  }
}
