# arcs
This Stet package does exact arithmetic on things that wrap around, such as compass headings, hues and times of day. Code for those tends to break where the circle joins, as when a night shift crosses midnight. Here you describe the circle once, and every call gets across zero correctly. You can find the turn between two positions, test or clamp a position against an arc, and combine, search and save sets of arcs.

## Getting started
Add the package to your program with this command.

```sh
stet add PATH/TO/THIS/FOLDER geometry/arcs
```

Then make a `Circle`, take positions from it with `at`, and join those into arcs and sets. This program works out which headings a lamp lights. Save it as your src/main.stet and run `stet run`, and it prints the answers that are in its comments.

```stet
import geometry/arcs { ArcSet, Circle }

fn main() {
  compass = Circle(360)

  // The short way from 350 degrees to 20 crosses zero.
  heading = compass.at(350)
  Console.print("{heading.turn_to(compass.at(20), :shortest)}")  // 30

  // An arc goes forward from its first position to its last, so it can cross zero too.
  beam = compass.at(315).through(compass.at(45))
  Console.print("{beam.contains(heading)}")  // true

  // Sets of arcs can be combined. Here a mast's shadow cuts the beam in two.
  shadow = compass.at(10).through(compass.at(20))
  lit = ArcSet.of(compass, [beam]).difference(ArcSet.of(compass, [shadow]))
  Console.print("{lit}")  // 21 through 45, 315 through 9
}
```

demo/main.stet is a longer tour, with hues, working hours in two time zones, and a deadline.

## The calls
### Positions and turns
A `Circle` is a ring of whole ticks. Its *period* is the number of ticks in a lap, and may be any Int from 1 up. Pick a tick that's as fine as you need, such as `Circle(360_000)` for thousandths of a degree. *Forward* is the way that the ticks' numbers grow. Two circles with the same period are the same circle, so nothing keeps a hue apart from a heading.

A `Position` is a place on a circle, and a `Turn` is a signed number of ticks. Turns can be added, negated and scaled, and aren't reduced to a lap. Convert with `Turn(ticks)` and `Int(turn)`.

The compiler won't take a position for a turn, or a turn for a position. Nor does an Int such as a `.tick` pass for a turn. A literal does, and so does a constant with no type, so write `const east: Int = 90`.

| Position | What it returns |
|-|-|
| `circle.at(ticks)` | The position at any number of ticks from 0. Its `.tick` is from 0 up to just below the period. |
| `rotated(turn)` | The position after a turn. |
| `turn_to(target, direction)` | The turn of less than a lap that gets there, going `:forward`, `:backward` or the `:shortest` way. At half a lap, the shortest way is forward. |
| `distance_to(other)` | The ticks between the two, the short way around. |
| `interpolate(target, direction, step, steps)` | The position that's `step / steps` of the way there, to the nearest tick. Halfway between two ticks, it takes the forward one. |

### Arcs
An `Arc` is the ticks from its `.first` position forward to its `.last`, with both of those. So on a circle of 360, 350 through 10 holds 21 ticks. An arc is never empty.

| Arc | What it returns |
|-|-|
| `first.through(last)` | The arc with both ends. `a.through(a)` is one tick. |
| `start.until(end)` | The arc that stops just before `end`. `a.until(a)` is none, since it could mean nothing or everything. |
| `Arc.covering(positions)` | The smallest arc that holds them all, or none for an empty list. It leaves out the widest gap. In a tie, the arc that starts at the lowest tick wins, so rotating the positions may pick another gap. |
| `clamp(position)` | The nearest position on the arc. If both ends are as near, that's `first`. |
| `contains(position)`, `size()`, `end()` | Whether it holds a position, how many ticks it holds, and the position just after `last`. |

### Making an arc from two limits
**An arc's ends are positions, so any whole laps between their numbers are lost,** with no warning. On a circle of 360, `at(-180).through(at(180))` is one tick, and clamps every heading to 180. 0 through 360 is also one tick, and -200 through 200 is 41 ticks. `until` loses laps too.

To make an arc from a low and a high limit in plain numbers, with both included, copy `between`. Limits that span a lap or more then allow every position.

```stet
import geometry/arcs { Arc, Circle, Turn }

// Returns the positions of the numbers from `low` through `high`.
pub fn between(circle: Circle, low: Int, high: Int) -> Arc {
  require low <= high, "the low limit is above the high one"

  first = circle.at(low)
  spans_a_lap = i128(high) - low >= circle.period  // An Int could overflow here.
  first.through(if spans_a_lap { first.rotated(Turn(-1)) } else { circle.at(high) })
}

fn main() {
  compass = Circle(360)
  Console.print("{between(compass, -180, 180).clamp(compass.at(10)).tick}")  // 10
  Console.print("{between(compass, -30, 30).clamp(compass.at(90)).tick}")    // 30
}
```

### Sets
An `ArcSet` is any set of a circle's positions. Two sets are `==` if they hold the same ones. A set holds whole ticks, so no tick is in both a set and its complement.

| ArcSet | What it returns |
|-|-|
| `ArcSet.of(circle, arcs)`, `ArcSet.empty(circle)`, `ArcSet.full(circle)` | A new set. The arcs may overlap. |
| `union(other)`, `intersection(other)`, `difference(other)`, `complement()` | The usual operations on sets. |
| `rotated(turn)` | The set after a turn. |
| `widened(margin)` | Every position within `margin` ticks of the set. |
| `arcs()` | The set as the fewest arcs, in the order of their first ticks. A stretch across zero is one arc. |
| `contains(position)`, `size()`, `is_empty()`, `is_full()` | What it holds. |

### Searching a set
A search begins at `start`, and its answer is the one that's the least turn from there, going in the `direction`. The start itself counts, and the search goes on across zero, for just under a lap. `:shortest` looks both ways, and a tie goes forward.

| Search | What it returns |
|-|-|
| `nearest_inside(start, direction)` | The nearest position in the set, or none for the empty set. |
| `nearest_outside(start, direction)` | The nearest position outside the set, or none for the full circle. Going forward from inside working hours, that's closing time. |
| `nearest_slot(start, direction, length)` | The arc of exactly `length` ticks, all in the set, whose first position is nearest. It always runs forward from there, and may cross zero or run over the start. It's none if no slot fits, as when `length` is more than the period. |
| `turn_to_use_up(start, count)` | The least turn that passes `count` of the set's positions, which count again on each lap. So it may be many laps. A count of 0 gives a turn of 0. Any other gives none if the set is empty, or the turn doesn't fit in an Int. |

A count is a plain Int, and its sign is its direction. A positive one goes forward, and counts the start but not the landing place. So work that ends at closing time lands on closing time, and not on the next opening. A negative one goes backward, and counts the landing place but not the start.

### Saving and loading a set
A set can be saved as plain start and end numbers, for settings and database rows. A pair `(start, end)` holds the ticks from its start forward to just before its end, as in "09:00 until 17:00".

| Pairs | What it returns |
|-|-|
| `pairs()` | A `(start, end)` pair of Ints for each of the set's `arcs()`, in that order. A stretch across zero is one pair, and one that stops at midnight has an end of 0. The exception is the full circle, which is `(0, period)`. The empty set has no pairs. |
| `ArcSet.of_pairs(circle, pairs)` | The set of the positions on any of the pairs, which may overlap, touch, repeat or come in any order. A pair whose two numbers are the same holds nothing. It's none if any number is out of range. |

A start must be from 0 to just below the period. So must an end, except that it may also be the period, as in 24:00. On a day of 1440 minutes, `(0, 1440)` is all day and `(0, 0)` is never. A number that's out of range isn't wrapped and doesn't panic, so pairs from outside need no check first.

**Pairs don't record the period,** so it's up to you to load them on the circle that they came from. On another they can give a different set, with no warning.

### What calls cost
No call's cost depends on the period, a length or a count. `ArcSet.of`, `ArcSet.of_pairs` and `Arc.covering` sort their input. A set's `contains`, `nearest_inside` and `nearest_outside` use binary search. The other calls on sets are at most linear in the number of arcs, so give many arcs to `ArcSet.of` at once, and don't add them one at a time with `union`.

## Checked at run time
A call panics if you make one of these mistakes.
- You mix circles of different periods.
- You give a period below 1, a negative margin, or a slot's `length` below 1.
- You give `interpolate` a `steps` below 1, or a `step` outside 0 to `steps`.

So check numbers from outside first, as with `Period.of(n)`, which returns none for a bad period.

`Arc.covering` and `ArcSet.of` check every item's circle, so `stet check` may warn your program of a `slow-guard`. It's one pass over a list that gets sorted anyway, so write `// allow(slow-guard): why` above your function.

Arithmetic on turns is Int arithmetic in your own code. The ordinary operators panic if the answer doesn't fit in an Int, as when you add two turns of nearly a lap on the largest circle. `position.rotated(a).rotated(b)` is safe even where `a + b` isn't. A turn wraps only if you write one of Stet's wrapping operators, `+%`, `-%`, `*%` and `<<%`. Those wrap at the edges of an Int and not at the period, so `Turn(Int.max_value()) +% Turn(1)` is the lowest turn.

## What's proved
Stet's prover has shown that these hold for every period and every turn.

### Every call
- Every call in the tables returns, with no overflow or panic, unless you make a mistake listed under [Checked at run time](#checked-at-run-time) or memory runs out. Your own arithmetic on turns isn't covered.
- The listed mistakes are checked for on every call, so they never get an answer.

### Positions and arcs
- Rotating a position is exact. A turn to a position lands on it, in the direction that was asked for, and no turn is shorter than the shortest.
- Interpolating gives the nearest tick, starts and ends at the two positions, and never leaves the chosen way.
- Interpolating `:forward`, and coming back `:backward` in as many steps, visits the same ticks. So does going `:shortest` both ways, except at exactly half a lap, where both trips go forward.
- Clamping gives the nearest position on the arc. A tie goes to `first`.
- A covering arc holds all the positions, and no smaller arc does. A tie goes to the arc that starts at the lowest tick. The positions' order and any repeats make no difference.

### What a set holds
- Each call that makes a set gives exactly the positions that it should, and `contains` and `size()` answer truly. Two sets of one circle are equal if they hold the same positions.
- `is_empty` means that a set has no position, `is_full` means that it has them all, and no set is both.
- The arcs from `arcs()` hold exactly the set's positions, and are in the order of their first ticks. No two overlap or touch, and the set can't be made from fewer arcs.
- Rotating two sets and then intersecting them equals intersecting and then rotating.

### Searches
- The nearest position in or outside a set really is in or outside it, and the nearest slot has the right length and is all in the set. No other is nearer that way, a tie goes forward, and the answer is none only if there's no such position or slot.
- The turn from `turn_to_use_up` passes exactly `count` of the set's positions, and no smaller turn does. The answer is none only if there's no such turn that fits in an Int.
- Rotating a set and the start together rotates the position or slot that's found, and doesn't change the answer of `turn_to_use_up`.

### Pairs
- `pairs()` gives a pair for each of the set's arcs, in order: the arc's first tick, and the tick just after its last. The full circle gives `(0, period)`.
- Loading pairs never panics, whatever their numbers are. It gives none if a number is out of range. Otherwise the set holds exactly the positions on the pairs. Their order and any repeats make no difference.
- A set that's saved loads again on its circle as the same set, even if it's empty or full.

### The code that you copy
- `between`, as it's shown above, accepts any low limit that isn't above the high one. Its arc holds exactly the positions of the numbers from the one through the other.
- In the tour, a shift that ends after it starts is never refused, and holds exactly the times of day that it passes. So one of 24 hours or more is all day.

## What's only tested
- Mixing up positions, turns and Ints, such as counts, doesn't compile. The compiler enforces that, and a script tries a list of such mistakes, to notice if the types are loosened.
- Examples test what arithmetic on turns does at the edges of an Int.
- What calls cost is tested on huge circles and 100,000 arcs. Those tests time out if a call visits each tick or lap, or compares every pair, or if `contains`, `nearest_inside` or `nearest_outside` scans its set. A smaller slowdown would pass.
- Printing is tested on generated arcs, every set on circles of up to 8 ticks, and some sets of up to 1,000 arcs.
- Examples test that `==` tells apart sets of different circles, and full arcs with different ends.
- Examples test what the tour prints, its shifts that don't end after they start, and that `between` refuses a low limit above the high one.
- Tests check that both programs on this page are the ones in demo/, and that they print what their comments say.

To change the package, start with [AGENTS.md](AGENTS.md).
