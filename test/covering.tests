import arcs { Arc, Circle }
import sim
import tasks
import ./helpers { compass, most }

fn covering(period: Int, ticks: [Int]) -> Text {
  arc = Arc.covering(ticks.map(tick => Circle(period).at(tick))) else return "none"
  "{arc}"
}

test covering {
  360, []                => "none"
  360, [42]              => "42 through 42"
  360, [42, 42, 402]     => "42 through 42"
  360, [20, 10, 30]      => "10 through 30"
  360, [5, 350, 10, 355] => "350 through 10"
  1, [0, 0]              => "0 through 0"
  most, [1, -1]          => "9223372036854775806 through 1"

  // Of gaps that are equally wide, it leaves out the one that starts the arc at the lowest tick.
  360, [270, 90]         => "90 through 270"
  360, [240, 0, 120]     => "0 through 240"
  360, [350, 180, 10]    => "180 through 10"
  3, [2, 0, 1]           => "0 through 2"

  // So a tie doesn't turn with the positions. These are 350, 180 and 10, turned by 20.
  360, [10, 200, 30]     => "10 through 200"
}

// Tries every arc, from the smallest up and then from the lowest tick up.
fn covering_by_search(period: Int, ticks: [Int]) -> Text {
  for size in 1..=period {
    for first in 0..period {
      if ticks.all(tick => (tick - first + period) % period < size) {
        return "{first} through {(first + size - 1) % period}"
      }
    }
  }

  panic("the full circle covers everything")
}

test "it agrees with a search for every group on a small circle, in any order and with repeats" {
  period = each(1..=8)
  for group in 1..(1 << period) {
    ticks = List.filled_by(period, tick => tick).filter(tick => (group >> tick) % 2 == 1)
    expected = covering_by_search(period, ticks)
    expect covering(period, ticks) == expected
    expect covering(period, ticks.reversed() + ticks) == expected
  }
}

test "positions of different circles are refused" {
  sim.allow_panics(1)
  expect tasks.isolated(() => Arc.covering([compass.at(1), Circle(24).at(1)])) fails _
}
