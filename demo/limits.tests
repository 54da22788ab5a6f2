import sim
import system { FakeStdout }
import tasks
import /test/helpers { compass }

test "limits that span a lap or more allow every heading" {
  (low, high) = each((-180, 180), (0, 360), (-200, 200), (-180, 179))
  expect between(compass, low, high).size() == 360
  expect between(compass, low, high).clamp(compass.at(10)).tick == 10
}

test "limits of less than a lap allow both ends, and what's between them" {
  expect between(compass, -30, 30).size() == 61
  expect between(compass, -30, 30).clamp(compass.at(90)).tick == 30
  expect between(compass, 0, 358).size() == 359
  expect not between(compass, 0, 358).contains(compass.at(359))
  expect between(compass, 5, 5).size() == 1 and between(compass, 5, 5).contains(compass.at(5))
}

test "the arc starts at the low limit, whichever lap that's in" {
  expect "{between(compass, 710, 730)}" == "350 through 10"
  expect between(compass, 710, 730).size() == 21
  expect "{between(compass, -200, 200)}" == "160 through 159"
}

test "a low limit that's above the high one is refused" {
  sim.allow_panics(1)
  expect tasks.isolated(() => between(compass, 350, 10)) fails _
}

test "limits may be at the edges of an Int" {
  largest = Circle(Int.max_value())
  expect between(compass, Int.min_value(), Int.max_value()).size() == 360
  expect between(largest, Int.min_value(), Int.max_value()).size() == Int.max_value()
  expect between(largest, 2, Int.max_value()).size() == Int.max_value() - 1
}

test "the program prints what its comments say" {
  var stdout = FakeStdout.new()
  with Console = edit stdout { main() }

  expect stdout.out.utf8_lossy().lines() == ["10", "30"]
}
