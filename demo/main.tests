import sim
import system { FakeLog, FakeStdout }
import tasks

test "the tour gets across zero each time" {
  var stdout = FakeStdout.new()
  with Console = edit stdout, Log = FakeLog.new() { main() }

  expect stdout.out.utf8_lossy().lines() == [
    "From 350 to 20, turn by 30 degrees.",
    "The nearest heading to 20 in 340 through 15 is 15.",
    "The nearest heading to 60 in 90 through 120, 340 through 15 is 90.",
    "The wind stayed within 340 through 10.",
    "Magenta fades to yellow by [300, 330, 0, 30, 60], or by [300, 240, 180, 120, 60].",
    "Sydney and Seattle are both at work from 22:00 until 01:00 UTC.",
    "Maintenance can run from 08:30 until 16:30 UTC.",
    "The office is open from 09:00 until 17:00, and it's 16:30.",
    "  It closes at 17:00.",
    "  The next whole hour is from 09:00 until 10:00.",
    "  Eight working hours are up in 1440 minutes, at 16:30.",
    "The help desk is open all day, and it's 16:30.",
    "  It never closes.",
    "  The next whole hour is from 16:30 until 17:30.",
    "  Eight working hours are up in 480 minutes, at 00:30.",
  ]
}

test "working hours can be a whole day, or end at midnight, or cross it" {
  expect hours(0, 24) == ArcSet.full(day) and describe(hours(0, 24)) == "all day"
  expect describe(hours(1, 24)) == "from 01:00 until 00:00"
  expect describe(hours(22, 6)) == "from 22:00 until 06:00"
}

test "several arcs are described one after the other, and none as never" {
  expect ArcSet.of_pairs(day, [(540, 720), (780, 1020)]).map(times => describe(times))
    == "from 09:00 until 12:00 and from 13:00 until 17:00"
  expect describe(hours(9, 17).intersection(hours(22, 6))) == "never"
}

fn shift(start: Int, end: Int) -> (Int, Text) {
  (hours(start, end).size(), describe(hours(start, end)))
}

test shift {
  9, 34  => (1440, "all day")
  0, 25  => (1440, "all day")
  22, 54 => (1440, "all day")
  0, 48  => (1440, "all day")
  0, 24  => (1440, "all day")
  9, 33  => (1440, "all day")
  9, 32  => (1380, "from 09:00 until 08:00")
  22, 30 => (480, "from 22:00 until 06:00")
  22, 6  => (480, "from 22:00 until 06:00")
  -2, 6  => (480, "from 22:00 until 06:00")
  34, 9  => (1380, "from 10:00 until 09:00")
}

test "a shift's hours may be at the edges of an Int" {
  expect shift(Int.min_value(), Int.max_value()) == (1440, "all day")
  expect shift(Int.max_value() - 1, Int.max_value()) == (60, "from 06:00 until 07:00")
}

test "a shift that doesn't end after it starts needs two different times of day" {
  sim.allow_panics(3)
  expect tasks.isolated(() => hours(9, 9)) fails _
  expect tasks.isolated(() => hours(24, 0)) fails _
  expect tasks.isolated(() => hours(57, 9)) fails _
}

test "a shift holds as many minutes as it lasts, up to the whole day" (a: Int, b: Int) {
  if a == b { return }
  (start, end) = (min(a, b), max(a, b))
  expect hours(start, end).size() == min(i128(end) - start, 24) * 60
}
