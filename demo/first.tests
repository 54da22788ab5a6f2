import system { FakeStdout }

test "the program prints what its comments say" {
  var stdout = FakeStdout.new()
  with Console = edit stdout { main() }

  expect stdout.out.utf8_lossy().lines() == ["30", "true", "21 through 45, 315 through 9"]
}
