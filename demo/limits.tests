const compass = Circle(360)

test "limits that span a lap or more allow every heading" {
  (low, high) = each((-180, 180), (0, 360), (-200, 200), (-180, 179))
  expect between(compass, low, high).size() == 360
  expect between(compass, low, high).clamp(compass.at(10)).tick == 10
}

test "limits of less than a lap allow both ends, and what's between them" {
  expect between(compass, -30, 30).size() == 61
  expect between(compass, -30, 30).clamp(compass.at(90)).tick == 30
  expect between(compass, 0, 358).size() == 359
  expect not between(compass, 0, 358).contains(compass.at(359))
  expect between(compass, 5, 5).size() == 1 and between(compass, 5, 5).contains(compass.at(5))
}
