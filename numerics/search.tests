test "a crossing is found exactly, at any magnitude" {
  target = each(1e-300, 1e-9, 0.3, 1.0, 7e250)
  expect crossing(0.0, 1e300, x => x >= target) == target
}

expect crossing(2.0, 2.0, x => x >= 2.0) == 2.0
