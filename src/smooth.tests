test "a triangle that's flat but for rounding isn't upright" {
  (height, is_thick) = each((1e-13, true), (1e-16, false), (0.0, false), (-1.0, false))
  expect is_upright([Point(0, 0), Point(1, 0), Point(0.5, height)], 1e-14) == is_thick
}
