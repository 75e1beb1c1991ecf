// The terms in which `generate` states its claims. None of this runs, and it's kept apart from the
// code that it judges, so that one slip can't change both.
//
// The arithmetic here is that of floats. A comparison with a NaN is false, so each term is worded
// to be true only of what's good.

import ./geometry { Point }

spec fn length(a: Point, b: Point) -> F64 {
  (x, y) = (b.x - a.x, b.y - a.y)
  (x * x + y * y).sqrt()
}

// Twice the triangle's area.
spec fn span(a: Point, b: Point, c: Point) -> F64 {
  ((b.x - a.x) * (c.y - a.y) - (b.y - a.y) * (c.x - a.x)).abs()
}

spec fn longest_side(corners: [Point; 3]) -> F64 {
  [a, b, c] = corners
  max(length(a, b), max(length(b, c), length(c, a)))
}

spec fn middle(corners: [Point; 3]) -> Point {
  [a, b, c] = corners
  Point { x: (a.x + b.x + c.x) / 3.0, y: (a.y + b.y + c.y) / 3.0 }
}

// No angle is under `degrees`, to one part in 10^12. Sines will do, since a triangle's smallest
// angle also has its smallest sine.
pub spec fn has_angle(corners: [Point; 3], degrees: F64) -> Bool {
  opaque
  [a, b, c] = corners
  sine = degrees.to_radians().sin() * (1.0 - 1e-12)
  span(a, b, c) / (length(a, b) * length(c, a)) >= sine
    and span(b, c, a) / (length(b, c) * length(a, b)) >= sine
    and span(c, a, b) / (length(c, a) * length(b, c)) >= sine
}

// No side is longer than the size that's wanted at a corner or the centroid, to one part in 10^12.
pub spec fn has_size(corners: [Point; 3], size_at: pure fn(Point) -> F64) -> Bool {
  opaque
  [a, b, c] = corners
  needed = longest_side(corners) / (1.0 + 1e-12)
  size_at(a) >= needed
    and size_at(b) >= needed
    and size_at(c) >= needed
    and size_at(middle(corners)) >= needed
}
