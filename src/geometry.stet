// Points, and measurements that may be rounded. Decisions that mustn't be are in exact.stet.

pub data Point { x: F64, y: F64 }

pub Point is vector

pub fn Point.new(x: F64, y: F64) -> Point { Point { x, y } }

pub fn Point.distance(self, other: Point) -> F64 { squared(other - self).sqrt() }

pub fn dot(u: Point, v: Point) -> F64 { u.x * v.x + u.y * v.y }

pub fn cross(u: Point, v: Point) -> F64 { u.x * v.y - u.y * v.x }

pub fn squared(u: Point) -> F64 { dot(u, u) }

// Says whether the angle at this point between the directions to a and b is over 90 degrees.
pub fn Point.has_obtuse_angle(self, a: Point, b: Point) -> Bool { dot(a - self, b - self) < 0.0 }

// Says whether a point on or near the line through a and b is between them, and isn't either one.
pub fn Point.is_between(self, a: Point, b: Point) -> Bool { @has_obtuse_angle(a, b) }

// Says whether the point is inside the circle that has the segment from a to b as its diameter, by
// however little.
pub fn Point.is_in_diametral_circle(self, a: Point, b: Point) -> Bool { @has_obtuse_angle(a, b) }

// Says whether the point is more than the tolerance inside that circle. One that's only inside by
// rounding doesn't crowd the segment, and in a thin wedge most are.
pub fn Point.crowds(self, a: Point, b: Point, tolerance: F64) -> Bool {
  depth = a.distance(b) / 2.0 - @distance((a + b) / 2)
  depth > tolerance
}

// Says whether the point is between a and b, and within the tolerance of the line through them.
pub fn Point.touches(self, a: Point, b: Point, tolerance: F64) -> Bool {
  @is_between(a, b) and cross(b - a, self - a).abs() <= tolerance * a.distance(b)
}

// Says whether the point is within `reach` of some part of the segment from a to b.
pub fn Point.is_near(self, a: Point, b: Point, reach: F64) -> Bool {
  if dot(self - a, b - a) <= 0.0 { return @distance(a) <= reach }
  if dot(self - b, a - b) <= 0.0 { return @distance(b) <= reach }
  cross(b - a, self - a).abs() <= reach * a.distance(b)
}

// Returns the point where the segment from a to b crosses the line through c and d. It's on the
// segment even if they're nearly parallel.
pub fn intersection(a: Point, b: Point, c: Point, d: Point) -> Point {
  (before, after) = (cross(d - c, a - c).abs(), cross(d - c, b - c).abs())
  a + (b - a) * (before / (before + after))
}

// Returns the sine of the angle at this point between the directions to a and b.
pub fn Point.sine_between(self, a: Point, b: Point) -> F64 {
  cross(b - a, self - a).abs() / (@distance(a) * @distance(b))
}

pub fn centroid(corners: [Point; 3]) -> Point { (corners[0] + corners[1] + corners[2]) / 3 }

// The result isn't finite if the triangle is so flat that its area rounds to zero.
pub fn circumcenter(corners: [Point; 3]) -> Point {
  // A needle's two long sides are nearly the same, so measuring from its tip would lose digits.
  at = shortest_side(corners)
  (u, v) = (corners[(at + 1) % 3] - corners[at], corners[(at + 2) % 3] - corners[at])
  offset = Point(v.y * squared(u) - u.y * squared(v), u.x * squared(v) - v.x * squared(u))
  corners[at] + offset / (2.0 * cross(u, v))
}

// Side i runs from corner i to the next.
pub fn side_lengths(corners: [Point; 3]) -> [F64; 3] {
  [a, b, c] = corners
  [a.distance(b), b.distance(c), c.distance(a)]
}

pub fn shortest_side(corners: [Point; 3]) -> Size {
  [a, b, c] = side_lengths(corners)
  if a <= b and a <= c { 0 } else if b <= c { 1 } else { 2 }
}
