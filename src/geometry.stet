// Points, and measurements that may be rounded. Decisions that mustn't be are in exact.stet.

pub data Point { x: F64, y: F64 }

pub Point is vector

pub fn Point.new(x: F64, y: F64) -> Point { Point { x, y } }

pub fn Point.distance(self, other: Point) -> F64 { squared(other - self).sqrt() }

pub fn dot(u: Point, v: Point) -> F64 { u.x * v.x + u.y * v.y }

pub fn cross(u: Point, v: Point) -> F64 { u.x * v.y - u.y * v.x }

pub fn squared(u: Point) -> F64 { dot(u, u) }

// Says whether the point is inside the circle that has the segment from a to b as its diameter.
pub fn Point.crowds(self, a: Point, b: Point) -> Bool { dot(a - self, b - self) < 0.0 }

// Says whether the point is between a and b, and within the tolerance of the line through them.
pub fn Point.touches(self, a: Point, b: Point, tolerance: F64) -> Bool {
  @crowds(a, b) and cross(b - a, self - a).abs() <= tolerance * a.distance(b)
}

// Returns the point where the segment from a to b crosses the line through c and d. It's on the
// segment even if they're nearly parallel.
pub fn intersection(a: Point, b: Point, c: Point, d: Point) -> Point {
  (before, after) = (cross(d - c, a - c).abs(), cross(d - c, b - c).abs())
  a + (b - a) * (before / (before + after))
}
