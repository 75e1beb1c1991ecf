// What a caller asks of a mesh, and how a triangle measures up.

import ./geometry { Point, centroid, shortest_side, side_lengths }

// Without this, rounding could make half of a square miss a limit of 45 degrees.
const slack = 1e-12

// Up to this sine, which is that of 30 degrees, a skinny triangle's circumcenter makes no edge
// shorter than the triangle's own.
const safe_sine = 0.5

pub data Limits {
  min_angle: F64,    // In degrees, from 0 to 60. Above 30, it may take any number of points.
  max_points: Size,  // This includes the input's own points.
}

pub fn Limits.min_sine(self) -> F64 { @min_angle.to_radians().sin() * (1.0 - slack) }

// Says whether a triangle has the minimum angle and the wanted size.
pub fn Limits.are_met_by(self, corners: [Point; 3], size_at: pure fn(Point) -> F64) -> Bool {
  not Quality.measure(corners, size_at).is_poor(@min_sine())
}

pub data Quality {
  sine: F64,     // Of the smallest angle.
  stretch: F64,  // The longest side, as a multiple of the wanted size.
}

// Holds a triangle to the least of the wanted sizes at its corners and its centroid.
pub fn Quality.measure(corners: [Point; 3], size_at: pure fn(Point) -> F64) -> Quality {
  [a, b, c] = corners
  Quality.of(corners, [size_at(a), size_at(b), size_at(c)], size_at(centroid(corners)))
}

// The same, for a caller that already has the sizes.
pub fn Quality.of(corners: [Point; 3], corner_sizes: [F64; 3], centroid_size: F64) -> Quality {
  [a, b, c] = corner_sizes
  size = min(min(a, b), min(c, centroid_size))
  [ab, bc, ca] = side_lengths(corners)
  Quality { sine: smallest_sine(corners), stretch: max(ab, max(bc, ca)) / size }
}

fn smallest_sine(corners: [Point; 3]) -> F64 {
  at = shortest_side(corners)
  corners[(at + 2) % 3].sine_between(corners[at], corners[(at + 1) % 3])
}

pub fn Quality.is_skinny(self, min_sine: F64) -> Bool { @sine < min_sine }

pub fn Quality.is_too_large(self) -> Bool { @stretch > 1.0 + slack }

pub fn Quality.is_poor(self, min_sine: F64) -> Bool { @is_skinny(min_sine) or @is_too_large() }

// Returns the factor by which the triangle misses its limits. Mending the worst first spreads a
// short budget evenly. An angle of over 30 degrees counts for least, as mending those may not end.
pub fn Quality.urgency(self, min_sine: F64) -> F64 {
  if @is_skinny(min_sine) { max(@stretch, min(min_sine, safe_sine) / @sine) } else { @stretch }
}
