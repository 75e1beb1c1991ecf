// What a caller asks of a mesh, and how a triangle measures up.

import ./geometry { Point, centroid, cross, side_lengths }
import ./promises { has_angle, has_size, is_within }

// Without this, rounding could make half of a square miss a limit of 45 degrees.
const slack = 1e-12

// Up to this sine, which is that of 30 degrees, a skinny triangle's circumcenter makes no edge
// shorter than the triangle's own.
const safe_sine = 0.5

// Keeps the longest side over the smallest size from overflowing. A power of two rounds nothing.
const urgency_unit = F64(1).ldexp(-300)

pub data Limits {
  min_angle: F64,    // In degrees, from 0 to 60. Above 30, it may take any number of points.
  max_points: Size,  // This includes the input's own points.

  // How many times each free point is moved to the middle of its neighbors. Over 100 count as 100.
  smoothing_passes: Int = 0,
}

pub fn is_valid_angle(degrees: F64) -> Bool { 0.0 <= degrees <= 60.0 }

pub fn Limits.min_sine(self) -> F64 { @min_angle.to_radians().sin() * (1.0 - slack) }

// Says whether a triangle has the minimum angle and the wanted size. None has an angle that
// `generate` would refuse.
pub fn Limits.are_met_by(self, corners: [Point; 3], size_at: pure fn(Point) -> F64) -> Bool {
  claim result
    == (0.0 <= @min_angle <= 60.0 and has_angle(corners, @min_angle) and has_size(corners, size_at))

  is_valid_angle(@min_angle) and not Quality.measure(corners, size_at).is_poor(@min_sine())
}

pub data Quality {
  sine: F64,  // Of the smallest angle.
  longest_side: F64,
  wanted_size: F64,
}

// Holds a triangle to the least of the wanted sizes at its corners and its centroid.
pub fn Quality.measure(corners: [Point; 3], size_at: pure fn(Point) -> F64) -> Quality {
  claim result.is_too_large() != has_size(corners, size_at)
  claim every size: F64 {
    result.held_to(size).is_too_large() != (has_size(corners, size_at) and is_within(corners, size))
  }

  claim every limits: Limits {
    result.is_skinny(limits.min_sine()) != has_angle(corners, limits.min_angle)
  }

  [a, b, c] = corners
  Quality.of(corners, [size_at(a), size_at(b), size_at(c)], size_at(centroid(corners)))
}

// The same, for a caller that already has the sizes.
pub fn Quality.of(corners: [Point; 3], corner_sizes: [F64; 3], centroid_size: F64) -> Quality {
  [a, b, c] = corners
  [ab, bc, ca] = side_lengths(corners)
  at_a = cross(b - a, c - a).abs() / (ab * ca)
  at_b = cross(c - b, a - b).abs() / (bc * ab)
  at_c = cross(a - c, b - c).abs() / (ca * bc)
  Quality {
    sine: min(at_a, min(at_b, at_c)),
    longest_side: max(ab, max(bc, ca)),
    wanted_size: min(min(corner_sizes[0], corner_sizes[1]), min(corner_sizes[2], centroid_size)),
  }
}

// Holds the triangle to its region's size as well.
pub fn Quality.held_to(self, size: F64) -> Quality {
  Quality { ..self, wanted_size: min(@wanted_size, size) }
}

// These two are worded so that a NaN misses the limit.
pub fn Quality.is_skinny(self, min_sine: F64) -> Bool { not @sine >= min_sine }

pub fn Quality.is_too_large(self) -> Bool { not @wanted_size >= @longest_side / (1.0 + slack) }

pub fn Quality.is_poor(self, min_sine: F64) -> Bool { @is_skinny(min_sine) or @is_too_large() }

// Returns the limit, or the triangle's own sine, less rounding, if it misses that.
pub fn Quality.sine_to_keep(self, min_sine: F64) -> F64 {
  if @is_skinny(min_sine) { @sine * (1.0 - slack) } else { min_sine }
}

// Grows with the factor by which the triangle misses its limits. Mending the worst first spreads a
// short budget evenly. An angle of over 30 degrees counts for least, as mending those may not end.
pub fn Quality.urgency(self, min_sine: F64) -> F64 {
  stretch = urgency_unit * @longest_side / @wanted_size
  if not @is_skinny(min_sine) { return stretch }
  max(stretch, urgency_unit * min(min_sine, safe_sine) / @sine)
}
