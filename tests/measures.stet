// The tests' own lengths, angles and areas. This shares no geometry with the package, so that one
// slip can't fool both. It isn't a .tests file, so that the scripts in test/ can import it too.

import trimesh { Mesh, Point }

pub fn smallest_angle(corners: [Point; 3]) -> F64 {
  [a, b, c] = corners
  least([angle(a, b, c), angle(b, c, a), angle(c, a, b)])
}

pub fn smallest_in(mesh: Mesh<Int>) -> F64 {
  least(List.filled_by(mesh.triangles.size, triangle => smallest_angle(mesh.corners(triangle))))
}

pub fn largest_angles(mesh: Mesh<Int>) -> List<F64> {
  List.filled_by(mesh.triangles.size, triangle => {
    [a, b, c] = mesh.corners(triangle)
    max(angle(a, b, c), max(angle(b, c, a), angle(c, a, b)))
  })
}

pub fn obtuse_count(mesh: Mesh<Int>) -> Int { largest_angles(mesh).count(is_obtuse) }

pub fn longest_side(corners: [Point; 3]) -> F64 {
  [a, b, c] = corners
  max(length(a, b), max(length(b, c), length(c, a)))
}

// Returns the angle at the tip, in degrees.
pub fn angle(tip: Point, a: Point, b: Point) -> F64 {
  (u, v) = (a - tip, b - tip)
  (u.x * v.y - u.y * v.x).abs().atan2(u.x * v.x + u.y * v.y).to_degrees()
}

// Refinement makes many right angles, and rounding leaves them well within a millionth of a degree.
pub fn is_obtuse(degrees: F64) -> Bool { degrees > 90.000_001 }

pub fn least(values: [F64]) -> F64 { values.min_by(value => value) else panic("there are values") }

pub fn length(a: Point, b: Point) -> F64 { (a.x - b.x).hypot(a.y - b.y) }

pub fn area(corners: [Point]) -> F64 {
  var twice = 0.0
  for i in 2..corners.size {
    (u, v) = (corners[i - 1] - corners[0], corners[i] - corners[0])
    twice += u.x * v.y - u.y * v.x
  }

  twice.abs() / 2.0
}

// Steps from the middle of the longest side along its perpendicular.
pub fn circle_center(corners: [Point; 3]) -> Point {
  [a, b, c] = corners

  // allow(may-not-terminate): one of the three sides is the longest.
  if length(a, b) < longest_side(corners) { return circle_center([b, c, a]) }
  (u, v, side) = (a - c, b - c, b - a)
  cotangent = (u.x * v.x + u.y * v.y) / (2.0 * area(corners))
  (a + b + Point(-side.y, side.x) * cotangent) / 2
}
