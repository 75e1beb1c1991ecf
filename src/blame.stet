// Decides whether a sharp corner of the input is to blame for a skinny triangle.
//
// splits.stet divides both sides of a wedge at the same distances from its tip. A triangle whose
// shortest side joins two such points is left alone (Miller, Pav and Walkington).
//
// That's unless its angle is under half of the wedge's. Its circumradius is then more than the
// shell's radius, so mending it doesn't lead to ever smaller triangles.

import ./geometry { Point, shortest_side }
import ./runs { Runs }
import ./triangulation { Triangulation, next, previous }

// Two points are on one shell if their distances from the tip differ by less than this part of the
// gap between them.
const shell_width = 0.1

// Returns the tip of the wedge that a skinny triangle owes its shape to, if there is one. `corners`
// are the triangle's own, but for any that smoothing has moved, which are on no segment.
pub fn tip_to_blame(
  mesh: Triangulation,
  runs: Runs,
  triangle: Size,
  corners: [Point; 3],
  min_sine: F64,
) -> Size? {
  base = 3 * triangle + shortest_side(corners)
  if mesh.is_fixed(next(base)) and mesh.is_fixed(previous(base)) { return mesh.apex(base) }

  for run in runs.through(mesh.from(base)) {
    tip = runs.wedge_tip(mesh.points, run, mesh.to(base)) else continue
    (from, to) = mesh.ends(base)
    if is_to_blame(mesh.points[tip], from, to, corners[previous(base) % 3], min_sine) { return tip }
  }

  none
}

// The triangle's shortest side is between `from` and `to`, which are on runs that meet at the tip.
fn is_to_blame(tip: Point, from: Point, to: Point, apex: Point, min_sine: F64) -> Bool {
  is_on_one_shell = (tip.distance(from) - tip.distance(to)).abs() < shell_width * from.distance(to)
  wedge_sine = tip.sine_between(from, to)
  is_sharp = not tip.has_obtuse_angle(from, to) and wedge_sine < min_sine
  is_on_one_shell and is_sharp and apex.sine_between(from, to).asin() >= wedge_sine.asin() / 2.0
}
