// Keeps refinement from running away at a sharp corner of the input.
//
// Where two segments meet at a small angle, each midpoint on one crowds the other, without end. So
// both are split at the same distances from the corner (Ruppert's concentric shells), and a skinny
// triangle whose shortest side joins two such points is left alone (Miller, Pav and Walkington).
//
// That's unless its angle is under half of the corner's. Its circumradius is then more than the
// shell's radius, so mending it doesn't lead to ever smaller triangles.
//
// A corner's sides are whole runs, so all of this holds however they're divided.

import ./geometry { Point, cross, dot, shortest_side }
import ./runs { Runs }
import ./triangulation { Triangulation, next, previous }

// Two points are on one shell if their distances from the corner differ by less than this part of
// the gap between them.
const shell_width = 0.1

// Chooses where to split a fixed edge.
pub fn split_point(mesh: Triangulation, runs: Runs, edge: Size) -> Point {
  if mirrored_apex(mesh, runs, edge) is some(point) { return point }
  for half in mesh.halves(edge) {
    if mirrored_layer(mesh, runs, half) is some(point) { return point }
  }

  (from, to) = mesh.ends(edge)
  match (runs.is_added(mesh.from(edge)), runs.is_added(mesh.to(edge))) {
    (false, true) => shell_point(from, to)
    (true, false) => shell_point(to, from)
    else => (from + to) / 2
  }
}

// If the edge is crowded from across a corner, returns its point that's as far from the corner as
// the crowding vertex is. Halving would only line the two sides up once the edges were as short as
// the gap between them, which takes a million points for an angle of a millionth of a radian.
fn mirrored_apex(mesh: Triangulation, runs: Runs, edge: Size) -> Point? {
  apex = mesh.points[mesh.apex(edge)]
  (from, to) = mesh.ends(edge)
  if not apex.is_in_diametral_circle(from, to) { return none }

  corner = mesh.points[try runs.wedge_tip(mesh.points, runs.of_edge(mesh, edge), mesh.apex(edge))]
  point = mirrored(apex, corner, (from, to))

  // An edge much shorter than the gap would need smaller triangles than anything else here does.
  if min(point.distance(from), point.distance(to)) < point.distance(apex) / 2.0 {
    none
  } else {
    point
  }
}

// Looks straight out from the middle of an edge, through any thin wedges that are stacked on it,
// for a vertex to mirror. Where a line crosses them at a slant, sides that were split one by one
// would just miss each other, and each miss would take small triangles and lead to more.
fn mirrored_layer(mesh: Triangulation, runs: Runs, edge: Size) -> Point? {
  (from, to) = mesh.ends(edge)
  length = from.distance(to)
  sight = Sight { middle: (from + to) / 2, way: (to - from) / length, reach: length / 4.0 }
  var wedges = List<Wedge>(), floor = edge
  loop {
    roof = try sight.roof_over(mesh, floor)
    run = runs.of_edge(mesh, roof)
    tip = try runs.meeting(mesh.points, runs.of_edge(mesh, floor), run)
    wedges.push(Wedge { tip: mesh.points[tip], floor: mesh.ends(floor) })
    for end in [mesh.from(roof), mesh.to(roof)] {
      var point = mesh.points[end]
      if not (sight.is_near(point) and runs.through(end).has(run)) { continue }
      for _, wedge in reverse wedges { point = mirrored(point, wedge.tip, wedge.floor) }
      return if sight.is_near(point) { point } else { none }
    }

    floor = try mesh.edges[roof].twin
  }
}

type Wedge { tip: Point, floor: (Point, Point) }

// The line that goes square to the left from the middle of an edge, whose direction is `way`.
type Sight { middle: Point, way: Point, reach: F64 }

fn Sight.offset(self, point: Point) -> F64 { dot(point - @middle, @way) }

fn Sight.is_near(self, point: Point) -> Bool { @offset(point).abs() <= @reach }

// Follows the line from one fixed edge to the next, unless the gap is wider than its reach.
fn Sight.roof_over(self, mesh: Triangulation, floor: Size) -> Size? {
  var entry = floor
  loop {
    apex = mesh.points[mesh.apex(entry)]
    if cross(@way, apex - mesh.ends(floor).0) > @reach { return none }
    exit = if @offset(apex) > 0.0 { previous(entry) } else { next(entry) }
    if mesh.is_fixed(exit) { return exit }
    entry = mesh.twin(exit)
  }
}

// Returns the point in line with an edge that's as far from the corner as another point is.
fn mirrored(point: Point, corner: Point, edge: (Point, Point)) -> Point {
  (from, to) = edge
  (start, end) = (corner.distance(from), corner.distance(to))
  from + (to - from) * ((corner.distance(point) - start) / (end - start))
}

// Returns the point in the middle third of an edge whose distance from the corner is a power of
// two.
fn shell_point(corner: Point, end: Point) -> Point {
  length = corner.distance(end)
  (_, exponent) = (length / 3.0).frexp()
  corner + (end - corner) * (F64(1).ldexp(exponent) / length)
}

// Returns the corner that a skinny triangle owes its shape to, if there is one. `corners` are the
// triangle's own, but for any that smoothing has moved, which are on no segment.
pub fn sharp_corner(
  mesh: Triangulation,
  runs: Runs,
  triangle: Size,
  corners: [Point; 3],
  min_sine: F64,
) -> Size? {
  base = 3 * triangle + shortest_side(corners)
  if mesh.is_fixed(next(base)) and mesh.is_fixed(previous(base)) { return mesh.apex(base) }

  for run in runs.through(mesh.from(base)) {
    corner = runs.wedge_tip(mesh.points, run, mesh.to(base)) else continue
    (from, to) = mesh.ends(base)
    if is_to_blame(mesh.points[corner], from, to, corners[previous(base) % 3], min_sine) {
      return corner
    }
  }

  none
}

// The triangle's shortest side is between `from` and `to`, which are on runs that meet at the tip.
fn is_to_blame(tip: Point, from: Point, to: Point, apex: Point, min_sine: F64) -> Bool {
  is_on_one_shell = (tip.distance(from) - tip.distance(to)).abs() < shell_width * from.distance(to)
  corner_sine = tip.sine_between(from, to)
  is_sharp = not tip.has_obtuse_angle(from, to) and corner_sine < min_sine
  is_on_one_shell and is_sharp and apex.sine_between(from, to).asin() >= corner_sine.asin() / 2.0
}
