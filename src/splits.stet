// Chooses where to split a fixed edge, so that refinement doesn't run away at a sharp corner.
//
// In a thin wedge, each midpoint on one side crowds the other, without end. So both are split at
// the same distances from the tip (Ruppert's concentric shells), and blame.stet excuses the skinny
// triangles between them. A wedge's sides are whole runs, so this holds however they're divided.

import ./geometry { Point, cross, dot }
import ./runs { Runs }
import ./triangulation { Triangulation, next, previous }

pub fn split_point(mesh: Triangulation, runs: Runs, edge: Size) -> Point {
  if mirrored_apex(mesh, runs, edge) is some(point) { return point }
  for half in mesh.halves(edge) {
    if mirrored_layer(mesh, runs, half) is some(point) { return point }
  }

  (from, to) = mesh.ends(edge)
  match (runs.is_added(mesh.from(edge)), runs.is_added(mesh.to(edge))) {
    (false, true) => shell_point(from, to)
    (true, false) => shell_point(to, from)
    else => (from + to) / 2
  }
}

// If the edge is crowded from across a wedge, returns its point that's as far from the tip as the
// crowding vertex is. Halving would only line the two sides up once the edges were as short as
// the gap between them, which takes a million points for an angle of a millionth of a radian.
fn mirrored_apex(mesh: Triangulation, runs: Runs, edge: Size) -> Point? {
  apex = mesh.points[mesh.apex(edge)]
  (from, to) = mesh.ends(edge)
  if not apex.is_in_diametral_circle(from, to) { return none }

  tip = mesh.points[try runs.wedge_tip(mesh.points, runs.of_edge(mesh, edge), mesh.apex(edge))]
  point = mirrored(apex, tip, (from, to))

  // An edge much shorter than the gap would need smaller triangles than anything else here does.
  if min(point.distance(from), point.distance(to)) < point.distance(apex) / 2.0 {
    none
  } else {
    point
  }
}

// Looks straight out from the middle of an edge, through any thin wedges that are stacked on it,
// for a vertex to mirror. Where a line crosses them at a slant, sides that were split one by one
// would just miss each other, and each miss would take small triangles and lead to more.
fn mirrored_layer(mesh: Triangulation, runs: Runs, edge: Size) -> Point? {
  (from, to) = mesh.ends(edge)
  length = from.distance(to)
  sight = Sight { middle: (from + to) / 2, way: (to - from) / length, reach: length / 4.0 }
  var wedges = List<Wedge>(), floor = edge
  loop {
    roof = try sight.roof_over(mesh, floor)
    run = runs.of_edge(mesh, roof)
    tip = try runs.meeting(mesh.points, runs.of_edge(mesh, floor), run)
    wedges.push(Wedge { tip: mesh.points[tip], floor: mesh.ends(floor) })
    for end in [mesh.from(roof), mesh.to(roof)] {
      var point = mesh.points[end]
      if not (sight.is_near(point) and runs.through(end).has(run)) { continue }
      for _, wedge in reverse wedges { point = mirrored(point, wedge.tip, wedge.floor) }
      return if sight.is_near(point) { point } else { none }
    }

    floor = try mesh.edges[roof].twin
  }
}

type Wedge { tip: Point, floor: (Point, Point) }

// The line that goes square to the left from the middle of an edge, whose direction is `way`.
type Sight { middle: Point, way: Point, reach: F64 }

fn Sight.offset(self, point: Point) -> F64 { dot(point - @middle, @way) }

fn Sight.is_near(self, point: Point) -> Bool { @offset(point).abs() <= @reach }

// Follows the line from one fixed edge to the next, unless the gap is wider than its reach.
fn Sight.roof_over(self, mesh: Triangulation, floor: Size) -> Size? {
  var entry = floor
  loop {
    apex = mesh.points[mesh.apex(entry)]
    if cross(@way, apex - mesh.ends(floor).0) > @reach { return none }
    exit = if @offset(apex) > 0.0 { previous(entry) } else { next(entry) }
    if mesh.is_fixed(exit) { return exit }
    entry = mesh.twin(exit)
  }
}

// Returns the point in line with an edge that's as far from the tip as another point is.
fn mirrored(point: Point, tip: Point, edge: (Point, Point)) -> Point {
  (from, to) = edge
  (start, end) = (tip.distance(from), tip.distance(to))
  from + (to - from) * ((tip.distance(point) - start) / (end - start))
}

// Returns the point in the middle third of an edge whose distance from the tip is a power of two.
fn shell_point(tip: Point, end: Point) -> Point {
  length = tip.distance(end)
  (_, exponent) = (length / 3.0).frexp()
  tip + (end - tip) * (F64(1).ldexp(exponent) / length)
}
