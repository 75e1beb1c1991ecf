// Keeps refinement from running away at a sharp corner of the input.
//
// Where two segments meet at a small angle, each midpoint on one crowds the other, without end. So
// both are split at the same distances from the corner (Ruppert's concentric shells), and a skinny
// triangle whose shortest side joins two such points is left alone (Miller, Pav and Walkington).
//
// That's unless its angle is under half of the corner's. Its circumradius is then more than the
// shell's radius, so mending it doesn't lead to ever smaller triangles.

import ./geometry { Point, shortest_side }
import ./triangulation { Triangulation, next, previous }

// Two points are on one shell if their distances from the corner differ by less than this part of
// the gap between them.
const shell_width = 0.1

// A *corner* is a vertex that was there before refinement, and a span is a fixed edge of that time.
type Span = [Size; 2]

// The span of each vertex that refinement has put on a segment.
pub type Spans { of_vertex: Map<Size, Span> }

pub fn Spans.new() -> Spans { Spans { of_vertex: Map() } }

// Call this just before the edge is split.
pub fn Spans.record_split(edit self, mesh: Triangulation, edge: Size) {
  @of_vertex[mesh.points.size] = @of_edge(mesh, edge)
}

fn Spans.of_edge(self, mesh: Triangulation, edge: Size) -> Span {
  (from, to) = (mesh.from(edge), mesh.to(edge))
  @of_vertex.get(from) else @of_vertex.get(to) else [from, to]
}

// Returns the corner where a span meets the one that the vertex is on.
fn Spans.shared_corner(self, span: Span, vertex: Size) -> Size? {
  other = try @of_vertex.get(vertex)
  if span == other { none } else { span.first_where(corner => other.has(corner)) }
}

// Chooses where to split a fixed edge.
pub fn Spans.split_point(self, mesh: Triangulation, edge: Size) -> Point {
  if @mirrored_apex(mesh, edge) is some(point) { return point }
  (from, to) = mesh.ends(edge)
  match (@of_vertex.has(mesh.from(edge)), @of_vertex.has(mesh.to(edge))) {
    (false, true) => shell_point(from, to)
    (true, false) => shell_point(to, from)
    else => (from + to) / 2
  }
}

// If the edge is crowded from across a corner, returns its point that's as far from the corner as
// the crowding vertex is. Halving would only line the two sides up once the edges were as short as
// the gap between them, which takes a million points for an angle of a millionth of a radian.
fn Spans.mirrored_apex(self, mesh: Triangulation, edge: Size) -> Point? {
  corner = mesh.points[try @shared_corner(@of_edge(mesh, edge), mesh.apex(edge))]
  apex = mesh.points[mesh.apex(edge)]
  (from, to) = mesh.ends(edge)
  if not apex.crowds(from, to) { return none }

  (start, end) = (corner.distance(from), corner.distance(to))
  point = from + (to - from) * ((corner.distance(apex) - start) / (end - start))

  // An edge much shorter than the gap would need smaller triangles than anything else here does.
  if min(point.distance(from), point.distance(to)) < point.distance(apex) / 2.0 {
    none
  } else {
    point
  }
}

// Returns the point in the middle third of an edge whose distance from the corner is a power of
// two.
fn shell_point(corner: Point, end: Point) -> Point {
  length = corner.distance(end)
  (_, exponent) = (length / 3.0).frexp()
  corner + (end - corner) * (F64(1).ldexp(exponent) / length)
}

// Returns the corner that a skinny triangle owes its shape to, if there is one. `corners` are the
// triangle's own, but for any that smoothing has moved, which are on no segment.
pub fn Spans.sharp_corner(
  self,
  mesh: Triangulation,
  triangle: Size,
  corners: [Point; 3],
  min_sine: F64,
) -> Size? {
  base = 3 * triangle + shortest_side(corners)
  if mesh.is_fixed(next(base)) and mesh.is_fixed(previous(base)) { return mesh.apex(base) }

  corner = try @shared_corner(try @of_vertex.get(mesh.from(base)), mesh.to(base))
  (from, to) = mesh.ends(base)
  tip = mesh.points[corner]
  is_on_one_shell = (tip.distance(from) - tip.distance(to)).abs() < shell_width * from.distance(to)
  corner_sine = tip.sine_between(from, to)
  own_sine = corners[previous(base) % 3].sine_between(from, to)
  is_sharp = not tip.crowds(from, to) and corner_sine < min_sine
  if is_on_one_shell and is_sharp and own_sine.asin() >= corner_sine.asin() / 2.0 {
    corner
  } else {
    none
  }
}
