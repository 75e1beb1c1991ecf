// Triangles that know their neighbors.
//
// A vertex is an index of `points`. Triangle t has the half-edges 3t, 3t + 1 and 3t + 2, which run
// counterclockwise, so a half-edge has its triangle on its left. An edge is *fixed* if it's part
// of an input segment. Between operations, every other edge is Delaunay: neither of its triangles
// has the other's far corner inside its circumcircle.

part cavity, fixing, pocket

import random
import ./exact { is_in_circle, turn, turn_between }
import ./geometry { Point, squared }

pub data HalfEdge {
  from: Size,
  twin: Size? = none,     // The same edge in the triangle across it, if there is one.
  segment: Size? = none,  // For a fixed edge, a segment along it, which is a side if any is.
}

pub type Triangulation {
  pub readonly points: List<Point>,
  pub readonly edges: List<HalfEdge>,
  outgoing: List<Size>,  // For each vertex, one of the half-edges that leave it.
  divisions: Map<(Size, Size), Size> = Map(),  // Where each piece of a segment was divided.

  // This many of the first vertices are a frame, which holds everything else until it's cut away.
  pub readonly frame_size: Size = 0,
}

pub fn edges_of(triangle: Size) -> [Size; 3] { [3 * triangle, 3 * triangle + 1, 3 * triangle + 2] }

pub fn next(edge: Size) -> Size {
  if edge % 3 == 2 { edge - 2 } else { edge + 1 }
}

pub fn previous(edge: Size) -> Size {
  if edge % 3 == 0 { edge + 2 } else { edge - 1 }
}

// Returns a rectangle of two triangles.
pub fn Triangulation.frame(low: Point, high: Point) -> Triangulation {
  Triangulation {
    points: [low, Point(high.x, low.y), high, Point(low.x, high.y)],
    edges: [
      HalfEdge { from: 0 },
      HalfEdge { from: 1 },
      HalfEdge { from: 2, twin: 3 },
      HalfEdge { from: 0, twin: 2 },
      HalfEdge { from: 2 },
      HalfEdge { from: 3 },
    ],
    outgoing: [0, 1, 2, 5],
    frame_size: 4,
  }
}

// Counts the points that the budget has to cover.
pub fn Triangulation.point_count(self) -> Int { @points.size - @frame_size }

pub fn Triangulation.triangle_count(self) -> Size { @edges.size / 3 }

pub fn Triangulation.from(self, edge: Size) -> Size { @edges[edge].from }

pub fn Triangulation.to(self, edge: Size) -> Size { @from(next(edge)) }

// Returns the corner of the edge's triangle that isn't on the edge.
pub fn Triangulation.apex(self, edge: Size) -> Size { @from(previous(edge)) }

pub fn Triangulation.is_fixed(self, edge: Size) -> Bool { @edges[edge].segment is not none }

pub fn Triangulation.fixed_edges(self) -> List<Size> {
  var fixed = List<Size>()
  for edge in 0..@edges.size {
    if @is_fixed(edge) { fixed.push(edge) }
  }

  fixed
}

// Returns the half-edge, and its twin if it has one.
pub fn Triangulation.halves(self, edge: Size) -> List<Size> {
  if @edges[edge].twin is some(twin) { [edge, twin] } else { [edge] }
}

pub fn Triangulation.ends(self, edge: Size) -> (Point, Point) {
  (@points[@from(edge)], @points[@to(edge)])
}

pub fn Triangulation.corners(self, triangle: Size) -> [Size; 3] {
  [@from(3 * triangle), @from(3 * triangle + 1), @from(3 * triangle + 2)]
}

pub fn Triangulation.corner_points(self, triangle: Size) -> [Point; 3] {
  [a, b, c] = @corners(triangle)
  [@points[a], @points[b], @points[c]]
}

// Returns 1 if the point is on the same side of the edge as its triangle, -1 if it's on the other,
// and 0 if it's in line with the edge.
pub fn Triangulation.side(self, edge: Size, point: Point) -> Int {
  (from, to) = @ends(edge)
  turn(from, to, point)
}

pub fn Triangulation.is_in_circumcircle(self, triangle: Size, point: Point) -> Bool {
  [a, b, c] = @corner_points(triangle)
  is_in_circle(a, b, c, point)
}

// Drops the frame, and keeps only the triangles that are marked, which mustn't touch it. Triangles
// and vertices keep their order, and are numbered from 0 again.
pub fn Triangulation.cut_out(edit self, is_kept: [Bool]) {
  dropped = replace(edit @frame_size, 0)
  @points.remove_range(0, dropped)
  @outgoing.remove_range(0, dropped)
  divisions = replace(edit @divisions, Map())
  @divisions.reserve(divisions.size)
  for (from, to), via in divisions { @divide(from - dropped, to - dropped, via - dropped) }

  all = replace(edit @edges, [])
  var moved_to: List<Size?> = List.filled(all.size, none)
  for edge, half in all {
    if not is_kept[edge / 3] { continue }
    moved_to[edge] = @edges.size
    @edges.push(half)

    // Two twins are linked when the second of them is moved.
    @put(@edges.size - 1, HalfEdge {
      ..half,
      from: half.from - dropped,
      twin: if half.twin is some(twin) { moved_to[twin] } else { none },
    })
  }
}

// Stores a half-edge, and points its twin and its vertex at it.
fn Triangulation.put(edit self, edge: Size, half: HalfEdge) {
  @edges[edge] = half
  @outgoing[half.from] = edge
  if half.twin is some(twin) { @edges[twin].twin = edge }
}
