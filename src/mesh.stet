// The mesh that a caller gets back.

import ./domain { SegmentId }
import ./geometry { Point }
import ./promises { edges_along }

// The edges that an input segment became. `points` has indexes of the mesh's points, from the
// segment's start to its end, and each is joined to the next by an edge.
pub data Chain<Label: Owned + Copy> { segment: SegmentId, label: Label, points: List<Int> }

pub data Edge<Label: Owned + Copy> { from: Int, to: Int, label: Label }

// The triangles beside a labeled edge, looking along its segment. There's none on a side that's
// outside the shape.
pub data Flanks { left: Int?, right: Int? }

// Triangles that can be reached from each other by crossing only unlabeled edges.
pub data Region<Label: Owned + Copy> { area: F64, material: Label? }

// Why a triangle was left as it is.
pub type Reason =
  // Two segments meet at this point of the mesh, at less than `min_angle`. The triangle has no
  // angle under half of theirs. Segments that go straight on from one another count as one.
  | sharp_corner(Int)
  | point_budget  // The mesh has `max_points` points.
  | precision  // The triangle, or an edge in its way, is too small or flat to divide with floats.

// A triangle that misses one of the limits, or both.
pub data Flaw { triangle: Int, is_skinny: Bool, is_too_large: Bool, reason: Reason }

pub data Mesh<Label: Owned + Copy> {
  points: List<Point>,
  triangles: List<[Int; 3]>,  // Indexes of `points`, counterclockwise.
  chains: List<Chain<Label>>,  // One for each input segment, in the order of `Domain.segments`.
  flaws: List<Flaw>,  // In the order of `triangles`.
  flanks: List<Flanks> = [],  // One for each of `labeled_edges()`, in that order.
  regions: List<Region<Label>> = [],  // The marked ones are first, in their markers' order.
  triangle_regions: List<Int> = [],  // For each triangle, an index of `regions`.
}

pub fn Mesh.corners(self, triangle: Size) -> [Point; 3] {
  claim every i in 0..3 { identical(result[i], @points[@triangles[triangle][i]]) }

  [a, b, c] = @triangles[triangle]
  [@points[a], @points[b], @points[c]]
}

// Returns the material of the marker in the triangle's region, if there is one.
pub fn Mesh.material(self, triangle: Size) -> Label? {
  @regions[@triangle_regions[triangle]].material
}

// Returns every edge of every chain, in its segment's direction. Where segments overlap, an edge is
// listed once for each of them.
pub fn Mesh.labeled_edges(self) -> List<Edge<Label>> {
  claim identical(result, @chains.flat_map(edges_along))

  var edges = List<Edge<Label>>()
  for chain in @chains { chain.add_edges_to(edit edges) }
  edges
}

fn Chain.add_edges_to(self, edit edges: List<Edge<Label>>) {
  claim identical(edges, old edges + edges_along(self))

  for i in 1..@points.size {
    edges.push(Edge { from: @points[i - 1], to: @points[i], label: @label })
  }
}
