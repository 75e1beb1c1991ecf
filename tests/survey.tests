// Finds things in a shape or a mesh by plain searches, with no help from the package.

import trimesh { Domain, Feature, Marker, Mesh, Point, Segment, SegmentId, Side }
import ./margins
import ./measures { angle, circle_center, is_obtuse, length }
import ./signs { are_crossed, orientation }

pub fn segments_of(shape: Domain<Int>) -> List<Segment<Int>> {
  var paths: List<(Feature, List<Side<Int>>)> = [(:outline, shape.outline + [shape.outline[0]])]
  for index, hole in shape.holes { paths.push((:hole(index), hole + [hole[0]])) }
  for index, line in shape.lines {
    paths.push((:line(index), line.points.map(from => Side { from, label: line.label })))
  }

  var segments = List<Segment<Int>>()
  for (feature, path) in paths {
    for index in 0..path.size - 1 {
      Side { from, label } = path[index]
      id = SegmentId { feature, index }
      segments.push(Segment { id, from, to: path[index + 1].from, label })
    }
  }

  segments
}

pub fn largest_coordinate(shape: Domain<Int>) -> F64 {
  var largest = 0.0
  for side in shape.outline {
    largest = max(largest, max(side.from.x.abs(), side.from.y.abs()))
  }

  largest
}

// Looks at every triangle until one holds the place.
pub fn region_at(mesh: Mesh<Int>, place: Point) -> Int? {
  for triangle, region in mesh.triangle_regions {
    [a, b, c] = mesh.corners(triangle)
    if not min(a.x, min(b.x, c.x)) <= place.x <= max(a.x, max(b.x, c.x)) { continue }
    if not min(a.y, min(b.y, c.y)) <= place.y <= max(a.y, max(b.y, c.y)) { continue }
    if [(a, b), (b, c), (c, a)].all(((p, q)) => orientation(p, q, place) >= 0) { return region }
  }

  none
}

pub fn region_size(mesh: Mesh<Int>, markers: [Marker<Int>], triangle: Int) -> F64 {
  markers.get(mesh.triangle_regions[triangle])?.size else F64.infinity()
}

// A free point is on no side or line, and isn't pinned.
pub fn is_free(mesh: Mesh<Int>, point: Int) -> Bool {
  not mesh.chains.any(chain => chain.points.has(point))
}

pub fn free_places(mesh: Mesh<Int>) -> List<Point> {
  List
    .filled_by(mesh.points.size, point => point)
    .filter(point => is_free(mesh, point))
    .map(point => mesh.points[point])
}

pub fn crowded_count(mesh: Mesh<Int>) -> Int {
  facing_labels(mesh).count(([p, q, tip]) => is_obtuse(angle(tip, p, q)))
}

// Returns the ends of each labeled edge with a corner that faces it, once for each such corner.
pub fn facing_labels(mesh: Mesh<Int>) -> List<[Point; 3]> {
  labeled = Set.of(mesh.labeled_edges().map(edge => undirected((edge.from, edge.to))))
  mesh.triangles
    .flat_map(([a, b, c]) => [[a, b, c], [b, c, a], [c, a, b]])
    .filter(([a, b, _]) => labeled.has(undirected((a, b))))
    .map(([a, b, c]) => [mesh.points[a], mesh.points[b], mesh.points[c]])
}

// Says whether the edge from p to q keeps the triangle from getting a point at its circumcenter:
// the center is in the circle that has the edge as its diameter, or the edge cuts the triangle off
// from it.
pub fn is_in_way(p: Point, q: Point, corners: [Point; 3]) -> Bool {
  (center, middle) = (circle_center(corners), (corners[0] + corners[1] + corners[2]) / 3)
  length(center, (p + q) / 2) <= margins.circle_reach * length(p, q)
    or are_crossed(middle, center, p, q)
}

pub fn undirected(edge: (Int, Int)) -> (Int, Int) { (min(edge.0, edge.1), max(edge.0, edge.1)) }
