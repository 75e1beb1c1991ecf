// On so small a grid, many points share a line or a circle.
type Coordinate = Int where 0 <= it <= 6

test "every point is a vertex, and none is in a circumcircle" (drawn: [(Coordinate, Coordinate)]) {
  var cells = Set.of(drawn)
  cells.extend([(1, 1), (3, 1)])
  points = cells.map(((x, y)) => Point(0.1 * F64(x), 0.1 * F64(y)))
  (mesh, vertices) = triangulate(points)

  expect vertices.map(vertex => mesh.points[vertex]) == points
  expect mesh.triangle_count() == 2 * points.size + 2
  expect mesh.edges.count(half => half.twin is none) == mesh.frame_size
  for edge, half in mesh.edges {
    expect mesh.side(edge, mesh.points[mesh.apex(edge)]) == 1
    expect not mesh.points.any(point => mesh.is_in_circumcircle(edge / 3, point))
    if half.twin is some(twin) {
      expect mesh.edges[twin].twin == edge and mesh.to(twin) == half.from
    }
  }
}

test "the Hilbert curve goes from each cell to one beside it" {
  cells = List.filled_by(64, i => Point(F64(i % 8) + 0.5, F64(i / 8) + 0.5) / 8)
  path = cells.sorted_by(hilbert_position)
  for i in 1..path.size { expect path[i - 1].distance(path[i]) == 0.125 }
}
