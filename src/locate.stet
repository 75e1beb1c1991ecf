// Finds places in a triangulation that still fills its frame.

import ./delaunay { hilbert_position }
import ./geometry { Point }
import ./triangulation { Triangulation, edges_of }

// Returns a triangle that holds each place, or none for one that isn't in the frame. The places are
// visited along a Hilbert curve, which keeps the walks short.
pub fn locate(mesh: Triangulation, places: [Point]) -> List<Size?> {
  (low, high) = (mesh.points[0], mesh.points[2])
  var order = List.filled_by(places.size, index => Size(index))
  order.retain(index => low.x <= places[index].x <= high.x and low.y <= places[index].y <= high.y)
  positions = places.map(place => hilbert_position((place - low) / (high.x - low.x)))
  order.sort_by_int(index => positions[index])

  var homes: List<Size?> = List.filled(places.size, none), nearby: Size = 0
  var last_visitor = List.filled(mesh.triangle_count(), -1)
  for index in order {
    nearby = walk_through(mesh, nearby, places[index], index, edit last_visitor)
    homes[index] = nearby
  }

  homes
}

// Crosses any edge that the place is beyond. Among fixed edges that could lead in a circle, so this
// marks the triangles that it has been in, and goes back to another way out when it meets one.
fn walk_through(
  mesh: Triangulation,
  start: Size,
  place: Point,
  visitor: Int,
  edit last_visitor: [Int],
) -> Size {
  var pending: List<Size> = [start]
  while pending.pop() is some(triangle) {
    if replace(edit last_visitor[triangle], visitor) == visitor { continue }
    waiting = pending.size
    for edge in edges_of(triangle) {
      if mesh.side(edge, place) < 0 { pending.push(mesh.twin(edge) / 3) }
    }

    if pending.size == waiting { return triangle }
  }

  panic("the straight way to the place is among those that are tried")
}

// Returns a segment that has a fixed edge within `reach` of a place. `home` holds the place.
pub fn segment_near(mesh: Triangulation, home: Size, place: Point, reach: F64) -> Size? {
  var pending: List<Size> = [home], reached = Set<Size>()
  while pending.pop() is some(triangle) {
    if reached.has(triangle) { continue }
    reached.add(triangle)
    for edge in edges_of(triangle) {
      (from, to) = mesh.ends(edge)
      if not place.is_near(from, to, reach) { continue }
      if mesh.is_fixed(edge) { return mesh.edges[edge].segment }
      if mesh.edges[edge].twin is some(twin) { pending.push(twin / 3) }
    }
  }

  none
}
