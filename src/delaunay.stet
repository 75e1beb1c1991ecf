// Triangulates the input's points, before any segment is considered.

import random
import ./geometry { Point }
import ./triangulation { Triangulation }

const grid_bits = 30

// Returns the Delaunay triangulation of the points and a frame around them, and the vertex that
// each point became. There have to be at least two points, and they all have to differ.
pub fn triangulate(points: [Point]) -> (Triangulation, List<Size>) {
  claim result.0.point_count() == points.size

  (low, width) = bounding_square(points)
  diagonal = Point(width, width)
  var mesh = Triangulation.frame(low - diagonal, low + diagonal * 2)
  var vertices = List.filled(points.size, Size(0)), nearby: Size = 0
  for index in insertion_order(points, low, width) {
    vertices[index] = mesh.points.size
    :arrived(triangle) = mesh.walk(nearby, points[index]) else panic("no edge is fixed yet")
    nearby = mesh.fill(mesh.cavity(triangle, points[index]))[0]
  }

  (mesh, vertices)
}

// Returns the lower left corner and the width of a square that holds the points.
fn bounding_square(points: [Point]) -> (Point, F64) {
  var low = points[0], high = points[0]
  for point in points {
    low = Point(min(low.x, point.x), min(low.y, point.y))
    high = Point(max(high.x, point.x), max(high.y, point.y))
  }

  (low, max(high.x - low.x, high.y - low.y))
}

// Deals the points at random into rounds that double in size, which keeps the cavities small, and
// sorts each round along a Hilbert curve, which keeps the walks short. In the order of an outline,
// they can take quadratic time. The seed is fixed so that an input always gives the same mesh.
fn insertion_order(points: [Point], low: Point, width: F64) -> List<Size> {
  positions = points.map(point => hilbert_position((point - low) / width))
  var order = List.filled_by(points.size, index => Size(index)), rng = random.new(1)
  rng.shuffle(edit order)
  var end = order.size
  while end > 0 {
    order[end / 2..end].sort_by_int(index => positions[index])
    end /= 2
  }

  order
}

// Returns how far along a Hilbert curve through the unit square a point is.
fn hilbert_position(point: Point) -> Int {
  last = (1 << grid_bits) - 1
  var x = (point.x * F64(last)).to_int_clamped(0, last)
  var y = (point.y * F64(last)).to_int_clamped(0, last)
  var position = 0
  for bit in reverse 0..grid_bits {
    (right, top) = ((x >> bit) & 1, (y >> bit) & 1)
    position = 4 * position + ((3 * right) ^ top)
    if top == 0 {
      (x, y) = if right == 1 { (last - y, last - x) } else { (y, x) }
    }
  }

  position
}
