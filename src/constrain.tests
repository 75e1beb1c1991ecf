import random
import ./domain { Domain, Line, SegmentId, ring }
import ./geometry { Point }

fn lay_out(corners: [Point], paths: [List<Point>]) -> Layout {
  lines = paths.map(points => Line { points, label: 0 })
  Layout.of(Sketch.of(Domain { outline: ring(corners, 0), lines }), 100)
}

fn Layout.path(self, segment: Size) -> List<Point> {
  @chain(@strokes[segment]).map(vertex => @mesh.points[vertex])
}

fn expect_sound(layout: Layout) {
  mesh = layout.mesh
  for edge in 0..mesh.edges.size {
    expect mesh.side(edge, mesh.points[mesh.apex(edge)]) == 1 and mesh.is_delaunay(edge)
  }

  for stroke in layout.strokes {
    chain = layout.chain(stroke)
    for i in 1..chain.size {
      expect mesh.is_fixed(mesh.edge_between(chain[i - 1], chain[i]))
    }
  }
}

const square = [Point(0, 0), Point(4, 0), Point(4, 4), Point(0, 4)]

test "a long segment is laid through a crowd of points" (seed: u16) {
  var rng = random.new(seed), paths: List<List<Point>> = [[Point(0, 0), Point(4, 4)]]
  for _ in 0..60 {
    dot = Point(4.0 * rng.float(), 4.0 * rng.float())
    paths.push([dot, dot])
  }

  layout = lay_out(square, paths)
  expect_sound(layout)
  expect layout.path(4) == paths[0]
}

test "a side goes through a point that's on it but for rounding" {
  end = Point(0.3, 0.1) * each(0.1, 0.3, 0.7, 0.9)
  layout = lay_out([Point(0, 0), Point(0.3, 0.1), Point(0, 1)], [[Point(0, 1), end]])
  expect_sound(layout)
  expect layout.path(0) == [Point(0, 0), end, Point(0.3, 0.1)]
}

test "lines that overlap share their edges" {
  layout = lay_out(square, [[Point(0, 1), Point(3, 1)], [Point(4, 1), Point(2, 1)]])
  expect_sound(layout)
  expect layout.path(4) == [Point(0, 1), Point(2, 1), Point(3, 1)]
  expect layout.path(5) == [Point(4, 1), Point(3, 1), Point(2, 1)]
}

test "sides that cross are refused" {
  expect lay_out([Point(0, 0), Point(1, 1), Point(1, 0), Point(0, 1)], []) fails :sides_cross(_, _)
}

// No search has found a caller's shape that gets this far, since points that close are joined
// first. So these leave out the tolerance.
fn lay_out_literally(paths: [List<Point>]) -> Layout {
  lines = paths.map(points => Line { points, label: 0 })
  Layout.of(Sketch { ..Sketch.of(Domain { outline: ring(square, 0), lines }), tolerance: 0 }, 100)
}

fn line(index: Size) -> SegmentId { SegmentId { feature: :line(index), index: 0 } }

test "a crossing that rounds onto another point is refused, and its lines are named" {
  dot = Point(1.1, 1.1)
  flat: List<Point> = [dot - Point(0.3, 0.1), dot + Point(0.9, 0.3)]
  steep: List<Point> = [dot - Point(0.1, 0.3), dot + Point(0.3, 0.9)]
  expect lay_out_literally([[dot, dot], flat, steep]) fails Problem.too_close(line(1), line(2))
  expect_sound(lay_out(square, [[dot, dot], flat, steep]))
}

test "a crossing that rounds onto a line's own end is refused" {
  paths: List<List<Point>> = [
    [Point(1, 1), Point(3, F64(1).nextafter(2))],
    [Point(1.5, 3), Point(1.5, 1)],
  ]
  expect lay_out_literally(paths) fails Problem.too_close(line(0), line(1))
  expect_sound(lay_out(square, paths))
}
