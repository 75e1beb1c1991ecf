import random
import ./domain { Domain, Line, SegmentId, ring }
import ./geometry { Point }

fn lay_out(corners: [Point], paths: [List<Point>]) -> Layout {
  lines = paths.map(points => Line { points, label: 0 })
  Layout.of(Sketch.of(Domain { outline: ring(corners, 0), lines }), 1000)
}

fn Layout.path(self, segment: Size) -> List<Point> {
  @chain(@strokes[segment]).map(vertex => @mesh.points[vertex])
}

fn expect_sound(layout: Layout) {
  mesh = layout.mesh
  for edge in 0..mesh.edges.size {
    expect mesh.side(edge, mesh.points[mesh.apex(edge)]) == 1 and mesh.is_delaunay(edge)
    if mesh.edges[edge].twin is some(twin) {
      expect mesh.edges[twin].twin == edge and mesh.to(twin) == mesh.from(edge)
      expect mesh.edges[twin].segment == mesh.edges[edge].segment
    }
  }

  for stroke in layout.strokes {
    chain = layout.chain(stroke)
    for i in 1..chain.size {
      expect mesh.is_fixed(mesh.edge_between(chain[i - 1], chain[i]))
    }
  }
}

const square = [Point(0, 0), Point(4, 0), Point(4, 4), Point(0, 4)]

test "a long segment is laid through a crowd of points" (seed: u16) {
  var rng = random.new(seed), paths: List<List<Point>> = [[Point(0, 0), Point(4, 4)]]
  for _ in 0..60 {
    dot = Point(4.0 * rng.float(), 4.0 * rng.float())
    paths.push([dot, dot])
  }

  layout = lay_out(square, paths)
  expect_sound(layout)
  expect layout.path(4) == paths[0]
}

// On a grid, many points share a line or a circle. Short lines hide points from each other, and
// hang into the pockets that the long ones leave.
test "long segments are laid past dots and short lines" (seed: u32) {
  var rng = random.new(seed)
  for _ in 0..20 {
    (cells, squash) = ([4, 8, 16, 1 << 20][rng.below(4)], [1.0, 0.25, 1.0 / 64.0][rng.below(3)])
    (count, step) = (3 + rng.below(60), 4.0 / F64(cells))
    places = List.filled_by(count, _ => {
      Point(step * F64(rng.below(cells + 1)), squash * step * F64(rng.below(cells + 1)))
    })

    var paths: List<List<Point>> = places.map(place => {
      rise = squash * F64(rng.below(2) * rng.below(4)) / 2.0
      [place, Point(place.x, max(place.y - rise, 0.0))]
    })

    for _ in 0..1 + rng.below(3) {
      paths.push([0.0, 4.0].map(x => Point(x, squash * F64(rng.below(33)) / 8.0)))
    }

    expect_sound(lay_out(square, paths))
  }
}

test "a side goes through a point that's on it but for rounding" {
  end = Point(0.3, 0.1) * each(0.1, 0.3, 0.7, 0.9)
  layout = lay_out([Point(0, 0), Point(0.3, 0.1), Point(0, 1)], [[Point(0, 1), end]])
  expect_sound(layout)
  expect layout.path(0) == [Point(0, 0), end, Point(0.3, 0.1)]
}

test "lines that overlap share their edges" {
  layout = lay_out(square, [[Point(0, 1), Point(3, 1)], [Point(4, 1), Point(2, 1)]])
  expect_sound(layout)
  expect layout.path(4) == [Point(0, 1), Point(2, 1), Point(3, 1)]
  expect layout.path(5) == [Point(4, 1), Point(3, 1), Point(2, 1)]
}

test "sides that cross are refused" {
  expect lay_out([Point(0, 0), Point(1, 1), Point(1, 0), Point(0, 1)], []) fails :sides_cross(_, _)
}

// No search has found a caller's shape that gets this far, since points that close are joined
// first. So these leave out the tolerance.
fn lay_out_literally(paths: [List<Point>]) -> Layout {
  lines = paths.map(points => Line { points, label: 0 })
  Layout.of(Sketch { ..Sketch.of(Domain { outline: ring(square, 0), lines }), tolerance: 0 }, 100)
}

fn line(index: Size) -> SegmentId { SegmentId { feature: :line(index), index: 0 } }

test "a crossing that rounds onto another point is refused, and its lines are named" {
  dot = Point(1.1, 1.1)
  flat: List<Point> = [dot - Point(0.3, 0.1), dot + Point(0.9, 0.3)]
  steep: List<Point> = [dot - Point(0.1, 0.3), dot + Point(0.3, 0.9)]
  expect lay_out_literally([[dot, dot], flat, steep]) fails Problem.too_close(line(1), line(2))
  expect_sound(lay_out(square, [[dot, dot], flat, steep]))
}

test "a crossing that rounds onto a line's own end is refused" {
  paths: List<List<Point>> = [
    [Point(1, 1), Point(3, F64(1).nextafter(2))],
    [Point(1.5, 3), Point(1.5, 1)],
  ]
  expect lay_out_literally(paths) fails Problem.too_close(line(0), line(1))
  expect_sound(lay_out(square, paths))
}
