import ./domain { Line, ring }

fn triangle(width: F64) -> Domain<Int> {
  Domain { outline: ring([Point(0, 0), Point(width, 0), Point(0, width)], 7) }
}

test "points that differ only by rounding become one" {
  points: List<Point> = [Point(1, -2e-16), Point(0.25, 0.25), Point(1e-13, 0)]
  drawn = Sketch.of(Domain { ..triangle(1), lines: [Line { points, label: 8 }] })
  expect drawn.points == [Point(0, 0), Point(1, 0), Point(0, 1), points[1], points[2]]
  expect drawn.strokes.map(each => (each.from, each.to)) == [(0, 1), (1, 2), (2, 0), (1, 3), (3, 4)]
  expect "{drawn.strokes[4].id}" == "segment 1 of line 0"
}

test "a feature with too few points is named" {
  two = ring([Point(0, 0), Point(1, 0)], 7)
  dot = Line { points: [Point(0, 0)], label: 8 }
  expect Sketch.of(Domain { outline: two }) fails :too_few_points(:outline)
  expect Sketch.of(Domain { ..triangle(1), holes: [two] }) fails :too_few_points(:hole(0))
  expect Sketch.of(Domain { ..triangle(1), lines: [dot] }) fails :too_few_points(:line(0))
}

test "coordinates that floats can't work with are refused" {
  expect Sketch.of(triangle(each(F64.nan(), F64.infinity()))) fails :not_finite(_)
  expect Sketch.of(triangle(each(0.0, 9e-51, -2e50))) fails :scale_out_of_range(_)
}

// A ring could otherwise end at another point than it began at.
test "a point is always merged with the same one" (steps: List<(u8, u8)>) {
  var distinct = DistinctPoints { tolerance: 3 }
  points = steps.map(((x, y)) => Point(F64(x % 12), F64(y % 12)))
  merged = points.map(point => distinct.add(point))
  expect points.map(point => distinct.add(point)) == merged
}
