import random
import ./constrain { Layout }
import ./domain { Domain, Line, ring }
import ./sketch { Sketch }

fn laid(paths: [List<Point>]) -> Triangulation {
  outline = ring([Point(0, 0), Point(8, 0), Point(8, 8), Point(0, 8)], 0)
  lines = paths.map(points => Line { points, label: 0 })
  Layout.of(Sketch.of(Domain { outline, lines }), 1000).mesh
}

fn expect_located(mesh: Triangulation, places: [Point]) {
  for at, home in locate(mesh, places, each(1, 3, 256)) {
    expect home is some(triangle)
      and edges_of(triangle).all(edge => mesh.side(edge, places[at]) >= 0)
  }
}

test "each place is found, even on an edge or a vertex" (seed: u32) {
  var rng = random.new(seed)
  spots = List.filled_by(40, _ => Point(F64(rng.below(9)), F64(rng.below(9))))
  expect_located(laid([spots[..10]]), spots + [Point(-7.9, -7.9), Point(15.9, 3), Point(-0.0, 5)])
}

fn equilateral(middle: Point, radius: F64, degrees: F64) -> List<Point> {
  List.filled_by(3, i => {
    angle = (degrees + F64(120 * i)).to_radians()
    middle + Point(angle.cos(), angle.sin()) * radius
  })
}

// Each blade of this pinwheel has the middle beyond the edge that it shares with the next.
fn try_pinwheel(heading: F64, twist: F64) {
  middle = Point(4, 4)
  (inner, outer) = (equilateral(middle, 0.5, heading + twist), equilateral(middle, 3, heading))
  mesh = laid(
    List.filled_by(3, i => List.filled(1, inner[i]) + [outer[i], inner[(i + 1) % 3], inner[i]])
  )
  expect_located(mesh, [middle] + inner + outer)
}

test "a place is found where a walk would circle" {
  try_pinwheel(F64(5 * each(0..24)), each(10.0, 30.0))
}

test "a place that isn't inside the frame has no triangle" {
  far = each(1e60, -9.0, -8.0, 16.0, F64.infinity(), F64.nan())
  expect locate(laid([]), [Point(far, 1), Point(1, far)]) == [none, none]
}

// The pinned points put several triangles between the place and the line, which is segment 4.
test "a segment is found behind other edges, and only within reach" {
  dots = [Point(3.9, 4.1), Point(4.1, 4.1), Point(4, 4.2)]
  mesh = laid([[Point(1, 4), Point(7, 4)]] + dots.map(dot => List.filled(2, dot)))
  place = each(Point(4, 4.5), Point(7.3, 4.4), Point(0.7, 3.6))
  home = locate(mesh, [place])[0] else panic("it's in the frame")
  expect segment_near(mesh, home, place, 0.51) == 4
  expect segment_near(mesh, home, place, 0.49) is none
}
