// Fills drawn pockets, on their own. constrain.tests lays whole segments through them.

// Each corner of a pocket can see the new edge, along a line that meets no other corner's. Here
// those lines end on the x axis, and the corners are on a small grid, so many share a line or a
// circle, and some are there twice.
fn random_pocket(edit rng: random.Rng) -> List<Point> {
  (width, height, stretch) = (2 + rng.below(30), 1 + rng.below(30), [0.1, 1.0, 4.0][rng.below(3)])
  var sights = List<(Point, Point)>()
  for foot in 1..64 {
    x = width * foot / 64 + rng.below(9) - 4
    corner = Point(F64(x), stretch * F64(1 + rng.below(height)))
    sight = (Point(F64(width * foot) / 64.0, 0), corner)
    side = (sights.last()?.1 else Point(0, 0), corner)
    if side.0 != corner and not sights.any(each => blocks(each, sight) or blocks(each, side)) {
      sights.push(sight)
    }
  }

  [Point(F64(width), 0)] + sights.map(sight => sight.1).reversed() + [Point(0, 0)]
}

// Says whether two segments meet, other than at the first one's end and an end of the second.
fn blocks(one: (Point, Point), other: (Point, Point)) -> Bool {
  ((a, b), (c, d)) = (one, other)
  b != c and b != d and turn(a, b, c) * turn(a, b, d) <= 0 and turn(c, d, a) * turn(c, d, b) <= 0
}

test "a pocket of any shape is filled with Delaunay triangles" (seed: u32) { try_pockets(seed) }

test "a dent that forces a Delaunay edge to be flipped" { try_pockets(18566290) }

fn try_pockets(seed: Int) {
  var rng = random.new(seed)
  for _ in 0..20 {
    corners = random_pocket(edit rng)
    pocket = Triangulation.of_pocket(corners)
    expect pocket.triangle_count() == corners.size - 2
    for edge, half in pocket.edges {
      expect pocket.side(edge, pocket.points[pocket.apex(edge)]) == 1 and pocket.is_delaunay(edge)
      expect (half.twin is none) == (pocket.to(edge) == (half.from + 1) % corners.size)
    }
  }
}
