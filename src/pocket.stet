// Makes way for a new edge. Taking out the triangles that it crosses leaves a *pocket* on each side
// of it, which is filled by Shewchuk and Brown's method ("Fast segment insertion and incremental
// construction of constrained Delaunay triangulations"). Flipping the crossed edges aside would
// take quadratic time beside a finely drawn curve.

part of triangulation

// Replaces the triangles along a straight path between two vertices, so that an edge joins those.
// `crossed` has the half-edges that the path leaves its triangles by, in order.
fn Triangulation.make_way(edit self, crossed: [Size]) {
  slots = [crossed[0] / 3] + crossed.map(edge => @twin(edge) / 3)
  (right, left) = @rims(crossed)

  // Each new half-edge is listed with its place. One on a rim is found by its old place, since its
  // twin may be on the rim too. The first crossed edge stands in for the new one.
  var inner = List<(Size, HalfEdge)>(), outer = Map<Size, (Size, HalfEdge)>(), free = slots[..]
  for (rim, base) in [(right, crossed[0]), (left, @twin(crossed[0]))] {
    corners = rim.map(edge => @from(edge)) + [@to(rim[rim.size - 1])]
    pocket = Triangulation.of_pocket(corners.map(vertex => @points[vertex]))
    for edge, half in pocket.edges {
      (place, from) = (edges_of(free[edge / 3])[edge % 3], corners[half.from])
      if half.twin is some(twin) {
        inner.push((place, HalfEdge { from, twin: edges_of(free[twin / 3])[twin % 3] }))
      } else {
        former = rim.get(half.from) else base
        outer[former] = (place, HalfEdge { ..@edges[former], from })
      }
    }

    free = free[pocket.triangle_count()..]
  }

  for (place, half) in inner { @put(place, half) }
  for _, (place, half) in outer {
    twin = half.twin.map(former => outer.get(former).map(moved => moved.0) else former)
    @put(place, HalfEdge { ..half, twin })
  }
}

// Returns the half-edges around the pockets on the path's right and left, each counterclockwise.
fn Triangulation.rims(self, crossed: [Size]) -> (List<Size>, List<Size>) {
  var right: List<Size> = [previous(crossed[0])], left: List<Size> = [next(crossed[0])]
  for at, edge in crossed {
    (entry, exit) = (@twin(edge), crossed.get(at + 1))
    if next(entry) != exit { right.push(next(entry)) }
    if previous(entry) != exit { left.push(previous(entry)) }
  }

  (right, left.reversed())
}

// A corner of a pocket, and the two that are beside it when it's added.
type Insertion { before: Size, corner: Size, after: Size }

// Triangulates a pocket, whose corners run counterclockwise from one end of the new edge to the
// other. Where the rim goes out along an edge and back, a point is there twice, as two vertices.
fn Triangulation.of_pocket(take corners: List<Point>) -> Triangulation {
  order = insertion_order(corners)
  var pocket = Triangulation { outgoing: List.filled(corners.size, 0), points: corners, edges: [] }
  for insertion in order { pocket.add_corner(insertion) }
  pocket
}

// Takes the corners away at random, and returns them in reverse. One that's nearer to the new edge
// than both of its neighbors has to wait, or the rest might have no triangulation.
fn insertion_order(corners: [Point]) -> List<Insertion> {
  last = corners.size - 1
  var before = List.filled_by(corners.size, corner => corner - 1)
  var after = List.filled_by(corners.size, corner => corner + 1)
  var remaining = List.filled_by(last - 1, at => Size(at + 1))
  var removed = List<Insertion>(), rng = random.new(1)
  while not remaining.is_empty() {
    at = rng.below(remaining.size)
    corner = remaining[at]
    (a, b) = (before[corner], after[corner])
    if [a, b].all(
      other => turn_between(corners[last], corners[0], corners[corner], corners[other]) > 0
    ) {
      continue
    }

    remaining.swap_remove(at)
    (after[a], before[b]) = (b, a)
    removed.push(Insertion { before: a, corner, after: b })
  }

  removed.reversed()
}

// Puts a triangle on the side of the pocket that the corner goes in. If the corner makes a dent,
// that triangle is inside out until its base has been flipped.
fn Triangulation.add_corner(edit self, insertion: Insertion) {
  Insertion { before, corner, after } = insertion
  (base, side) = (@edges.size, @open_side(before))
  @edges.grow_by(3, HalfEdge { from: corner })
  @put(base, HalfEdge { from: after, twin: side })
  @put(base + 1, HalfEdge { from: before })
  @put(base + 2, HalfEdge { from: corner })

  var facing: List<Size> = [base], fan: List<Size> = [base / 3], is_forced = false
  while facing.pop() is some(edge) {
    twin = @edges[edge].twin else continue
    if @is_delaunay(twin) {
      if @side(edge, @points[corner]) > 0 { continue }
      is_forced = true
    }

    @flip(edge)
    facing.extend([previous(edge), next(twin)])
    fan.push(twin / 3)
  }

  // Only flipping an edge that was Delaunay can have left one that isn't.
  if is_forced { @restore_delaunay(fan) }
}

// Returns the half-edge that leaves a pocket's corner along its rim, once there's a triangle.
fn Triangulation.open_side(self, corner: Size) -> Size? {
  if @edges.is_empty() { return none }
  var edge = @outgoing[corner]
  while @edges[edge].twin is some(twin) { edge = next(twin) }
  edge
}
