// Adds a point, by Bowyer and Watson's method. It takes two steps, so that a caller can see what a
// point would disturb before anything is changed.

part of triangulation

// The triangles that a new point would replace: those that have it in their circumcircles, and
// that no fixed edge hides from it.
pub type Cavity {
  pub readonly point: Point,
  pub readonly rim: List<Size> = [],  // The half-edges around the cavity, counterclockwise.
  triangles: List<Size> = [],
}

// A walk ends at a triangle, or at a fixed edge that the point is on or beyond.
pub type WalkEnd = arrived(Size) | blocked(Size)

// Walks toward the triangle that holds a point. It only crosses Delaunay edges, so it can't circle.
pub fn Triangulation.walk(self, start: Size, point: Point) -> WalkEnd {
  var triangle = start
  loop {
    exit = edges_of(triangle).first_where(edge => {
      side = @side(edge, point)
      side < 0 or (side == 0 and @is_fixed(edge))
    })

    edge = exit else return :arrived(triangle)
    if @is_fixed(edge) { return :blocked(edge) }
    triangle = @twin(edge) / 3
  }
}

// Finds a point's cavity, from a triangle that has the point in its circumcircle.
pub fn Triangulation.cavity(self, triangle: Size, point: Point) -> Cavity {
  var cavity = Cavity { point, triangles: [triangle] }
  @grow(edit cavity, [3 * triangle + 2, 3 * triangle + 1, 3 * triangle])
  cavity
}

// Grows the cavity across each of the `pending` edges, the last one first. The edges that it
// crosses are Delaunay, so its triangles form a tree, and none is reached twice.
fn Triangulation.grow(self, edit cavity: Cavity, take pending: List<Size>) {
  while pending.pop() is some(edge) {
    if not @is_fixed(edge)
        and @edges[edge].twin is some(twin)
        and @is_in_circumcircle(twin / 3, cavity.point) {
      cavity.triangles.push(twin / 3)
      pending.push(previous(twin))
      pending.push(next(twin))
    } else {
      cavity.rim.push(edge)
    }
  }
}

// Says whether every triangle from the cavity's point to its rim would be the right way around.
pub fn Triangulation.can_fill(self, cavity: Cavity) -> Bool {
  cavity.rim.all(edge => @side(edge, cavity.point) > 0)
}

// Adds the point of a cavity that can be filled, and joins it to the rim. Returns the new
// triangles, each of which has the new vertex as its last corner.
pub fn Triangulation.fill(edit self, take cavity: Cavity) -> List<Size> {
  vertex = @points.size
  @points.push(cavity.point)
  @outgoing.push(3 * cavity.triangles[0] + 2)

  // The rim is copied because the new triangles take the old ones' places.
  rim = cavity.rim.map(edge => (@edges[edge], @to(edge)))
  var fan = take cavity.triangles
  for _ in fan.size..rim.size {
    fan.push(@triangle_count())
    @edges.grow_by(3, HalfEdge { from: vertex })
  }

  for at, (base, to) in rim {
    @put(3 * fan[at], base)
    @put(3 * fan[at] + 1, HalfEdge { from: to })
    @put(3 * fan[at] + 2, HalfEdge { from: vertex })
  }

  for at, triangle in fan {
    inward = 3 * triangle + 1
    outward = 3 * fan[(at + 1) % fan.size] + 2
    @put(inward, HalfEdge { ..@edges[inward], twin: outward })
  }

  fan
}
