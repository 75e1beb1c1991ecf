// Adds a point, by Bowyer and Watson's method. It takes two steps, so that a caller can see what a
// point would disturb before anything is changed.

part of triangulation

// The triangles that a new point would replace: those that have it in their circumcircles, and
// that no fixed edge hides from it.
pub type Cavity {
  pub readonly point: Point,
  pub readonly rim: List<Size> = [],  // The half-edges around the cavity, counterclockwise.
  triangles: List<Size> = [],
  pub readonly split: Size? = none,  // The fixed edge that the point divides, if it's on one.
}

// A walk ends at a triangle, or at a fixed edge that the point is on or beyond.
pub type WalkEnd = arrived(Size) | blocked(Size)

// Walks toward the triangle that holds a point. It only crosses Delaunay edges, so it can't circle.
pub fn Triangulation.walk(self, start: Size, point: Point) -> WalkEnd {
  var triangle = start
  loop {
    exit = edges_of(triangle).first_where(edge => {
      side = @side(edge, point)
      side < 0 or (side == 0 and @is_fixed(edge))
    })

    edge = exit else return :arrived(triangle)
    if @is_fixed(edge) { return :blocked(edge) }
    triangle = @twin(edge) / 3
  }
}

// Finds a point's cavity, from a triangle that has the point in its circumcircle.
pub fn Triangulation.cavity(self, triangle: Size, point: Point) -> Cavity {
  var cavity = Cavity { point, triangles: [triangle] }
  @grow(edit cavity, [3 * triangle + 2, 3 * triangle + 1, 3 * triangle])
  cavity
}

// Finds the cavity of a point that's to divide a fixed edge. Rounding puts such a point slightly
// off the edge, so this returns none if the triangles beside it are too flat to allow for that.
pub fn Triangulation.split_cavity(self, edge: Size, rounded: Point) -> Cavity? {
  (from, to) = @ends(edge)
  if not rounded.is_between(from, to) { return none }
  point = if @edges[edge].twin is none { @moved_inside(edge, rounded) } else { rounded }

  var cavity = Cavity { point, split: edge }
  for side in [some(edge), @edges[edge].twin] {
    half = side else continue
    cavity.triangles.push(half / 3)
    if @is_in_circumcircle(half / 3, point) {
      @grow(edit cavity, [previous(half), next(half)])
    } else {
      // A needle's circumcircle can pass between its short edge and the point.
      cavity.rim.extend([next(half), previous(half)])
    }
  }

  if @can_fill(cavity) { cavity } else { none }
}

// Moves a point that rounding has put beyond an edge of the boundary back onto its triangle's side.
// Otherwise the two faces of a hairline notch could cross, and their triangles would overlap.
fn Triangulation.moved_inside(self, edge: Size, point: Point) -> Point {
  (from, to) = @ends(edge)
  rounding = F64.epsilon() / 2.0 * max(squared(from), squared(to)).sqrt()
  var moved = point, step = Point(from.y - to.y, to.x - from.x) * (rounding / from.distance(to))
  while @side(edge, moved) < 0 {
    moved = point + step
    step = step * 2
  }

  moved
}

// Grows the cavity across each of the `pending` edges, the last one first. The edges that it
// crosses are Delaunay, so its triangles form a tree, and none is reached twice.
fn Triangulation.grow(self, edit cavity: Cavity, take pending: List<Size>) {
  while pending.pop() is some(edge) {
    if not @is_fixed(edge)
        and @edges[edge].twin is some(twin)
        and @is_in_circumcircle(twin / 3, cavity.point) {
      cavity.triangles.push(twin / 3)
      pending.push(previous(twin))
      pending.push(next(twin))
    } else {
      cavity.rim.push(edge)
    }
  }
}

// Says whether every triangle from the cavity's point to its rim would be the right way around.
pub fn Triangulation.can_fill(self, cavity: Cavity) -> Bool {
  cavity.rim.all(edge => @side(edge, cavity.point) > 0)
}

// Adds the point of a cavity that can be filled, joins it to the rim, and returns the new
// triangles. They're in the rim's order, but for flips of edges that aren't fixed.
pub fn Triangulation.fill(edit self, cavity: Cavity) -> List<Size> {
  claim @points.size == old @points.size + 1

  split = cavity.split else return @add_fan(cavity)
  (from, to, segment) = (@from(split), @to(split), @edges[split].segment)
  @divide(from, to, @points.size)
  fan = @add_fan(cavity)
  for triangle in fan {
    [_, inward, outward] = edges_of(triangle)
    if [from, to].has(@from(inward)) { @edges[inward].segment = segment }
    if [from, to].has(@to(outward)) { @edges[outward].segment = segment }
  }

  // This only puts back a needle whose circumcircle missed the point, so it stays within the fan.
  @restore_delaunay(fan)
  fan
}

fn Triangulation.add_fan(edit self, cavity: Cavity) -> List<Size> {
  vertex = @points.size
  @points.push(cavity.point)
  @outgoing.push(3 * cavity.triangles[0] + 2)

  // The rim is copied because the new triangles take the old ones' places.
  rim = cavity.rim.map(edge => (@edges[edge], @to(edge)))
  var fan = cavity.triangles
  for _ in fan.size..rim.size {
    fan.push(@triangle_count())
    @edges.grow_by(3, HalfEdge { from: vertex })
  }

  for at, (base, to) in rim {
    @put(3 * fan[at], base)
    @put(3 * fan[at] + 1, HalfEdge { from: to })
    @put(3 * fan[at] + 2, HalfEdge { from: vertex })
  }

  // Each triangle is linked to the next, except where a fan on the boundary stays open.
  for at, (_, to) in rim {
    outward = 3 * fan[(at + 1) % fan.size] + 2
    if @to(outward) == to { @put(3 * fan[at] + 1, HalfEdge { from: to, twin: outward }) }
  }

  fan
}
