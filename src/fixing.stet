// Fixes and flips edges, and remembers which edges each segment has become.

part of triangulation

// Returns the half-edges that leave a vertex, which has to have triangles all around it.
pub fn Triangulation.spokes(self, vertex: Size) -> List<Size> {
  var spokes = List<Size>(), edge = @outgoing[vertex]
  loop {
    spokes.push(edge)
    edge = @twin(previous(edge))
    if edge == spokes[0] { return spokes }
  }
}

// Returns the half-edge from a vertex inside the frame to one that's known to be joined to it.
// Either may have thousands of edges, so this looks around both in step.
pub fn Triangulation.edge_between(self, from: Size, to: Size) -> Size {
  var spoke = @outgoing[from], far_spoke = @outgoing[to]
  while @to(spoke) != to {
    if @to(far_spoke) == from { return @twin(far_spoke) }
    if to >= @frame_size { far_spoke = @twin(previous(far_spoke)) }
    spoke = @twin(previous(spoke))
    if spoke == @outgoing[from] { panic("the vertices are joined") }
  }

  spoke
}

// Returns the twin of a half-edge that's known to have one, as all do that are inside the frame.
pub fn Triangulation.twin(self, edge: Size) -> Size {
  @edges[edge].twin else panic("the edge is inside the frame")
}

// Fixes an edge as a part of the segment, or frees it if that's none.
fn Triangulation.set_segment(edit self, edge: Size, segment: Size?) {
  for half in [edge, @twin(edge)] { @edges[half].segment = segment }
}

// Joins two vertices by a fixed edge. `crossed` lists the edges that are in the way, none of which
// may be fixed, and there mustn't be a vertex in the way.
pub fn Triangulation.fix(edit self, from: Size, to: Size, segment: Size, crossed: [Size]) {
  if not crossed.is_empty() { @make_way(crossed) }
  edge = @edge_between(from, to)
  @set_segment(edge, min(segment, @edges[edge].segment else segment))
}

// Makes a fixed edge an ordinary one again.
pub fn Triangulation.free(edit self, edge: Size) {
  @set_segment(edge, none)
  @restore_delaunay([edge / 3])
}

// Flips each edge of the triangles that isn't Delaunay, and then any that those flips spoil.
fn Triangulation.restore_delaunay(edit self, take suspects: List<Size>) {
  while suspects.pop() is some(triangle) {
    edge = edges_of(triangle).first_where(each => not @is_delaunay(each)) else continue
    suspects.extend([triangle, @twin(edge) / 3])
    @flip(edge)
  }
}

pub fn Triangulation.is_delaunay(self, edge: Size) -> Bool {
  twin = @edges[edge].twin else return true
  @is_fixed(edge) or not @is_in_circumcircle(edge / 3, @points[@apex(twin)])
}

// Replaces an edge by the other diagonal of its two triangles.
fn Triangulation.flip(edit self, edge: Size) {
  twin = @twin(edge)
  (a, b) = (@edges[next(edge)], @edges[previous(edge)])
  (c, d) = (@edges[next(twin)], @edges[previous(twin)])
  @put(edge, HalfEdge { from: d.from, twin })
  @put(next(edge), b)
  @put(previous(edge), c)
  @put(twin, HalfEdge { from: b.from, twin: edge })
  @put(next(twin), d)
  @put(previous(twin), a)
}

// Records that every segment which runs between two vertices does so by way of a third.
pub fn Triangulation.divide(edit self, from: Size, to: Size, via: Size) {
  @divisions[in_order(from, to)] = via
}

pub fn Triangulation.is_divided(self, from: Size, to: Size) -> Bool {
  @divisions.has(in_order(from, to))
}

// Returns the vertices along a segment, in order, given those at its ends.
pub fn Triangulation.chain(self, from: Size, to: Size) -> List<Size> {
  var chain: List<Size> = [from], ahead: List<Size> = if from == to { [] } else { [to] }
  while ahead.pop() is some(target) {
    if @divisions.get(in_order(chain[chain.size - 1], target)) is some(via) {
      ahead.extend([target, via])
    } else {
      chain.push(target)
    }
  }

  chain
}

fn in_order(a: Size, b: Size) -> (Size, Size) { (min(a, b), max(a, b)) }
