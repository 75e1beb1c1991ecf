// Finds places in a triangulation that still fills its frame.
//
// A line sweeps across it from left to right, and up where x is the same. Walking from each place
// to the next would take quadratic time among thin layers.

import ./geometry { Point }
import ./triangulation { Triangulation, edges_of }

// The half-edges that the sweep has entered and not yet left, from the bottom up. Each has its
// triangle above it. They're kept in blocks, so that a change doesn't have to move them all.
type Front { blocks: List<List<Size>> = [[]], block_size: Size }

// Returns a triangle that holds each place, or none for one that isn't inside the frame.
pub fn locate(mesh: Triangulation, places: [Point], block_size: Size = 256) -> List<Size?> {
  var starting = List.filled(mesh.points.size, List<Size>())
  for edge in 0..mesh.edges.size {
    (from, to) = mesh.ends(edge)
    if is_sooner(from, to) { starting[mesh.from(edge)].push(edge) }
  }

  (low, high, vertices) = (mesh.points[0], mesh.points[2], sweep_order(mesh.points))
  var homes: List<Size?> = List.filled(places.size, none), front = Front { block_size }, passed = 0
  for index in sweep_order(places) {
    place = places[index]
    if not (low.x < place.x < high.x and low.y < place.y < high.y) { continue }
    while is_sooner(mesh.points[vertices[passed]], place) {
      front.pass(mesh, vertices[passed], starting[vertices[passed]])
      passed += 1
    }

    (block, at) = front.find(mesh, place)
    homes[index] = front.blocks[block][at - 1] / 3
  }

  homes
}

// Leaves out any point that isn't finite, since a NaN has no place in the order.
fn sweep_order(points: [Point]) -> List<Size> {
  var order = List.filled_by(points.size, index => Size(index))
  order.retain(index => points[index].x.is_finite() and points[index].y.is_finite())
  order.sort_with((a, b) => is_sooner(points[a], points[b]))
  order
}

fn is_sooner(a: Point, b: Point) -> Bool { a.x < b.x or (a.x == b.x and a.y < b.y) }

// Returns the block that has the last edge under a point, and how many of its edges are under it.
fn Front.find(self, mesh: Triangulation, point: Point) -> (Size, Size) {
  block = @blocks[1..].partition_point(edges => is_under(mesh, edges[0], point))
  (block, @blocks[block].partition_point(edge => is_under(mesh, edge, point)))
}

// The first test only saves time, as it takes big integers to find that three points are in line.
fn is_under(mesh: Triangulation, edge: Size, point: Point) -> Bool {
  mesh.ends(edge).1 != point and mesh.side(edge, point) > 0
}

// Replaces the edges that end at a vertex by those that start there. Inside the frame there's
// always one of those, so no block is emptied.
fn Front.pass(edit self, mesh: Triangulation, vertex: Size, take starting: List<Size>) {
  (block, at) = @find(mesh, mesh.points[vertex])
  while block + 1 < @blocks.size and mesh.to(@blocks[block + 1][0]) == vertex {
    following = @blocks.remove(block + 1)
    @blocks[block].append(following)
  }

  ending = @blocks[block][at..].partition_point(edge => mesh.to(edge) == vertex)
  starting.sort_with((a, b) => is_under(mesh, a, mesh.ends(b).1))
  @blocks[block].replace_range(at, at + ending, starting)
  if @blocks[block].size > 2 * @block_size {
    shorter = @blocks[block].chunks(@block_size).map(edges => copy edges)
    @blocks.replace_range(block, block + 1, shorter)
  }
}

// Returns a segment that has a fixed edge within `reach` of a place. `home` holds the place.
pub fn segment_near(mesh: Triangulation, home: Size, place: Point, reach: F64) -> Size? {
  var pending: List<Size> = [home], reached = Set<Size>()
  while pending.pop() is some(triangle) {
    if reached.has(triangle) { continue }
    reached.add(triangle)
    for edge in edges_of(triangle) {
      (from, to) = mesh.ends(edge)
      if not place.is_near(from, to, reach) { continue }
      if mesh.is_fixed(edge) { return mesh.edges[edge].segment }
      if mesh.edges[edge].twin is some(twin) { pending.push(twin / 3) }
    }
  }

  none
}
