// Checks a finished mesh on every call. The steps that build it are too subtle to prove, so the
// claims about its geometry are proved of these checks instead.

import ./exact { turn }
import ./geometry { Point, centroid, circumcenter, cross, side_lengths }
import ./mesh { Chain, Mesh }
import ./promises {
  follows_edges, is_backed, is_beyond_floats, is_joined, is_on_chain, is_partitioned,
  is_stuck_in_way, is_tiny_or_flat, is_on_ring, is_sealed, is_step_along, runs_along, turns_left,
}
import ./triangulation { HalfEdge }

// An edge's ends, the lower one first.
pub type Ends = (Int, Int)

pub fn undirected(a: Int, b: Int) -> Ends { (min(a, b), max(a, b)) }

// `beside` suggests a triangle for each edge of the chains, and isn't trusted.
pub fn is_unbroken(path: [Int], triangles: [[Int; 3]], beside: Map<Ends, Size>) -> Bool {
  claim if result { follows_edges(path, triangles) }

  for i in 1..path.size {
    (from, to) = (path[i - 1], path[i])
    at = beside.get(undirected(from, to)) else return false
    if from == to or not (triangles[at].has(from) and triangles[at].has(to)) { return false }
  }

  true
}

pub fn is_on_segment(path: [Int], points: [Point], from: Point, to: Point, scale: F64) -> Bool {
  claim if result { runs_along(path, points, from, to, scale) }

  if path.is_empty() or not path.all(at => 0 <= at < points.size) { return false }
  (first, last) = (points[path[0]], points[path[path.size - 1]])
  if not (from.distance(first) <= 1e-14 * scale and to.distance(last) <= 1e-14 * scale) {
    return false
  }

  slack = 1e-13 * scale * F64(path.size)
  for i in 1..path.size {
    if not is_next_on(points[path[i - 1]], points[path[i]], from, to, slack) { return false }
  }

  true
}

fn is_next_on(last: Point, point: Point, from: Point, to: Point, slack: F64) -> Bool {
  claim result == is_step_along(last, point, from, to, slack)

  cross(to - from, point - from).abs() <= slack * (from.distance(to) + slack)
    and from.distance(point) >= from.distance(last) - slack
}

pub fn are_counterclockwise(triangles: [[Int; 3]], points: [Point]) -> Bool {
  claim if result {
    every corners in triangles { turns_left(corners, points) }
  }

  for [a, b, c] in triangles {
    if turn(points[a], points[b], points[c]) != 1 { return false }
  }

  true
}

// Says whether the triangles' sides go in opposite pairs, apart from one for each edge of the
// boundary. `halves` suggests the pairs, and isn't trusted.
pub fn are_sides_paired<Label: Owned + Copy>(
  triangles: [[Int; 3]],
  chains: [Chain<Label>],
  halves: [HalfEdge],
) -> Bool {
  claim if result { is_sealed(triangles, chains) }

  var unmet = boundary(chains)
  for edge in 0..3 * triangles.size {
    invariant every ends in unmet { is_on_ring(chains, ends.0, ends.1) }
    invariant every done in 0..edge { is_backed(triangles, chains, done) }

    (from, to) = side_at(triangles, edge)
    if halves[edge].twin is some(twin) {
      if halves[twin].twin != edge or side_at(triangles, twin) != (to, from) { return false }
    } else if not unmet.swap_remove(undirected(from, to)) {
      return false
    }
  }

  unmet.is_empty()
}

pub fn side_at(triangles: [[Int; 3]], edge: Size) -> (Int, Int) {
  (triangles[edge / 3][edge % 3], triangles[edge / 3][(edge + 1) % 3])
}

// Returns the edges of the outline and the holes, but not those of a slit, which a ring goes up and
// comes back down.
fn boundary<Label: Owned + Copy>(chains: [Chain<Label>]) -> Set<Ends> {
  claim every edge in result { is_on_ring(chains, edge.0, edge.1) }

  var edges = Set<Ends>()
  for chain in chains {
    if chain.segment.feature is :line(_) { continue }
    for i in 1..chain.points.size {
      edge = undirected(chain.points[i - 1], chain.points[i])
      if not edges.swap_remove(edge) { edges.add(edge) }
    }
  }

  edges
}

pub fn chain_edges<Label: Owned + Copy>(chains: [Chain<Label>]) -> Set<Ends> {
  claim every edge in result { is_on_chain(chains, edge.0, edge.1) }

  var edges = Set<Ends>()
  for chain in chains {
    for i in 1..chain.points.size { edges.add(undirected(chain.points[i - 1], chain.points[i])) }
  }

  edges
}

// Says whether each triangle has one of `count` regions, which only end at labeled edges. `halves`
// suggests each triangle's neighbors, and isn't trusted.
pub fn are_regions_whole<Label: Owned + Copy>(
  triangles: [[Int; 3]],
  chains: [Chain<Label>],
  regions: [Int],
  count: Size,
  halves: [HalfEdge],
) -> Bool {
  claim if result { is_partitioned(triangles, chains, regions, count) }

  if regions.size != triangles.size or not regions.all(region => 0 <= region < count) {
    return false
  }

  labeled = chain_edges(chains)
  for edge in 0..3 * triangles.size {
    (from, to) = side_at(triangles, edge)
    is_inner = halves[edge].twin is some(twin)
      and regions[twin / 3] == regions[edge / 3]
      and side_at(triangles, twin) == (to, from)
    if not (is_inner or labeled.has(undirected(from, to))) { return false }
  }

  true
}

// Says whether `precision` is a true reason for leaving a triangle. `suspects` suggests the sides
// that are in its way, and isn't trusted.
pub fn is_indivisible<Label: Owned + Copy>(
  made: Mesh<Label>,
  corners: [Point; 3],
  suspects: [Size],
  labeled: Set<Ends>,
  scale: F64,
) -> Bool {
  proved require every edge in labeled { is_on_chain(made.chains, edge.0, edge.1) }
  claim if result {
    is_beyond_floats(corners, made.points, made.triangles, made.chains, scale)
  }

  if is_slight(corners, scale) { return true }
  for side in suspects {
    beside = made.triangles[side / 3]
    (a, b, c) = (beside[side % 3], beside[(side + 1) % 3], beside[(side + 2) % 3])
    if labeled.has(undirected(a, b))
        and blocks([made.points[a], made.points[b], made.points[c]], corners, scale) {
      return true
    }
  }

  false
}

fn is_slight(corners: [Point; 3], scale: F64) -> Bool {
  claim result == is_tiny_or_flat(corners, scale)

  longest(corners) <= 3e-12 * scale or is_sliver(corners, scale)
}

fn blocks(beside: [Point; 3], corners: [Point; 3], scale: F64) -> Bool {
  claim if result { is_stuck_in_way(beside, corners, scale) }

  [a, b, _] = beside
  if not (a.distance(b) <= 3e-12 * scale or is_sliver(beside, scale)) { return false }
  (start, center) = (centroid(corners), circumcenter(corners))
  center.is_in_diametral_circle(a, b)
    or (turn(a, b, start) != turn(a, b, center)
      and turn(start, center, a) != turn(start, center, b))
}

fn is_sliver(corners: [Point; 3], scale: F64) -> Bool {
  [a, b, c] = corners
  cross(b - a, c - a).abs() <= 1e-14 * scale * longest(corners)
}

fn longest(corners: [Point; 3]) -> F64 {
  [ab, bc, ca] = side_lengths(corners)
  max(ab, max(bc, ca))
}
