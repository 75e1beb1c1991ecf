// Checks a finished mesh on every call. The steps that build it are too subtle to prove, so the
// claims about its geometry are proved of these checks instead.

import ./geometry { Point, cross }
import ./promises { follows_edges, is_step_along, runs_along }

// An edge's ends, the lower one first.
pub type Ends = (Int, Int)

pub fn undirected(a: Int, b: Int) -> Ends { (min(a, b), max(a, b)) }

// `beside` suggests a triangle for each edge of the chains, and isn't trusted.
pub fn is_unbroken(path: [Int], triangles: [[Int; 3]], beside: Map<Ends, Size>) -> Bool {
  claim if result { follows_edges(path, triangles) }

  for i in 1..path.size {
    (from, to) = (path[i - 1], path[i])
    at = beside.get(undirected(from, to)) else return false
    if from == to or not (triangles[at].has(from) and triangles[at].has(to)) { return false }
  }

  true
}

pub fn is_on_segment(path: [Int], points: [Point], from: Point, to: Point, scale: F64) -> Bool {
  claim if result { runs_along(path, points, from, to, scale) }

  if path.is_empty() or not path.all(at => 0 <= at < points.size) { return false }
  (first, last) = (points[path[0]], points[path[path.size - 1]])
  if not (from.distance(first) <= 1e-14 * scale and to.distance(last) <= 1e-14 * scale) {
    return false
  }

  slack = 1e-13 * scale * F64(path.size)
  for i in 1..path.size {
    if not is_next_on(points[path[i - 1]], points[path[i]], from, to, slack) { return false }
  }

  true
}

fn is_next_on(last: Point, point: Point, from: Point, to: Point, slack: F64) -> Bool {
  claim result == is_step_along(last, point, from, to, slack)

  cross(to - from, point - from).abs() <= slack * from.distance(to)
    and from.distance(point) >= from.distance(last) - slack
}
