// The terms in which `generate` states its claims. None of this runs, and it's kept apart from the
// code that it judges, so that one slip can't change both.
//
// The arithmetic here is that of floats. A comparison with a NaN is false, so each term is worded
// to be true only of what's good.

import ./domain { Domain, Marker, Segment, SegmentId, Side }
import ./exact { turn }
import ./geometry { Point, circumcenter }
import ./mesh { Chain, Edge, Flanks, Mesh }
import ./problem { MarkerProblem }

// The shape has a segment by this name.
pub spec fn has_segment<Label: Owned + Copy>(shape: Domain<Label>, id: SegmentId) -> Bool {
  match id.feature {
    :outline => id.index < shape.outline.size
    :hole(at) => at < shape.holes.size and id.index < shape.holes[at].size
    :line(at) => at < shape.lines.size and id.index + 1 < shape.lines[at].points.size
  }
}

// The outline comes first, then the holes and then the lines.
pub spec fn comes_before(a: SegmentId, b: SegmentId) -> Bool {
  if a.feature == b.feature { return a.index < b.index }
  match (a.feature, b.feature) {
    (:hole(first), :hole(second)) | (:line(first), :line(second)) => first < second
    (:outline, _) | (:hole(_), :line(_)) => true
    else => false
  }
}

// The segment has the ends and the label that the shape gives to one of that name.
pub spec fn is_segment_of<Label: Owned + Copy>(
  shape: Domain<Label>,
  segment: Segment<Label>,
) -> Bool {
  index = segment.id.index
  has_segment(shape, segment.id) and match segment.id.feature {
    :outline => is_side_of(shape.outline, segment)
    :hole(at) => is_side_of(shape.holes[at], segment)
    :line(at) => identical(segment.from, shape.lines[at].points[index])
      and identical(segment.to, shape.lines[at].points[index + 1])
      and identical(segment.label, shape.lines[at].label)
  }
}

spec fn is_side_of<Label: Owned + Copy>(ring: [Side<Label>], segment: Segment<Label>) -> Bool {
  index = segment.id.index
  index < ring.size
    and identical(segment.from, ring[index].from)
    and identical(segment.to, ring[if index + 1 == ring.size { 0 } else { index + 1 }].from)
    and identical(segment.label, ring[index].label)
}

pub spec fn is_finite<Label: Owned + Copy>(segment: Segment<Label>) -> Bool {
  (from, to) = (segment.from, segment.to)
  from.x.is_finite() and from.y.is_finite() and to.x.is_finite() and to.y.is_finite()
}

pub spec fn has_sound_numbers<Label: Owned + Copy>(marker: Marker<Label>) -> Bool {
  marker.place.x.is_finite() and marker.place.y.is_finite() and marker.size > 0.0
}

// The refusal names a marker, passes over none with a meaningless number, and only blames a number
// that's wrong.
pub spec fn is_fair_to_numbers<Label: Owned + Copy>(
  refusal: MarkerProblem,
  markers: [Marker<Label>],
) -> Bool {
  opaque
  at = match refusal {
    :place_not_finite(index) | :size_not_positive(index) | :outside_shape(index) => index
    :on_segment(index, _) | :same_region(_, index) => index
  }

  at < markers.size
    and every marker in markers[..at] { has_sound_numbers(marker) }
    and (if refusal is :place_not_finite(_) {
      not (markers[at].place.x.is_finite() and markers[at].place.y.is_finite())
    })
    and (if refusal is :size_not_positive(_) { not markers[at].size > 0.0 })
}

pub spec fn edges_along<Label: Owned + Copy>(chain: Chain<Label>) -> [Edge<Label>] {
  range_list(1, chain.points.size)
    .map(i => Edge { from: chain.points[i - 1], to: chain.points[i], label: chain.label })
}

spec fn length(a: Point, b: Point) -> F64 {
  (x, y) = (b.x - a.x, b.y - a.y)
  (x * x + y * y).sqrt()
}

// Twice the triangle's area.
spec fn span(a: Point, b: Point, c: Point) -> F64 {
  ((b.x - a.x) * (c.y - a.y) - (b.y - a.y) * (c.x - a.x)).abs()
}

spec fn longest_side(corners: [Point; 3]) -> F64 {
  [a, b, c] = corners
  max(length(a, b), max(length(b, c), length(c, a)))
}

spec fn middle(corners: [Point; 3]) -> Point {
  [a, b, c] = corners
  Point { x: (a.x + b.x + c.x) / 3.0, y: (a.y + b.y + c.y) / 3.0 }
}

// Each point of the path is joined to the next by a side of a triangle.
pub spec fn follows_edges(path: [Int], triangles: [[Int; 3]]) -> Bool {
  every i in 1..path.size {
    path[i - 1] != path[i]
      and any corners in triangles { corners.has(path[i - 1]) and corners.has(path[i]) }
  }
}

// There's a triangle on at least one side of the edge, and each is on the side that it's said to
// be.
pub spec fn are_beside(flanks: Flanks, from: Int, to: Int, triangles: [[Int; 3]]) -> Bool {
  opaque
  (flanks.left is not none or flanks.right is not none)
    and (if flanks.left is some(left) { is_left_of(triangles, left, from, to) })
    and (if flanks.right is some(right) { is_left_of(triangles, right, to, from) })
}

// A counterclockwise triangle is on the left of each of its sides.
spec fn is_left_of(triangles: [[Int; 3]], triangle: Int, from: Int, to: Int) -> Bool {
  if not 0 <= triangle < triangles.size { return false }
  [a, b, c] = triangles[triangle]
  (a, b) == (from, to) or (b, c) == (from, to) or (c, a) == (from, to)
}

// The path starts at `from`, ends at `to` and goes straight between them. `scale` is the shape's
// largest coordinate. Each point that a segment bends to can bring it near another, so what's
// allowed for bending grows with their number.
pub spec fn runs_along(path: [Int], points: [Point], from: Point, to: Point, scale: F64) -> Bool {
  0 < path.size <= 1 << 56
    and every at in path { 0 <= at < points.size }
    and length(from, points[path[0]]) <= 1e-14 * scale
    and length(to, points[path[path.size - 1]]) <= 1e-14 * scale
    and every i in 1..path.size {
      is_step_along(points[path[i - 1]], points[path[i]], from, to, 1e-13 * scale * F64(path.size))
    }
}

// To within `slack`, the point is in line with the segment, and no nearer its start than the last.
// The length is padded because that of a very short segment underflows to zero.
pub spec fn is_step_along(last: Point, point: Point, from: Point, to: Point, slack: F64) -> Bool {
  opaque
  span(from, to, point) <= slack * (length(from, to) + slack)
    and length(from, point) >= length(from, last) - slack
}

// The corners are counterclockwise, and not in line. No formula in floats could say that, so this
// one term relies on the package's exact test, which exact.tests compares with another.
pub spec fn turns_left(corners: [Int; 3], points: [Point]) -> Bool {
  [a, b, c] = corners
  0 <= a < points.size
    and 0 <= b < points.size
    and 0 <= c < points.size
    and turn(points[a], points[b], points[c]) == 1
}

pub spec fn is_sealed<Label: Owned + Copy>(triangles: [[Int; 3]], chains: [Chain<Label>]) -> Bool {
  every side in 0..3 * triangles.size { is_backed(triangles, chains, side) }
}

// Beyond this side there's a triangle with the same one, or the shape ends. Triangle t has the
// sides 3t, 3t + 1 and 3t + 2.
pub spec fn is_backed<Label: Owned + Copy>(
  triangles: [[Int; 3]],
  chains: [Chain<Label>],
  side: Int,
) -> Bool {
  require 0 <= side < 3 * triangles.size

  (from, to) = (triangles[side / 3][side % 3], triangles[side / 3][(side + 1) % 3])
  is_on_ring(chains, from, to) or any corners in triangles {
    [a, b, c] = corners
    (a, b) == (to, from) or (b, c) == (to, from) or (c, a) == (to, from)
  }
}

// `regions` gives each triangle one of `count` regions, and none of those ends at an unlabeled
// edge.
pub spec fn is_partitioned<Label: Owned + Copy>(
  triangles: [[Int; 3]],
  chains: [Chain<Label>],
  regions: [Int],
  count: Int,
) -> Bool {
  regions.size == triangles.size
    and every region in regions { 0 <= region < count }
    and every side in 0..3 * triangles.size { is_joined(triangles, chains, regions, side) }
}

// The side is labeled, or beyond it there's a triangle of the same region.
pub spec fn is_joined<Label: Owned + Copy>(
  triangles: [[Int; 3]],
  chains: [Chain<Label>],
  regions: [Int],
  side: Int,
) -> Bool {
  require 0 <= side < 3 * triangles.size and regions.size == triangles.size

  (from, to) = (triangles[side / 3][side % 3], triangles[side / 3][(side + 1) % 3])
  is_on_chain(chains, from, to) or any other in 0..triangles.size {
    is_left_of(triangles, other, to, from) and regions[other] == regions[side / 3]
  }
}

// The two points are neighbors on a chain of the outline or a hole.
pub spec fn is_on_ring<Label: Owned + Copy>(chains: [Chain<Label>], a: Int, b: Int) -> Bool {
  any chain in chains {
    chain.segment.feature is not :line(_) and has_link(chain.points, a, b)
  }
}

spec fn has_link(path: [Int], a: Int, b: Int) -> Bool {
  any i in 1..path.size {
    (path[i - 1], path[i]) == (a, b) or (path[i - 1], path[i]) == (b, a)
  }
}

// No angle is under `degrees`, to one part in 10^12. Sines will do, since a triangle's smallest
// angle also has its smallest sine.
pub spec fn has_angle(corners: [Point; 3], degrees: F64) -> Bool {
  opaque
  [a, b, c] = corners
  sine = degrees.to_radians().sin() * (1.0 - 1e-12)
  span(a, b, c) / (length(a, b) * length(c, a)) >= sine
    and span(b, c, a) / (length(b, c) * length(a, b)) >= sine
    and span(c, a, b) / (length(c, a) * length(b, c)) >= sine
}

// No side is longer than the size that's wanted at a corner or the centroid, to one part in 10^12.
pub spec fn has_size(corners: [Point; 3], size_at: pure fn(Point) -> F64) -> Bool {
  opaque
  [a, b, c] = corners
  needed = longest_side(corners) / (1.0 + 1e-12)
  size_at(a) >= needed
    and size_at(b) >= needed
    and size_at(c) >= needed
    and size_at(middle(corners)) >= needed
}

// No side is longer than `size`, to one part in 10^12.
pub spec fn is_within(corners: [Point; 3], size: F64) -> Bool {
  opaque
  size >= longest_side(corners) / (1.0 + 1e-12)
}

// The triangle meets the sizing function, and the size of its region's marker if there is one.
pub spec fn is_small_enough<Label: Owned + Copy>(
  made: Mesh<Label>,
  triangle: Size,
  markers: [Marker<Label>],
  size_at: pure fn(Point) -> F64,
) -> Bool {
  (corners, region) = (made.corners(triangle), made.triangle_regions[triangle])
  has_size(corners, size_at)
    and (if 0 <= region < markers.size { is_within(corners, markers[region].size) })
}

// The triangle is too small or too flat to divide, or it's waiting for an edge of a chain that is.
pub spec fn is_beyond_floats<Label: Owned + Copy>(
  corners: [Point; 3],
  points: [Point],
  triangles: [[Int; 3]],
  chains: [Chain<Label>],
  scale: F64,
) -> Bool {
  is_tiny_or_flat(corners, scale) or any side in 0..3 * triangles.size {
    beside = triangles[side / 3]
    (a, b, c) = (beside[side % 3], beside[(side + 1) % 3], beside[(side + 2) % 3])
    is_on_chain(chains, a, b)
      and 0 <= a < points.size
      and 0 <= b < points.size
      and 0 <= c < points.size
      and is_stuck_in_way([points[a], points[b], points[c]], corners, scale)
  }
}

pub spec fn is_on_chain<Label: Owned + Copy>(chains: [Chain<Label>], a: Int, b: Int) -> Bool {
  any chain in chains { has_link(chain.points, a, b) }
}

// The point is on no side or line. A pinned point is on a line of no length.
pub spec fn is_free<Label: Owned + Copy>(chains: [Chain<Label>], point: Int) -> Bool {
  every chain in chains { not chain.points.has(point) }
}

pub spec fn is_tiny_or_flat(corners: [Point; 3], scale: F64) -> Bool {
  opaque
  longest_side(corners) <= 3e-12 * scale or is_flat(corners, scale)
}

spec fn is_flat(corners: [Point; 3], scale: F64) -> Bool {
  span(corners[0], corners[1], corners[2]) <= 1e-14 * scale * longest_side(corners)
}

// The first side of `beside` is too short to split, or `beside` is too flat for that. And the side
// has to be split before the other triangle can have a point at its circumcenter, as that point
// would crowd it or be cut off by it.
pub spec fn is_stuck_in_way(beside: [Point; 3], corners: [Point; 3], scale: F64) -> Bool {
  opaque
  (a, b) = (beside[0], beside[1])
  (start, center) = (middle(corners), circumcenter(corners))
  (length(a, b) <= 3e-12 * scale or is_flat(beside, scale))
    and ((a.x - center.x) * (b.x - center.x) + (a.y - center.y) * (b.y - center.y) < 0.0
      or (turn(a, b, start) != turn(a, b, center)
        and turn(start, center, a) != turn(start, center, b)))
}
