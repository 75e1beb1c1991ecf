// Where the points of a short budget go.

import random
import trimesh { Domain, Flaw, Marker, Mesh, Point, any_size }
import ./checked { checked, checked_with_markers }
import ./measures { angle, circle_center, length, longest_side, smallest_angle }
import ./shapes { Corners, box, limits, marker, shape }
import ./survey { facing_labels, is_in_way, region_size }

// The line is less than a millionth from the top side.
fn hairline(others: [Corners] = []) -> Domain<Int> {
  shape([(0, 0), (3, 0), (3, 1), (0, 2)], lines: others + [[(1, 1.666666), (2, 1.333333)]])
}

test "a hairline gap costs few points if no angle is asked for" {
  mesh = checked(hairline(), limits(0, 200_000), _ => 0.1)
  expect mesh.flaws == [] and mesh.points.size == 1207
}

test "a hairline gap doesn't take the points that the rest of the shape needs more" {
  mesh = checked(hairline(), limits(0.01, 2500), _ => 0.1)
  expect mesh.flaws == []
}

test "one more point goes to the worst triangle, or to a segment in its way" (seed: u32) {
  var rng = random.new(seed)
  scribble: Corners = List.filled_by(4, _ => (3.0 * rng.float(), rng.float()))
  (min_angle, size) = (each(0.0, 1e-4, 25.0), 0.02 + 0.1 * rng.float())
  (domain, max_points) = (hairline([scribble]), 11 + rng.below(150))
  before = checked(domain, limits(min_angle, max_points), _ => size)
  after = checked(domain, limits(min_angle, max_points + 1), _ => size)
  expect_worst_mended(before, after, min_angle, size)
}

test "a region's size counts toward which triangle is worst" (seed: u32) {
  var rng = random.new(seed)
  domain = shape(box(0, 0, 3, 1), lines: [[(1, 0), (0.8, 1)], [(2, 0), (2.3, 1)]])
  markers = [0.5, 2.5].map(x => marker(x, 0.5, 0, 0.01 + 0.1 * rng.float()))
  (size, max_points) = (0.02 + 0.2 * rng.float(), 8 + rng.below(150))
  before = checked_with_markers(domain, markers, limits(25, max_points), _ => size)
  after = checked_with_markers(domain, markers, limits(25, max_points + 1), _ => size)
  expect_worst_mended(before, after, 25, size, markers)
}

test "an edge is only split for being crowded when no triangle is waiting" (seed: u32) {
  var rng = random.new(seed)
  path: Corners = List.filled_by(3, _ => (rng.float(), rng.float()))
  (domain, min_angle) = (shape(box(0, 0, 1, 1), lines: [path]), 25.0 * rng.float())
  var before = checked(domain, limits(min_angle, 7), any_size)
  for max_points in 8..40 {
    after = checked(domain, limits(min_angle, max_points), any_size)
    if after.points.size < max_points { break }
    if before.flaws.any(flaw => flaw.reason == :point_budget) {
      expect_worst_mended(before, after, min_angle, F64.infinity())
    } else {
      expect facing_labels(before).any(([p, q, tip]) => {
        angle(tip, p, q) > 90.0 and angle(after.points[max_points - 1], p, q) > 179.9
      })
    }

    before = after
  }
}

test "a triangle whose way has been cleared goes before a crowded edge" {
  path: Corners = [
    (0.5000003, 0.50000000000001),
    (0.5, 0.5),
    (0.5000004, 0.50000000000001),
    (0.5, 0.50000000000006),
    (0.5000002, 0.50000000000001),
  ]

  domain = shape(box(-1, -1, 1, 1), lines: [path])
  meshes = List.filled_by(180, extra => checked(domain, limits(5, 20 + extra), any_size))
  for at, before in meshes[..179] {
    waiting = before.flaws.filter(flaw => flaw.reason == :point_budget)
    expect waiting.is_empty() or waiting.any(flaw => is_for(before, flaw, meshes[at + 1]))
  }
}

// `after` has a budget of one more point.
fn expect_worst_mended(
  before: Mesh<Int>,
  after: Mesh<Int>,
  min_angle: F64,
  size: F64,
  markers: [Marker<Int>] = [],
) {
  expect after.points[..before.points.size] == before.points

  waiting = before.flaws.filter(flaw => flaw.reason == :point_budget)
  misses = waiting.map(flaw => {
    wanted = min(size, region_size(before, markers, flaw.triangle))
    miss(before.corners(flaw.triangle), min_angle, wanted)
  })

  worst = misses.max() else panic("the budget is short")
  expect any at, flaw in waiting { misses[at] > 0.999 * worst and is_for(before, flaw, after) }
}

// Halving a size is exact, and leaves the triangles in the same order.
test "sizes that are out of reach count only by their ratios, in any units" (seed: u32) {
  var rng = random.new(seed)
  power = rng.below(330) - 165
  unit = F64(1).ldexp(power)
  domain = shape([(0, 0), (3.0 * unit, 0), (2.0 * unit, unit), (0, 2.0 * unit)])
  [small, smaller] = [power - 30, rng.below(1000 + power) - 1074].map(exponent => {
    checked(
      domain,
      limits(0, 60),
      at => F64(1).ldexp(exponent + if at.x < unit { 0 } else { 1 }),
    ).points
  }) else panic("there are two")

  expect small == smaller
}

fn miss(corners: [Point; 3], min_angle: F64, size: F64) -> F64 {
  skinniness = min_angle.to_radians().sin() / smallest_angle(corners).to_radians().sin()
  max(skinniness, longest_side(corners) / size)
}

// Says whether the point that `after` has added is one that would mend the flaw.
fn is_for(before: Mesh<Int>, flaw: Flaw, after: Mesh<Int>) -> Bool {
  (added, corners) = (before.points.size, before.corners(flaw.triangle))
  for chain in after.chains {
    at = chain.points.find(added) else continue
    ends = [chain.points[at - 1], chain.points[at + 1]]
    return ends.all(end => before.triangles[flaw.triangle].has(end))
      or is_in_way(before.points[ends[0]], before.points[ends[1]], corners)
  }

  center = circle_center(corners)
  length(center, after.points[added]) < 1e-3 * length(center, corners[0])
}
