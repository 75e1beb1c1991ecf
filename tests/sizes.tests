// The sizes that markers give to their regions.

import random
import trimesh { Marker, Mesh, Point, any_size }
import ./checked { checked, checked_with_markers }
import ./measures { longest_side }
import ./shapes { Corners, bar, box, copper, limits, marker, polar, shape, steel }

fn sized_bar(copper_size: F64, max_points: Size = 20_000) -> Mesh<Int> {
  markers = [marker(3, 1, steel), marker(0.5, 1, copper, copper_size)]
  checked_with_markers(bar(), markers, limits(25, max_points), any_size)
}

fn longest_in(mesh: Mesh<Int>, material: Int) -> F64 {
  var longest = 0.0
  for triangle in 0..mesh.triangles.size {
    if mesh.material(triangle) == material {
      longest = max(longest, longest_side(mesh.corners(triangle)))
    }
  }

  longest
}

test "a size refines its own region, and not the next" {
  mesh = sized_bar(0.1)
  expect mesh.flaws == [] and mesh.points.size < 1000
  expect longest_in(mesh, copper) <= 0.1 and longest_in(mesh, steel) > 0.5
}

test "a triangle isn't listed for the size of a region that it touches" {
  mesh = sized_bar(0.1, 6)
  expect mesh.flaws.map(flaw => mesh.material(flaw.triangle)) == [copper, copper]
  expect mesh.flaws.all(flaw => flaw.is_too_large and flaw.reason == :point_budget)
}

test "a size that isn't positive is refused" {
  expect sized_bar(each(0.0, -0.0, -1.0, F64.nan(), -F64.infinity())) fails :size_not_positive(1)
}

test "a sharp corner doesn't excuse a region's size, and a smaller sizing function still counts" {
  (size, most) = each((F64.infinity(), 0.2), (0.1, 0.1))
  wedge = shape([(0, 0), (10, 0), (10, 1)])
  mesh = checked_with_markers(wedge, [marker(9, 0.5, steel, 0.2)], limits(25, 20_000), _ => size)
  tip = mesh.points.find(Point(0, 0)) else panic("the tip is kept")
  expect longest_in(mesh, steel) <= most
  expect not mesh.flaws.is_empty() and mesh.flaws.all(flaw => flaw.reason == :sharp_corner(tip))
}

test "one region's size gives the same mesh as that sizing function" {
  (domain, max_points) = (shape([(0, 0), (10, 0), (10, 1)]), each(40, 5000))
  mesh =
    checked_with_markers(domain, [marker(9, 0.5, steel, 0.4)], limits(25, max_points), any_size)
  plain = checked(domain, limits(25, max_points), _ => 0.4)
  expect Mesh { ..mesh, regions: plain.regions } == plain
}

test "a region's size doesn't hide a sizing function that means nothing" {
  markers = [marker(0.5, 0.5, steel, 0.1)]
  expect checked_with_markers(
    shape(box(0, 0, 1, 1)),
    markers,
    limits(25, 99),
    _ => F64.nan(),
  ) fails :bad_size(_, _)
}

test "refinement ends by itself where regions of different sizes meet at sharp corners" (
  seed: u32,
) {
  var rng = random.new(seed), heading = 0.0
  var lines = List<Corners>(), markers = List<Marker<Int>>(), rim: Corners = [polar(1, 0)]
  for material in 0..4 {
    width = 30.0 * F64(10).pow(-2.0 * rng.float())
    (x, y) = polar(0.5, heading + width / 2.0)
    markers.push(marker(x, y, material, [0.04, 0.1, 0.3, F64.infinity()][rng.below(4)]))
    lines.push([(0, 0), polar(1, heading)])
    heading += width
    rim.push(polar(1, heading))
  }

  mesh = checked_with_markers(
    shape(rim + [(0, 0)], lines: lines),
    markers,
    limits(30.0 * rng.float(), 20_000),
    any_size,
  )
  expect mesh.flaws.all(flaw => flaw.reason is :sharp_corner(_))
}
