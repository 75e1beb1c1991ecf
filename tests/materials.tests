// Markers that give regions their materials, and those that are refused.

import trimesh { Domain, Limits, Marker, Mesh, Point, Region, SegmentId, any_size }
import ./checked { checked, checked_with_markers }
import ./flanks { flanks_of }
import ./shapes { Corners, bar, box, copper, limits, marker, shape, steel }

const lagging = 3
const clay = 4
const rock = 5
const metals = [marker(3, 1, steel), marker(0.5, 1, copper)]

fn pipe() -> Domain<Int> {
  closed: Corners = box(1, 1, 5, 5) + [(1, 1)]
  shape(box(0, 0, 6, 6), [box(2, 2, 4, 4)], [closed])
}

fn marked(domain: Domain<Int>, markers: [Marker<Int>]) -> Mesh<Int> {
  checked_with_markers(domain, markers, limits(25, 20_000), any_size)
}

fn region(material: Int?, area: F64) -> Region<Int> { Region { area, material } }

// Returns the materials on the left and right of each edge that has the label.
fn materials_beside(mesh: Mesh<Int>, label: Int) -> List<(Int?, Int?)> {
  flanks_of(mesh, label).map(beside => {
    (
      mesh.material(beside.left else panic("it's a line")),
      mesh.material(beside.right else panic("it's a line")),
    )
  })
}

test "a bar of two metals has the same mesh as without markers, and its regions in their order" {
  (mesh, plain) = (marked(bar(), metals), checked(bar(), limits(25, 20_000), any_size))
  expect mesh.points.size == 6 and mesh.triangles.size == 4
  expect mesh.points == plain.points and mesh.triangles == plain.triangles
  expect mesh.regions == [region(steel, 6), region(copper, 2)]
  expect flanks_of(mesh, each(0..4)).all(beside => beside.left is not none and beside.right is none)
}

test "the metal on a line's left depends on which way it's drawn" {
  expect materials_beside(marked(bar(), metals), -1) == [(copper, steel)]
  expect materials_beside(marked(bar([(1, 2), (1, 0)]), metals), -1) == [(steel, copper)]
}

test "a region with no marker has no material, and comes after those with one" {
  expect marked(pipe(), [marker(1.5, 1.5, lagging)]).regions
    == [region(lagging, 12), region(none, 20)]
}

test "a marker outside the outline or in a hole is refused" {
  (x, y) = each((3.0, 3.0), (7.0, 3.0), (1e60, 0.0), (-1.7e308, 1.7e308))
  expect marked(pipe(), [marker(1.5, 1.5, lagging), marker(x, y, clay)]) fails :outside_shape(1)
}

test "a marker on a side or a line is refused" {
  (x, y) = each((0.0, 3.0), (1.0, 3.0), (2.0, 2.0))
  expect marked(pipe(), [marker(1.5, 1.5, lagging), marker(x, y, clay)]) fails :on_segment(1, _)
}

test "a marker is on a line even if one region is on both sides, and the line is named" {
  crack = SegmentId { feature: :line(0), index: 0 }
  markers = [marker(1, each(0.5, 1.0, 1.5), steel)]
  expect marked(bar([(1, 0.5), (1, 1.5)]), markers) fails trimesh.MarkerProblem.on_segment(0, crack)
}

test "a marker whose place isn't finite is refused" {
  bad = each(F64.nan(), F64.infinity(), -F64.infinity())
  (x, y) = each((bad, 1.0), (0.5, bad))
  expect marked(bar(), [metals[0], marker(x, y, copper)]) fails :place_not_finite(1)
}

test "regions that touch at a point may have the same material" {
  quartered = shape(box(0, 0, 2, 2), lines: [[(0, 0), (2, 2)], [(2, 0), (0, 2)]])
  mesh = marked(quartered, [marker(1, 0.5, clay), marker(1, 1.5, clay)])
  expect mesh.regions == [region(clay, 1), region(clay, 1), region(none, 1), region(none, 1)]
  for (label, expected) in [(0, 0), (2, 1)] {
    expect flanks_of(mesh, label)
      .all(beside => beside.left is some(inside) and mesh.triangle_regions[inside] == expected)
  }
}

test "a border that stops short is found out, whatever the materials" {
  leaky = bar([(1, 0), (1, 1.999)])
  expect marked(leaky, [metals[0], marker(0.5, 1, each(copper, steel))]) fails :same_region(0, 1)

  mesh = marked(leaky, metals[..1])
  expect mesh.regions.size == 1 and (mesh.regions[0].area - 8.0).abs() < 1e-14
  expect materials_beside(mesh, -1).all(pair => pair == (steel, steel))
}

test "a pinned point is no obstacle to a marker" {
  x = each(0.5, 3.5)
  pinched = shape(box(0, 0, 4, 4), [[(2, 0), (3, 2), (2, 4), (1, 2)]], [[(x, 2), (x, 2)]])
  mesh = marked(pinched, [marker(x, 2, rock)])
  expect mesh.regions == [region(rock, 6), region(none, 6)]
  for triangle in 0..mesh.triangles.size {
    is_on_that_side = mesh.corners(triangle).all(corner => (corner.x - 2.0) * (x - 2.0) >= 0.0)
    expect (mesh.material(triangle) == rock) == is_on_that_side
  }
}

test "a shape that's invalid is refused as it is without markers" {
  markers = [marker(F64.nan(), 1, steel)]
  expect marked(bar([(1, 0), (1, 3)]), markers) fails :outside(_)
  expect marked(bar([(9, 9), (9, 9)]), markers) fails :outside(_)
  expect checked_with_markers(bar(), markers, limits(25, 5), any_size) fails :over_budget(5)
  expect checked_with_markers(bar(), markers, limits(61, 99), any_size) fails :bad_angle(_)
}

test "a material may be of any type, even an optional one" {
  domain = Domain<Text?> {
    outline: trimesh.ring<Text?>([Point(0, 0), Point(1, 0), Point(0, 1)], none),
  }

  markers = [Marker<Text?> { place: Point(0.2, 0.2), material: none }]
  mesh =
    trimesh.generate_with_markers(domain, markers, Limits { min_angle: 0, max_points: 3 }, any_size)
  expect mesh.material(0) is some(material) and material is none
}

// The top side passes through (1, 4/3).
test "a border that's rounded short joins two regions, and one that's rounded long is refused" {
  [exact, short, long] = [4.0 / 3.0, 1.333333, 1.333334].map(y => {
    shape([(0, 0), (3, 0), (3, 2), (0, 1)], lines: [[(1, 0), (1, y)]])
  }) else panic("there are three")

  markers = [marker(0.5, 0.5, clay)]
  expect_regions(marked(exact, markers), [region(clay, 7.0 / 6.0), region(none, 10.0 / 3.0)])
  expect_regions(marked(short, markers), [region(clay, 4.5)])
  expect marked(short, markers + [marker(2, 0.5, rock)]) fails :same_region(0, 1)
  expect marked(long, markers) fails :outside(SegmentId { feature: :line(0), index: 0 })
}

fn expect_regions(mesh: Mesh<Int>, expected: [Region<Int>]) {
  expect mesh.regions.map(each => each.material) == expected.map(each => each.material)
  for at, each in expected { expect (mesh.regions[at].area - each.area).abs() < 1e-14 }
}

fn with_bad_sizing(x: F64, size: F64) -> Mesh<Int> {
  markers = [marker(x, 1, steel, size)]
  checked_with_markers(shape(box(0, 0, 4, 4)), markers, limits(25, 20_000), _ => -1)
}

test "a marker is refused for its first fault, and before the sizing function is" {
  left_side = SegmentId { feature: :outline, index: 3 }
  expect with_bad_sizing(F64.nan(), 0) fails :place_not_finite(0)
  expect with_bad_sizing(0, 0) fails :size_not_positive(0)
  expect with_bad_sizing(0, 1) fails trimesh.MarkerProblem.on_segment(0, left_side)
  expect with_bad_sizing(5, 1) fails :outside_shape(0)
  expect with_bad_sizing(1, 1) fails :bad_size(_, _)
}
