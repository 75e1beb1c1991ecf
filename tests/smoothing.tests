// Where smoothing puts the free points.

import trimesh { Domain, Limits, Marker, Mesh, Point, any_size }
import ./checked { checked_with_smoothing }
import ./measures { largest_angles, length, obtuse_count, smallest_in }
import ./shapes { bar, box, copper, limits, marker, shape, steel }
import ./survey { crowded_count, free_places }

fn smoothed(domain: Domain<Int>, size: F64, passes: Int, markers: [Marker<Int>] = []) -> Mesh<Int> {
  (_, mesh) = checked_with_smoothing(domain, markers, limits(25, 20_000, passes), _ => size)
  expect mesh.flaws == []
  mesh
}

fn expect_free_at(mesh: Mesh<Int>, places: [(F64, F64)]) {
  found = free_places(mesh)
  expect found.size == places.size
  for at, (x, y) in places { expect length(found[at], Point(x, y)) < 1e-14 }
}

test "a free point goes to the middle of its neighbors, and stays there" {
  domain = shape([(0, 0), (6, 0), (4, 4), (0, 4)])
  rough = smoothed(domain, 4, 0)
  expect rough.points.size == 9 and rough.triangles.size == 8 and obtuse_count(rough) == 1
  expect_free_at(rough, [(2.9, 2.1)])

  mesh = smoothed(domain, 4, each(1, 2, 50))
  expect_free_at(mesh, [(7.0 / 3.0, 2)])
  expect obtuse_count(mesh) == 0
}

fn ramp(passes: Int) -> Mesh<Int> {
  smoothed(shape([(0, 0), (4, 0), (4, 2), (0, 4)]), 2.5, passes)
}

test "a point sees where the ones before it have gone" {
  expect ramp(0).points.size == 9
  expect_free_at(ramp(0), [(2.5, 1.5), (1, 1)])
  expect_free_at(ramp(1), [(2.6, 1.2), (1.32, 1.24)])
  expect_free_at(ramp(2), [(2.664, 1.248), (1.3328, 1.2496)])
}

test "a billion passes give what 100 do" {
  expect_free_at(ramp(100), [(8.0 / 3.0, 1.25), (4.0 / 3.0, 1.25)])
  expect ramp(each(1_000_000_000, Int.max_value())) == ramp(100)
}

test "the hundredth pass is the last" {
  [fewer, most, more] = [99, 100, 101].map(passes => smoothed(shape(box(0, 0, 4, 3)), 0.5, passes))
    else panic("there are three")
  expect fewer != most and more == most
}

test "there's no smoothing by default, or for a negative number of passes" {
  domain = shape(box(0, 0, 4, 3))
  plain = trimesh.generate(domain, Limits { min_angle: 25, max_points: 20_000 }, _ => 0.8)
  expect smoothed(domain, 0.8, each(0, -1, Int.min_value())) == plain
}

test "a pinned point stays" {
  domain = shape(box(0, 0, 4, 4), lines: [[(1, 1), (1, 1)]])
  expect_free_at(smoothed(domain, 3, 0), [(2.5, 1.5)])

  mesh = smoothed(domain, 3, 3)
  expect_free_at(mesh, [(13.0 / 6.0, 1.5)])
  expect mesh.points.size == 10 and mesh.points.has(Point(1, 1))
}

test "one pass mends most obtuse triangles, by either call" {
  domain = shape(box(0, 0, 4, 3))
  (rough, mesh) = (smoothed(domain, 0.8, 0), smoothed(domain, 0.8, 1))
  expect mesh.points.size == 60 and mesh.triangles.size == 90
  expect obtuse_count(rough) == 11 and obtuse_count(mesh) == 2
  expect trimesh.generate(domain, limits(25, 20_000, passes: 1), _ => 0.8) == mesh
}

test "a graded square has no obtuse triangle until it's smoothed" {
  square = shape(box(0, 0, 4, 4))
  (rough, mesh) = checked_with_smoothing(square, [], limits(25, 20_000, passes: 3), point => {
    0.05 + length(point, Point(0, 0)) / 5.0
  })

  expect rough.points.size == 296 and rough.triangles.size == 534 and obtuse_count(rough) == 0
  expect obtuse_count(mesh) == 228 and mesh.flaws == []
  expect smallest_in(mesh) >= 33.0 and largest_angles(mesh).all(degrees => degrees <= 99.0)
}

test "scaling by a power of two scales each point exactly, and changes nothing else" {
  mesh = smoothed(shape([(0, 0), (6, 0), (4, 4), (0, 4)]), 1, 3)
  scaled = smoothed(shape([(0, 0), (6144, 0), (4096, 4096), (0, 4096)]), 1024, 3)
  expect mesh.points.size == 62 and mesh.triangles.size == 99
  expect scaled.triangles == mesh.triangles and scaled.chains == mesh.chains
  expect scaled.points == mesh.points.map(point => point * 1024)
}

fn smoothed_bar(markers: [Marker<Int>], passes: Int) -> Mesh<Int> {
  smoothed(bar(), F64.infinity(), passes, markers)
}

test "each triangle keeps its material, and each region its area" {
  markers = [marker(3, 1, steel, 0.4), marker(0.5, 1, copper)]
  (rough, mesh) = (smoothed_bar(markers, 0), smoothed_bar(markers, 3))
  expect mesh.points.size == 129 and mesh.triangles.size == 216
  expect obtuse_count(rough) == 23 and obtuse_count(mesh) == 14
  expect mesh.points.size - free_places(mesh).size == 47
  expect mesh.regions.map(region => (region.material, region.area))
    == [(some(steel), 6.0), (some(copper), 2.0)]
  expect every triangle in 0..216 { mesh.material(triangle) == rough.material(triangle) }
}

test "a mesh with no free point stays as it is" {
  mesh = smoothed_bar([], 5)
  expect mesh.points.size == 6 and mesh.triangles.size == 4 and mesh == smoothed_bar([], 0)
}

test "what's refused without smoothing is refused with it" {
  expect smoothed_bar([marker(1, 1, steel)], each(0, 5)) fails :on_segment(0, _)
  expect smoothed(shape([(0, 0), (2, 2), (2, 0), (0, 2)]), 1, 5) fails :sides_cross(_, _)
}

test "a triangle that the budget left poor doesn't become a sliver" {
  domain = shape(box(0, 0, 4, 2), lines: [[(1, 1), (1.01, 1)]])
  (rough, mesh) = checked_with_smoothing(domain, [], limits(25, 100, passes: 3), _ => 0.2)
  expect smallest_in(rough).to_fixed(3) == "9.167" and smallest_in(mesh) >= smallest_in(rough)
  expect crowded_count(rough) == 0 and crowded_count(mesh) == 0
  expect free_places(rough).size == 66
  expect free_places(mesh).count(place => not rough.points.has(place)) > 33
}

test "points stay where moving would make a skinny triangle skinnier" {
  domain = shape(box(0, 0, 10, 10), lines: [[(2, 7), (3, 7)]])
  (rough, mesh) = checked_with_smoothing(domain, [], limits(30, 11, passes: 1), any_size)
  expect free_places(rough).map(place => "{place.x.to_fixed(4)}, {place.y.to_fixed(4)}")
    == ["2.5000, 3.0714", "2.5000, 5.0675"]
  expect smallest_in(rough).to_fixed(2) == "10.31" and mesh == rough
}

test "a budget that's just enough is smoothed as one with a point to spare is" {
  domain = shape([(0, 0), (6, 0), (4, 4), (0, 4)])
  (_, mesh) = checked_with_smoothing(domain, [], limits(25, 62, passes: 3), _ => 1)
  (_, roomy) = checked_with_smoothing(domain, [], limits(25, 63, passes: 3), _ => 1)
  expect mesh.points.size == 62 and mesh.flaws == [] and crowded_count(mesh) == 0
  expect smallest_in(mesh).to_fixed(2) == "29.94" and mesh == roomy
}

test "a point stays if its average would make an edge too long for the region" {
  (domain, markers) = (shape(box(0, 0, 4, 3)), [marker(0.5, 0.25, steel, 2.5)])
  mesh = smoothed(domain, F64.infinity(), each(0, 1), markers)
  expect mesh.points.size == 9
  expect_free_at(mesh, [(1.5625, 1.5)])
}
