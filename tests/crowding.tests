// Obtuse angles that face labeled edges.

import trimesh { Domain, Point, any_size }
import ./checked { checked }
import ./shapes { box, limits, shape }
import ./survey { crowded_count }

fn roof() -> Domain<Int> { shape([(0, 0), (4, 0), (2, 1)]) }

test "a crowded side is split though its triangle meets the limits" {
  mesh = checked(roof(), limits(each(25.0, 5e-324), each(4, 100)), any_size)
  expect mesh.flaws == [] and crowded_count(mesh) == 0
  expect mesh.points[3..] == [Point(2, 0)]
}

test "a crowded side is no flaw, and stays if there's no point to spare or no angle asked for" {
  (min_angle, max_points) = each((25.0, 3), (0.0, 100))
  mesh = checked(roof(), limits(min_angle, max_points), any_size)
  expect mesh.triangles.size == 1 and mesh.flaws == []
}

test "a line that's crowded from both sides is split" {
  kite = shape([(0, 0), (2, -1), (4, 0), (2, 1)], lines: [[(0, 0), (4, 0)]])
  mesh = checked(kite, limits(25, 100), any_size)
  expect mesh.flaws == [] and crowded_count(mesh) == 0 and mesh.chains[4].points.size > 2
}

test "a sharp corner doesn't excuse a crowded side" {
  mesh = checked(shape([(0, 0), (10, 0), (2, 0.2)]), limits(25, 1000), any_size)
  expect mesh.points.size < 100 and crowded_count(mesh) == 0
  expect mesh.flaws.all(flaw => {
    flaw.reason is :sharp_corner(tip) and [Point(0, 0), Point(10, 0)].has(mesh.points[tip])
  })
}

test "a thin layer is left with no crowded edge" {
  coated = shape(box(0, 0, 1, 0.1), lines: [[(0, 0.0999), (1, 0.0999)]])
  mesh = checked(coated, limits(25, 200_000), any_size)
  expect mesh.flaws == [] and mesh.points.size < 50_000 and crowded_count(mesh) == 0
}
