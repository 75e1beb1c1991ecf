// Angles, sizes and the budget, on shapes with no sharp corners.

import trimesh { Domain, Point, any_size }
import ./checked { checked }
import ./measures { length, smallest_angle }
import ./shapes { box, limits, shape }

fn square() -> Domain<Int> { shape(box(0, 0, 1, 1)) }

fn bracket() -> Domain<Int> {
  shape(
    [(0, 0), (3, 0.1), (3, 1), (1.1, 1), (1, 3), (0, 3)],
    [box(0.3, 0.3, 0.35, 0.9)],
    [[(0.5, 1.2), (0.6, 2.9)], [(1.5, 0.5), (3, 0.6)]],
  )
}

test "every triangle meets the limits when there are points enough" {
  size = each(F64.infinity(), 0.2)
  expect checked(bracket(), limits(each(0.0, 20.0, 30.0), 5000), _ => size).flaws == []
}

test "a shape that meets the limits exactly gets no more points" {
  expect checked(square(), limits(45, 100), _ => F64(2).sqrt()).points.size == 4
}

test "the mesh is fine only where the sizing function asks" {
  mesh = checked(square(), limits(25, 5000), point => 0.02 + 0.5 * point.x)
  expect mesh.flaws == []
  expect mesh.points.count(point => point.x < 0.2) > 8 * mesh.points.count(point => point.x > 0.5)
}

test "each part of a divided side keeps its label" {
  mesh = checked(square(), limits(25, 5000), _ => 0.4)
  right = mesh.labeled_edges().filter(edge => edge.label == 1)
  expect right.map(edge => mesh.points[edge.to]) == [0.25, 0.5, 0.75, 1.0].map(y => Point(1, y))
}

test "a short budget is spent to the last point, and no further" {
  for max_points in 14..80 {
    mesh = checked(bracket(), limits(30, max_points), _ => 0.2)
    expect mesh.points.size == max_points and not mesh.flaws.is_empty()
  }
}

test "a short budget is spread evenly" {
  mesh = checked(square(), limits(25, 300), _ => 1e-300)
  for [a, b, _] in mesh.triangles { expect 0.03 < length(mesh.points[a], mesh.points[b]) < 0.13 }
}

test "a short budget is spread evenly even if the size is the smallest float" {
  mesh = checked(square(), limits(25, 300), _ => 5e-324)
  for [a, b, _] in mesh.triangles { expect 0.03 < length(mesh.points[a], mesh.points[b]) < 0.13 }
}

test "an angle that's out of reach doesn't spoil what's within reach" {
  mesh = checked(bracket(), limits(each(40.0, 60.0), 1500), _ => 0.2)
  expect not mesh.flaws.is_empty()
  for flaw in mesh.flaws {
    expect flaw.reason == :point_budget and not flaw.is_too_large
    expect smallest_angle(mesh.corners(flaw.triangle)) > 15.0
  }
}

test "refining stops where floats run out of digits" {
  mesh = checked(square(), limits(25, 5000), point => 1e-30 + point.distance(Point(1, 1)))
  expect not mesh.flaws.is_empty() and mesh.flaws.all(flaw => flaw.reason == :precision)
}

test "a tiny hole in a large plate is graded up to it" {
  hole = [(0.3, 0.3), (0.3 + 1e-10, 0.3 + 3e-11), (0.3 + 2e-11, 0.3 + 3e-11)]
  expect checked(shape(box(0, 0, 1, 1), [hole]), limits(28, 5000), any_size).flaws == []
}

test "the units and the origin don't matter" {
  (unit, origin) = each((1e-50, 0.0), (1e49, 0.0), (0.01, 5e6))
  strip = shape(box(origin, origin, origin + 7.0 * unit, origin + unit))
  expect checked(strip, limits(30, 5000), _ => 0.4 * unit).flaws == []
}

test "an angle or a size that means nothing is refused" {
  expect checked(square(), limits(each(-1.0, 60.5, F64.nan()), 99), any_size) fails :bad_angle(_)
  size = each(0.0, -1.0, F64.nan())
  expect checked(square(), limits(20, 99), point => if point.x == 0.5 {
    size
  } else {
    0.3
  }) fails :bad_size(_, _)
}

test "the sizing function is only asked about the domain" {
  ring = shape(box(0, 0, 3, 3), [box(1, 1, 2, 2)])
  mesh = checked(ring, limits(25, 5000), point => {
    from_middle = max((point.x - 1.5).abs(), (point.y - 1.5).abs())
    if 0.5 <= from_middle <= 1.5 { 0.3 } else { F64.nan() }
  })

  expect mesh.flaws == []
}
