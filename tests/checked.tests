// The calls through which tests make meshes, so that every mesh is checked against every rule.

import trimesh { Domain, Limits, Marker, Mesh, Point }
import ./rules { expect_rules, expect_unspoiled }

// Meshes a shape, and checks the result before returning it.
pub fn checked(shape: Domain<Int>, limits: Limits, size_at: pure fn(Point) -> F64) -> Mesh<Int> {
  mesh = trimesh.generate(shape, limits, size_at)
  expect_rules(shape, [], limits, size_at, mesh)
  mesh
}

pub fn checked_with_markers(
  shape: Domain<Int>,
  markers: [Marker<Int>],
  limits: Limits,
  size_at: pure fn(Point) -> F64,
) -> Mesh<Int> {
  mesh = trimesh.generate_with_markers(shape, markers, limits, size_at)
  expect_rules(shape, markers, limits, size_at, mesh)
  mesh
}

// Meshes a shape with smoothing, and checks the result against the rules and against the mesh
// without it. Returns that one first.
pub fn checked_with_smoothing(
  shape: Domain<Int>,
  markers: [Marker<Int>],
  limits: Limits,
  size_at: pure fn(Point) -> F64,
) -> (Mesh<Int>, Mesh<Int>) {
  mesh = trimesh.generate_with_markers(shape, markers, limits, size_at)
  rough =
    trimesh.generate_with_markers(shape, markers, Limits { ..limits, smoothing_passes: 0 }, size_at)
  expect_rules(shape, markers, limits, size_at, mesh)
  expect_unspoiled(shape, limits.min_angle, rough, mesh)
  (rough, mesh)
}
