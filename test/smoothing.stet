// Smooths meshes of a million points, and prints how long that took.

import trimesh { Domain, Limits, Mesh, Point }
import /tests/measures { obtuse_count }
import ./timing { Allowance, WrongMesh, compare_times }

const corners = [Point(-1, -1), Point(1.1, -0.9), Point(0.8, 1), Point(-0.9, 1.2)]

fn main() {
  run("a graded plate", 2_000_000, point => 0.0003 + 0.0056 * point.distance(Point(0, 0)))
  run("a plate that has used up its budget", 1_000_000, _ => 1e-9)
}

// Three passes may double the time.
fn run(name: Str, max_points: Size, size_at: pure fn(Point) -> F64) {
  plate = Domain { outline: trimesh.ring(corners, 0) }
  limits = Limits { min_angle: 25, max_points }
  (rough, mesh) = compare_times(
    "{name}, with 3 passes",
    Allowance { factor: 2 },
    () => trimesh.generate(plate, limits, size_at),
    () => trimesh.generate(plate, Limits { ..limits, smoothing_passes: 3 }, size_at),
  )

  if mesh.points.size < 1_000_000 or not is_evened_out(rough, mesh) { fail WrongMesh { name } }
}

fn is_evened_out(rough: Mesh<Int>, mesh: Mesh<Int>) -> Bool {
  mesh.triangles == rough.triangles
    and mesh.flaws.size <= rough.flaws.size
    and obtuse_count(mesh) < obtuse_count(rough) / 3
}
