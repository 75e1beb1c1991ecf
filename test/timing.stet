// What the scripts share. It has no main, so it isn't run as one of them.

import trimesh { Mesh }

pub data WrongMesh { name: Text }
pub data TooSlow { name: Text }

// A call may take `factor` times as long as an easier one. Other work on the machine can double a
// time, so each is the best of the rounds so far, and a miss is tried again while rounds are left.
pub data Allowance { factor: Int, min_rounds: Int = 1, max_rounds: Int = 4 }

// Times the two calls in turn, prints how long they took, and returns their meshes.
pub fn compare_times<E>(
  name: Str,
  allowance: Allowance,
  easy: fn() -> Mesh<Int> fails E,
  hard: fn() -> Mesh<Int> fails E,
) -> (Mesh<Int>, Mesh<Int>) {
  var usual = 1h, taken = 1h
  for round in 1..=allowance.max_rounds {
    start = Clock.monotonic()
    easy_mesh = easy()
    between = Clock.monotonic()
    mesh = hard()
    taken = min(taken, Clock.monotonic() - between)
    usual = min(usual, between - start)
    if round < allowance.min_rounds { continue }

    Console.print("{name}: {mesh.points.size} points in {taken}, against {usual}")
    if taken <= usual * allowance.factor { return (easy_mesh, mesh) }
  }

  fail TooSlow { name }
}
