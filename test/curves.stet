// Meshes finely drawn curves that lie along one long segment, and prints how long each took.

import random
import trimesh { Domain, Limits, Line, Point, any_size }
import ./timing { Allowance, WrongMesh, compare_times }

const box = [Point(-2, -1), Point(2, -1), Point(2, 1), Point(-2, 1)]

fn main() {
  (fine, coarse, corner) = (hump(100_000), hump(50_000), [Point(0, 0)])
  count = run("a hump", outline(fine), outline(fine + corner), 25)
  if not 230_000 < count < 234_000 { fail WrongMesh { name: "a hump" } }
  _ = run("a hump at no angle", outline(coarse), outline(coarse + corner), 0)
  _ = run("a hump as a hole", hole(coarse), hole(coarse + corner), 25)

  // Whatever the curves on one side of a line or on both, the line adds little to their time.
  axis = Line { points: [Point(-1.1, 0), Point(1.1, 0)], label: 1 }
  for seed in 0..12 {
    var rng = random.new(seed)
    banks = [1.0, -1.0][..1 + seed % 2].map(side => bank(edit rng, side))
    plain = Domain { outline: trimesh.ring(box, 0), lines: banks }
    _ = run(
      "a line by the curves of seed {seed}",
      Domain { ..plain, lines: banks + [copy axis] },
      plain,
      0,
    )
  }
}

// Returns a shallow curve to one side of the x axis, which may bulge toward it, away, or both.
fn bank(edit rng: random.Rng, side: F64) -> Line<Int> {
  (height, pace, phase) = (0.002 + 0.05 * rng.float(), 3.0 * rng.float(), 6.3 * rng.float())
  points = curve(15_000 + rng.below(15_000), x => side * height * (1.1 + (pace * x + phase).sin()))
  Line { points, label: 1 }
}

// `shape` may take three times as long as `easy`. Returns the number of points.
fn run(name: Str, shape: Domain<Int>, easy: Domain<Int>, min_angle: F64) -> Int {
  limits = Limits { min_angle, max_points: 1_000_000 }
  (_, mesh) = compare_times(
    name,
    Allowance { factor: 3 },
    () => trimesh.generate(easy, limits, any_size),
    () => trimesh.generate(shape, limits, any_size),
  )

  if not mesh.flaws.all(flaw => flaw.reason is :sharp_corner(_)) { fail WrongMesh { name } }
  mesh.points.size
}

fn hump(sides: Size) -> List<Point> { curve(sides, x => 0.1 * (1.0 - x * x)) }

fn curve(sides: Size, height_at: fn(F64) -> F64) -> List<Point> {
  List.filled_by(sides + 1, i => {
    x = 2.0 * F64(i) / F64(sides) - 1.0
    Point(x, height_at(x))
  })
}

fn outline(corners: [Point]) -> Domain<Int> { Domain { outline: trimesh.ring(corners, 0) } }

fn hole(corners: [Point]) -> Domain<Int> {
  Domain { outline: trimesh.ring(box, 0), holes: [trimesh.ring(corners, 1)] }
}
