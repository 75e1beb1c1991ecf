// Smoothing where the average of a point's neighbors is no place for it, against a slow model.

import random
import trimesh { Domain, Limits, Marker, Mesh, Point }
import ./checked { checked_with_smoothing }
import ./measures { angle, length, longest_side, smallest_angle }
import ./shapes { Corners, box, marker, shape }
import ./signs { orientation }
import ./survey { is_free, region_size }

// The wanted size grows by `grade` with the distance from a spot in the shape.
data Job {
  domain: Domain<Int>,
  markers: List<Marker<Int>> = [],
  limits: Limits,
  size: F64,
  grade: F64 = 0,
}

fn Job.size_at(self, point: Point) -> F64 { @size + @grade * length(point, Point(1, 1)) }

type Harm = inside_out | skinny | skinnier | too_large | crowding | false_corner

// Says which rule a triangle breaks, now that smoothing has made `mesh` of `rough`.
fn Job.harm(self, rough: Mesh<Int>, mesh: Mesh<Int>, triangle: Int) -> Harm? {
  [a, b, c] = mesh.corners(triangle)
  if [a, b, c] == rough.corners(triangle) { return none }
  if orientation(a, b, c) != 1 { return :inside_out }

  flaw = rough.flaws.first_where(each => each.triangle == triangle)
  smallest = smallest_angle([a, b, c])
  is_skinny = smallest < @limits.min_angle - 1e-11
  sizes = [a, b, c, (a + b + c) / 3].map(place => @size_at(place))
    + [region_size(mesh, @markers, triangle)]
  is_too_large = sizes.any(size => longest_side([a, b, c]) > size * (1.0 + 1e-12))
  if is_skinny and flaw?.is_skinny != true { return :skinny }
  if is_too_large and flaw?.is_too_large != true { return :too_large }

  [i, j, k] = mesh.triangles[triangle]
  sides = [(i, j, k), (j, k, i), (k, i, j)]
  if is_skinny and flaw?.reason is some(:sharp_corner(corner)) {
    (p, q, _) = sides.min_by(((p, q, _)) => length(mesh.points[p], mesh.points[q]))
      else panic("there are three")
    opening = angle(mesh.points[corner], mesh.points[p], mesh.points[q])
    if is_free(mesh, p) or is_free(mesh, q) or smallest < opening / 2.0 { return :false_corner }
  }

  if is_skinny and smallest < smallest_angle(rough.corners(triangle)) * (1.0 - 1e-12) {
    return :skinnier
  }

  is_crowding = sides.any(((p, q, tip)) => {
    is_obtuse(mesh, tip, p, q)
      and not is_obtuse(rough, tip, p, q)
      and mesh.labeled_edges().any(edge => [(p, q), (q, p)].has((edge.from, edge.to)))
  })

  if is_crowding and @limits.min_angle > 0.0 { :crowding } else { none }
}

fn is_obtuse(mesh: Mesh<Int>, tip: Int, p: Int, q: Int) -> Bool {
  angle(mesh.points[tip], mesh.points[p], mesh.points[q]) > 90.000_000_001
}

fn all_triangles(mesh: Mesh<Int>) -> List<Int> { List.filled_by(mesh.triangles.size, at => at) }

// Makes the passes, and returns the mesh with the harm of each move that was left out.
fn Job.sweep(self, rough: Mesh<Int>, is_careful: Bool) -> (Mesh<Int>, List<Harm>) {
  var mesh = rough, avoided = List<Harm>()
  for _ in 0..@limits.smoothing_passes {
    for point in 0..mesh.points.size {
      if not is_free(mesh, point) { continue }
      around = all_triangles(mesh).filter(triangle => mesh.triangles[triangle].has(point))
      joined = Set.of(
        around.flat_map(triangle => mesh.triangles[triangle].filter(other => other != point))
      )
      var sum = Point(0, 0)
      for other in joined { sum = sum + mesh.points[other] }
      before = replace(edit mesh.points[point], sum / F64(joined.size))
      if is_careful
          and around.filter_map(triangle => @harm(rough, mesh, triangle)).first() is some(harm) {
        avoided.push(harm)
        mesh.points[point] = before
      }
    }
  }

  (mesh, avoided)
}

// What the model met on its way.
data Outcome { is_clash: Bool, harms: List<Harm> }

fn expect_as_modeled(job: Job) -> Outcome {
  (rough, mesh) =
    checked_with_smoothing(job.domain, job.markers, job.limits, point => job.size_at(point))
  ((plain, _), (careful, harms)) = (job.sweep(rough, false), job.sweep(rough, true))
  is_clash = all_triangles(rough).any(triangle => job.harm(rough, plain, triangle) is not none)
  modeled = if is_clash { careful } else { plain }
  for at, place in modeled.points { expect length(mesh.points[at], place) < 1e-12 }
  Outcome { is_clash, harms }
}

// The shape has a notch, a sharp corner, a crack and a region with a size of its own.
fn random_job(seed: Int) -> Job {
  var rng = random.new(seed)
  outline: Corners = [
    (0, 0),
    (3, 0),
    (5.0 + rng.float(), 0.3 + rng.float()),
    (3, 0.5 + rng.float()),
    (2, 3),
    (0, 2.0 + rng.float()),
  ]
  lines: List<Corners> = [
    [(0, 1), (1, 0)],
    List.filled_by(2, _ => (1.0 + rng.float(), 0.2 + 1.8 * rng.float())),
  ]
  Job {
    domain: shape(outline, lines: lines[..rng.below(3)]),
    markers: [marker(0.3, 0.3, 1, 0.4 + 3.0 * rng.float())][..rng.below(2)],
    limits: Limits {
      min_angle: [0.0, 10.0, 20.0, 25.0, 30.0][rng.below(5)],
      max_points: [30, 60, 500][rng.below(3)],
      smoothing_passes: 1 + rng.below(4),
    },
    size: 0.05 + 1.5 * rng.float(),
    grade: [0.0, 0.5, 3.0][rng.below(3)],
  }
}

test "a point only stays where a rule needs it to" (seed: u32) {
  _ = expect_as_modeled(random_job(seed))
}

test "no move is left out if later ones mend the harm that it does" {
  (seed, harm) = each((4, Harm.skinny), (79, Harm.too_large), (62, Harm.crowding))
  outcome = expect_as_modeled(random_job(seed))
  expect not outcome.is_clash and outcome.harms.has(harm)
}

test "a move is left out if its harm would last" {
  (seed, harm) =
    each((2188, Harm.inside_out), (20, Harm.skinny), (0, Harm.too_large), (7, Harm.crowding))
  outcome = expect_as_modeled(random_job(seed))
  expect outcome.is_clash and outcome.harms.has(harm)
}

// The sizing function allows anything, and the two regions have different sizes.
fn two_region_job(seed: Int) -> Job {
  var rng = random.new(seed)
  border: Corners = [(1.0 + rng.float(), 0), (1.0 + rng.float(), 2)]
  Job {
    domain: shape(box(0, 0, 3, 2), lines: [border]),
    markers: [0.5, 2.5].map(x => marker(x, 1, 0, 0.4 + 0.8 * rng.float())),
    limits: Limits { min_angle: 20, max_points: 500, smoothing_passes: 1 + rng.below(3) },
    size: F64.infinity(),
  }
}

test "a move is judged by the size of each triangle's own region" (seed: u32) {
  _ = expect_as_modeled(two_region_job(seed))
}

test "a region's size decides a move in many of those shapes" {
  outcomes = List.filled_by(20, seed => expect_as_modeled(two_region_job(seed)))
  expect outcomes.count(outcome => outcome.is_clash and outcome.harms.has(:too_large)) >= 5
}

// Only at steep limits does a triangle that's blamed on a corner have a free point.
fn wedge_job(seed: Int) -> Job {
  var rng = random.new(seed)
  Job {
    domain: shape(box(-1, -1, 9, 5), lines: List.filled_by(2 + rng.below(3), _ => [
      (0, 0),
      (1.0 + 7.0 * rng.float(), 4.0 * rng.float()),
    ])),
    limits: Limits {
      min_angle: 30.0 + 30.0 * rng.float(),
      max_points: 100,
      smoothing_passes: 1 + rng.below(4),
    },
    size: 0.5 + 8.0 * rng.float(),
  }
}

test "a sharp corner is only blamed for what it still explains" (seed: u32) {
  _ = expect_as_modeled(wedge_job(seed))
}

test "a triangle in a sharp corner may move, but not to under half of its angle" {
  expect expect_as_modeled(wedge_job(489)).harms.has(:false_corner)
}

test "a point doesn't go where the sizing function means nothing, even if it's too coarse already" {
  domain = shape([(0, 0), (6, 0), (4, 4), (0, 4)])
  limits = Limits { min_angle: 25, max_points: 9, smoothing_passes: 1 }
  (size, odd) = (each(4.0, 0.1), each(0.0, -1.0, F64.nan()))
  (rough, usual) = checked_with_smoothing(domain, [], limits, _ => size)
  spot = usual.points.first_where(place => not rough.points.has(place)) else panic("one has moved")
  (_, mesh) = checked_with_smoothing(domain, [], limits, at => if at == spot { odd } else { size })
  expect not mesh.points.has(spot)
}

// By the inner corner, the average of a point's neighbors is outside the shape.
test "the sizing function is only asked about the shape" {
  outline: Corners = [(-1.78, -0.19), (5, -0.19), (5, 0), (0, 0), (0, 5), (-1.78, 5)]
  bracket = shape(outline, lines: [List.filled(2, (-0.0004, -0.01))])
  limits = Limits { min_angle: 16, max_points: 21, smoothing_passes: 12 }
  _ = checked_with_smoothing(bracket, [], limits, point => {
    if point.x > 0.0 and point.y > 0.0 { panic("that's outside") }
    0.22 + 8.76 * length(point, Point(0, 0))
  })
}
