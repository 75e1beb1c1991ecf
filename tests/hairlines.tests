// Lines that are as close together as floats allow, where the reason `precision` has to be earned.
// Every one of these shapes has to be meshed.

import random
import trimesh { Point }
import ./checked { checked, checked_with_smoothing }
import ./shapes { Corners, box, limits, polar, shape }

const blurs = [0.0, 1e-16, 1e-15, 5e-15, 1e-14, 2e-14, 5e-14, 1e-13, 1e-12, 1e-11]

// Meshes the lines at a random angle, and perhaps very finely toward one spot, without
// smoothing and then with it.
fn refine_at(edit rng: random.Rng, lines: [Corners], spot: (F64, F64), max_points: Size) {
  min_angle = [0.0, 1e-12, 5.0, 20.0, 30.0][rng.below(5)]
  finest = F64(10).pow(-15.0 * rng.float())
  grade = [0.3, 1.0, 1e30][rng.below(3)]
  (domain, focus) = (shape(box(-1, -1, 1, 1), lines: lines), Point(spot.0, spot.1))
  _ = checked(
    domain,
    limits(min_angle, max_points),
    point => finest + grade * point.distance(focus),
  )
  smoothing = limits(min_angle, max_points, passes: 2)
  _ = checked_with_smoothing(domain, [], smoothing, point => finest + grade * point.distance(focus))
}

test "a path that nearly retraces itself" (seed: u32) { try_retracing(seed) }

test "a triangle whose way was cleared just before the budget ran out" {
  try_retracing(each(2611, 1376349215))
}

fn try_retracing(seed: Int) {
  var rng = random.new(seed)
  blur = blurs[rng.below(blurs.size)]
  path: Corners = List.filled_by(3 + rng.below(12), _ => {
    x = 0.2 * F64(1 + rng.below(4)) + blur * rng.float()
    (x, 0.2 * F64(1 + rng.below(4)) + blur * rng.float())
  })

  refine_at(edit rng, [path], path[0], 2000)
}

test "lines that meet or cross at almost no angle" (seed: u32) { try_grazing(seed) }

fn try_grazing(seed: Int) {
  var rng = random.new(seed)
  (x, y, heading) = (0.5 * rng.float(), 0.5 * rng.float(), 360.0 * rng.float())
  (spread, do_cross) = (F64(10).pow(-8.0 - 5.0 * rng.float()), rng.below(2) == 1)
  lines: List<Corners> = List.filled_by(2 + rng.below(4), _ => {
    (dx, dy) = polar(0.1 + 0.3 * rng.float(), heading + spread * rng.float())
    back = if do_cross { rng.float() } else { 0.0 }
    [(x - back * dx, y - back * dy), (x + dx, y + dy)]
  })

  refine_at(edit rng, lines, (x, y), 2000)
}

test "lines of any length through one spot" (seed: u32) { try_star(seed) }

test "a triangle that can be mended at a second try" {
  try_star(1620)
  try_grazing(3067815246)
}

test "a crowded edge that can be split once the flat triangle behind it is gone" {
  try_retracing(412)
  try_star(535)
}

test "an edge that can only be split at its middle" {
  for seed in [316, 384738499] { try_star(seed) }
  for seed in [459, 3691192774] { try_scribble(seed) }
}

fn try_star(seed: Int) {
  var rng = random.new(seed)
  blur = blurs[rng.below(blurs.size)]
  (spread, heading) = (F64(10).pow(2.5 - up_to(edit rng, 14)), 360.0 * rng.float())
  lines: List<Corners> = List.filled_by(3 + rng.below(25), _ => {
    (dx, dy) = polar(F64(10).pow(-0.5 - up_to(edit rng, 14)), heading + spread * rng.float())
    (x, y, back) = (0.6 + blur * rng.float(), 0.6 + blur * rng.float(), rng.float())
    [(x - back * dx, y - back * dy), (x + dx, y + dy)]
  })

  refine_at(edit rng, lines, (0.6, 0.6), 1500)
}

test "a scribble in a very thin strip" (seed: u32) { try_scribble(seed) }

fn try_scribble(seed: Int) {
  var rng = random.new(seed)
  width = F64(10).pow(-11.5 - 2.5 * rng.float())
  (length, heading) = (F64(10).pow(up_to(edit rng, 11)) * width * 0.5, 6.28 * rng.float())
  path: Corners = List.filled_by(3 + rng.below(25), _ => {
    (u, v) = (length * rng.float(), width * rng.float())
    (0.6 + u * heading.cos() - v * heading.sin(), 0.6 + u * heading.sin() + v * heading.cos())
  })

  refine_at(edit rng, [path], path[0], 1000)
}

test "lines that end in a knot a few tolerances wide" (seed: u32) {
  var rng = random.new(seed)
  width = F64(10).pow(-14.0 + 2.5 * rng.float())
  lines: List<Corners> = List.filled_by(2 + rng.below(15), _ => {
    (x, y) = (0.6 + width * rng.float(), 0.6 + width * rng.float())
    (dx, dy) = polar([0.0, width, 0.2][rng.below(3)], 360.0 * rng.float())
    [(x, y), (x + dx, y + dy)]
  })

  refine_at(edit rng, lines, (0.6, 0.6), 1000)
}

// Half of the time, this is zero.
fn up_to(edit rng: random.Rng, most: F64) -> F64 { most * rng.float() * F64(rng.below(2)) }
