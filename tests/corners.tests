// Shapes whose segments meet at small angles.

import random
import trimesh { Domain, Point, any_size }
import ./checked { checked }
import ./measures { smallest_angle }
import ./shapes { Corners, box, limits, polar, shape }

// Two lines of different lengths, which meet at the origin.
fn wedge(degrees: F64) -> Domain<Int> {
  shape(box(-2, -2, 2, 2), lines: [[polar(1.3, 10), (0, 0), polar(0.9, 10.0 + degrees)]])
}

test "a corner that's sharper than the limit is named as the reason" {
  mesh = checked(wedge(each(1e-9, 1e-4, 1.0, 24.0)), limits(25, 2000), any_size)
  tip = mesh.points.find(Point(0, 0)) else panic("the corner is kept")
  expect not mesh.flaws.is_empty() and mesh.flaws.all(flaw => flaw.reason == :sharp_corner(tip))
}

test "a corner that's as wide as the limit leaves no flaw" {
  size = each(9.0, 0.3)
  expect checked(wedge(each(30.0, 31.0, 40.0, 45.0, 59.0)), limits(30, 2000), _ => size).flaws == []
}

// Each line bends toward the other to take in a point, which leaves a tiny triangle of 14 degrees.
test "a wide corner isn't called sharp because its segments have bent" {
  (near, far) = (polar(1e-13, 11), polar(1e-13, 25))
  lines: List<Corners> = [[polar(0.5, 0), (0, 0), polar(0.5, 36)], [near, far]]
  mesh = checked(shape(box(-1, -1, 1, 1), lines: lines), limits(25, 2000), any_size)
  expect mesh.flaws.all(flaw => flaw.reason == :precision)
}

test "a spike is still divided to the wanted size" {
  mesh = checked(shape([(0, 0), (10, 0), (7, 0.1)]), limits(25, 2000), _ => 0.5)
  expect mesh.flaws.all(flaw => flaw.reason is :sharp_corner(_))
}

fn jagged(edit rng: random.Rng) -> Domain<Int> {
  outline: Corners =
    List.filled_by(9, i => polar(2.0 + 9.0 * rng.float(), 40.0 * (F64(i) + rng.float())))
  scribble: Corners = List.filled_by(5, _ => polar(0.5 + rng.float(), 120.0 * rng.float()))
  hole: Corners = List.filled_by(3, _ => polar(0.5 + rng.float(), -10.0 - 120.0 * rng.float()))
  shape(outline, [hole], [scribble])
}

test "the rules hold for any shape, angle and budget" (seed: u32) {
  var rng = random.new(seed)
  (domain, size) = (jagged(edit rng), 0.3 + 3.0 * rng.float())
  _ = checked(
    domain,
    limits(40.0 * rng.float(), 20 + rng.below(600)),
    point => size + point.x.abs(),
  )
}

test "up to 30 degrees, only sharp corners leave flaws" {
  var rng = random.new(each(0..30))
  mesh = checked(jagged(edit rng), limits(30, 50_000), any_size)
  expect mesh.flaws.all(flaw => flaw.reason is :sharp_corner(_))
}

// Returns a spike, a fan of lines from one point, or such a fan whose lines cross there.
fn pointed(edit rng: random.Rng) -> Domain<Int> {
  var heading = 360.0 * rng.float(), ends: Corners = []
  for _ in 0..2 + rng.below(3) {
    ends.push(polar(0.1 + 0.8 * rng.float(), heading))
    heading += 40.0 * F64(10).pow(-4.0 * rng.float())
  }

  match rng.below(3) {
    0 => shape([(0, 0), ends[0], ends[1]])
    1 => shape(box(-1, -1, 1, 1), lines: ends.map(end => [(0, 0), end]))
    else => shape(box(-1, -1, 1, 1), lines: ends.map(((x, y)) => [(-x / 2.0, -y / 2.0), (x, y)]))
  }
}

test "up to 30 degrees, refinement at a sharp corner ends by itself" (seed: u32) {
  try_pointed(seed)
}

test "three lines whose crossings are rounded apart" { try_pointed(3516217412) }

fn try_pointed(seed: Int) {
  var rng = random.new(seed)
  min_angle = [1e-3, 10.0, 25.0, 30.0][rng.below(4)]
  domain = pointed(edit rng)
  mesh = checked(domain, limits(min_angle, 20_000), any_size)
  expect mesh.points.size < 20_000

  // Rounding can make several crossings of one, and floats can't divide what's between them.
  is_knotted = checked(domain, limits(0, 99), any_size).points.count(is_at_origin) > 1
  for flaw in mesh.flaws {
    expect flaw.reason is :sharp_corner(_)
      or (is_knotted and mesh.corners(flaw.triangle).any(is_at_origin))
  }
}

fn is_at_origin(point: Point) -> Bool { point.x.hypot(point.y) < 1e-10 }

// The corner is of 23.199 degrees.
test "a corner doesn't excuse a triangle that's far skinnier than it is" {
  domain = shape(box(0, 0, 10, 10), lines: [[(3, 0), (0, 7), (10, 8)]])
  mesh = checked(domain, limits(28, 2000), any_size)
  tip = mesh.points.find(Point(0, 7)) else panic("the corner is kept")
  expect mesh.points.size < 200 and mesh.flaws.all(flaw => flaw.reason == :sharp_corner(tip))
  for at in 0..mesh.triangles.size { expect smallest_angle(mesh.corners(at)) >= 11.59 }
}
