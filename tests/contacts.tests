// Points that are on a side but for their last digits, as when they were read from a file.

import random
import trimesh { Point, any_size }
import ./checked { checked }
import ./shapes { Corners, box, limits, polar, shape }

test "a side that bends doesn't leave out a point that was inside it" {
  path: Corners = [(0.3, 0.9e-14), (0.31, 1.7e-14), (0.32, 0.1e-14)]
  _ = checked(shape(box(0, 0, 1, 1), lines: [path]), limits(0, 100), any_size)
}

test "lines may end on a side, a little short of it and a little beyond" {
  lines: List<Corners> = [[(0.5, 0.5), (0.49, 0.9e-14)], [(0.5, 0.5), (0.51, -0.9e-14)]]
  mesh = checked(shape(box(0, 0, 1, 1), lines: lines), limits(0, 100), any_size)
  expect mesh.chains[0].points.size == 4
}

test "a line may run along a side that bends away from it" {
  lines: List<Corners> = [[(0.2, -0.9e-14), (0.8, -0.9e-14)], [(0.5, 0.5), (0.5, 0.9e-14)]]
  mesh = checked(shape(box(0, 0, 1, 1), lines: lines), limits(0, 100), any_size)
  expect mesh.chains[4].points.size == 3
}

test "a line doesn't double back to take in points that are side by side" {
  dots: Corners = [(4e-15, 18e-15), (-18e-15, -4e-15), (-11e-15, -17e-15)]
  var lines: List<Corners> = [[(-0.5, 0), (0.5, 0)]]
  for dot in dots { lines.push([dot, dot]) }
  path = checked(shape(box(-1, -1, 1, 1), lines: lines), limits(0, 100), any_size).chains[4].points
  expect Set.of(path).size == path.size
}

// How far inside the side a point is, in tolerances.
const depths = [-0.9, -0.5, 0.0, 0.5, 0.9, 1.4, 1.8, 2.6]

test "a side only goes through points that touch it, whatever lines they're on" (seed: u32) {
  try_near_side(seed)
}

test "a point that's hidden from the side it touches" { try_near_side(817468426) }

fn try_near_side(seed: Int) {
  var rng = random.new(seed)
  ((x, y), spacing) = (polar(1, 360.0 * rng.float()), F64(10).pow(-1.0 - 11.0 * rng.float()))
  tolerance = 1e-14 * max(x.abs(), y.abs())
  var spots: Corners = [], touching = List<Point>()
  for i in 0..8 {
    (along, depth) = (spacing * F64(i), depths[rng.below(depths.size)])
    spot = Point(x, y) * along + Point(-y, x) * (depth * tolerance)
    spots.push((spot.x, spot.y))
    if depth < 1.0 { touching.push(spot) }
  }

  var lines: List<Corners> = spots.map(spot => [spot, spots[rng.below(spots.size)]])
  lines.push([spots[0], (-0.5 * y, 0.5 * x)])
  mesh = checked(shape([(-x, -y), (x, y), (-y, x)], lines: lines), limits(0, 200), any_size)
  side = mesh.chains[0].points.map(at => mesh.points[at])

  // A point that only just misses the side can hide one that touches it.
  may_hide = touching.size < spots.size
  found = touching.filter(spot => side.has(spot) or not may_hide)
  expect side == [Point(-x, -y)] + found + [Point(x, y)]
}
