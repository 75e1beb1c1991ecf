// Thin wedges whose sides are crossed, or drawn in several pieces.

import random
import trimesh { Domain, Mesh, Point, any_size }
import ./checked { checked, checked_with_smoothing }
import ./measures { smallest_in }
import ./shapes { Corners, box, limits, polar, shape }
import ./survey { crowded_count }

fn is_all_for_tip(mesh: Mesh<Int>) -> Bool {
  mesh.flaws.all(flaw => flaw.reason is :sharp_corner(tip) and mesh.points[tip] == Point(0, 0))
}

// The wedge is of 0.004 degrees.
fn layer(lines: [Corners]) -> Domain<Int> {
  shape(box(-1, -1, 5, 1), lines: lines + [[(0, 0), (4, 0.00028)]])
}

test "a thin wedge takes few more points if one of its sides is divided" {
  domain = each(
    layer([[(0, 0), (4, 0)], [(2, -1), (2, 1)]]),
    layer([[(0, 0), (4, 0)], [(2, -1), (2, 0)]]),
    layer([[(0, 0), (2, 0), (4, 0)]]),
  )

  (_, mesh) = checked_with_smoothing(domain, [], limits(25, 20_000, passes: each(0, 3)), _ => 0.2)
  expect mesh.points.size < 2500 and crowded_count(mesh) == 0
  expect is_all_for_tip(mesh) and smallest_in(mesh) >= 0.002
}

test "a line that's another in part, but rounded, may be crossed at a slant" {
  lines: List<Corners> = [[(0, 0), (3, 1)], [(0, 0), (2, 0.666667)], [(1, -1), (1, 2)]]
  mesh = checked(shape(box(-1, -1, 4, 2), lines: lines), limits(25, 20_000), _ => 0.2)
  expect mesh.points.size < 3000 and is_all_for_tip(mesh)
}

test "a line may cut a thin spike in two" {
  spike = shape([(0, 0), (4, 0), (4, 0.00028)], lines: [[(2, 0), (2, 0.00014)]])
  mesh = checked(spike, limits(25, 20_000), _ => 0.2)
  expect mesh.points.size < 400 and is_all_for_tip(mesh)
  expect mesh.regions.map(region => region.area.to_fixed(12)).sorted()
    == ["0.000140000000", "0.000420000000"]
}

test "a thin spike's side may be drawn in two pieces, each with its own label" {
  mesh = checked(shape([(0, 0), (2, 0), (4, 0), (4, 0.00028)]), limits(25, 20_000), _ => 0.2)
  expect mesh.points.size == 81 and mesh.triangles.size == 79 and crowded_count(mesh) == 0
  expect mesh.flaws.size == 75 and is_all_for_tip(mesh)

  joint = mesh.points.find(Point(2, 0)) else panic("the joint is kept")
  expect mesh.chains[0].points.last() == joint and mesh.chains[1].points[0] == joint
}

test "a slanted border across many equal layers takes few more points" {
  (count, slope) = (each(4, 9), each(1e-5, 1e-7))
  sides: List<Corners> = List.filled_by(count, at => [(0, 0), (4, 4.0 * slope * F64(at))])
  border: Corners = [(each(1.0, 1.9), -1), (2.3, 1)]
  [whole, crossed] = [sides, sides + [border]].map(lines => {
    checked(shape(box(-1, -1, 5, 1), lines: lines), limits(25, 20_000), any_size)
  }) else panic("there are two")

  expect crossed.points.size < whole.points.size + 1500 and is_all_for_tip(crossed)
}

test "beyond a real bend, the gap is no longer the corner's" {
  bent = layer([[(0, 0), (2, 0), (4, each(-1e-10, 1e-10, 1e-4))]])
  mesh = checked(bent, limits(25, 3000), any_size)
  expect mesh.points.size == 3000
  for flaw in mesh.flaws {
    expect flaw.reason == :point_budget or mesh.corners(flaw.triangle).all(at => at.x <= 2.0)
  }
}

type Stroke = (Point, Point)

fn along(stroke: Stroke, part: F64) -> Point { stroke.0 + (stroke.1 - stroke.0) * part }

fn toward(length: F64, degrees: F64) -> Point {
  (x, y) = polar(length, degrees)
  Point(x, y)
}

fn path(points: [Point]) -> Corners { points.map(point => (point.x, point.y)) }

// Returns the sides of some thin layers. Each starts where the one below it does, or further along.
fn layers(edit rng: random.Rng, heading: F64) -> List<Stroke> {
  var sides: List<Stroke> = [(Point(0, 0), toward(1.5, heading))], turned = heading
  for _ in 0..1 + rng.below(4) {
    below = sides[sides.size - 1]
    start = along(below, [0.0, 0.05 + 0.1 * rng.float()][rng.below(2)])
    turned += F64(10).pow(-1.0 - 5.0 * rng.float())
    sides.push(
      (start, start + toward((0.9 + 0.09 * rng.float()) * start.distance(below.1), turned))
    )
  }

  sides
}

// Draws a side as one path of several segments, as lines that meet, or as lines that overlap.
fn in_pieces(edit rng: random.Rng, side: Stroke) -> List<Corners> {
  parts = List.filled_by(rng.below(5), _ => rng.float()).sorted_by(part => part)
  stops = [side.0] + parts.map(part => along(side, part)) + [side.1]
  pieces = match rng.below(3) {
    0 => [path(stops)][..]
    1 => List.filled_by(stops.size - 1, at => path(stops[at..at + 2]))
    else => List.filled_by(stops.size - 1, at => path([stops[max(at - 1, 0)], stops[at + 1]]))
  }

  pieces.map(piece => if rng.below(2) == 0 { piece } else { piece.reversed() })
}

// Returns lines that cross the layers, squarely or at a slant, or that end on one of their sides.
fn borders(edit rng: random.Rng, sides: [Stroke], heading: F64) -> List<Corners> {
  List.filled_by(rng.below(4), at => {
    spot = along(sides[rng.below(sides.size)], 0.2 + 0.25 * F64(at) + 0.1 * rng.float())
    way = toward(0.3, heading + [90.0, 270.0, 5.0 + 170.0 * rng.float()][rng.below(3)])
    path([spot - way * F64(rng.below(2)), spot + way])
  })
}

test "thin layers end by themselves, whatever crosses or divides their sides" (seed: u32) {
  try_layers(seed)
}

fn try_layers(seed: Int) {
  var rng = random.new(seed)
  heading = [0.0, 360.0 * rng.float()][rng.below(2)]
  sides = layers(edit rng, heading)
  lines = sides.flat_map(side => in_pieces(edit rng, side)) + borders(edit rng, sides, heading)
  (min_angle, size) = ([10.0, 25.0, 30.0][rng.below(3)], [0.3, 9.0][rng.below(2)])
  mesh = checked(shape(box(-2, -2, 2, 2), lines: lines), limits(min_angle, 20_000), _ => size)
  expect mesh.points.size < 20_000 and mesh.flaws.all(flaw => flaw.reason is :sharp_corner(_))
}
