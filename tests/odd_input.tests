// Shapes that nobody would draw on purpose. Each has to be refused or meshed by the rules.

import random
import trimesh { Domain, Marker, Point, any_size }
import ./checked { checked }
import ./refusals { deserves, is_wrong, risks }
import ./shapes { Corners, box, limits, marker, polar, shape }

// From no error at all, through the tolerance, to a gap that can be meshed.
const blurs = [0.0, 1e-16, 1e-15, 5e-15, 2e-14, 1e-13, 1e-12, 1e-10]

// Returns points that are near those of a small grid, so that many nearly coincide or line up.
fn near_grid(edit rng: random.Rng, count: Size, blur: F64) -> Corners {
  List.filled_by(count, _ => {
    x = 0.1 * F64(1 + rng.below(4)) + blur * rng.float()
    (x, 0.1 * F64(1 + rng.below(4)) + blur * rng.float())
  })
}

test "random rings are meshed or refused for their shape" (seed: u32) { try_rings(seed) }

test "a hole that's one point outside the outline" { try_rings(4096578295) }

test "a corner that rounding once put on another side" { try_rings(772391788) }

fn try_rings(seed: Int) {
  var rng = random.new(seed)
  blur = blurs[rng.below(blurs.size)]
  (corner_count, hole_count) = (3 + rng.below(4), rng.below(2))
  outline = near_grid(edit rng, corner_count, blur)
  holes = List.filled_by(hole_count, _ => near_grid(edit rng, 3, blur))
  expect_fair_answer(outline, holes, [], blur)
}

// Most random rings cross, which hides whatever else is wrong with them. Small ones seldom do.
test "small holes and lines are meshed, or refused for what's wrong" (seed: u32) {
  var rng = random.new(seed)
  for _ in 0..20 {
    outline = if rng.below(2) == 0 {
      box(0.1, 0.1, 0.6, 0.6)
    } else {
      wander(edit rng, 4 + rng.below(5))
    }

    holes = List.filled_by(rng.below(3), _ => wander(edit rng, 3 + rng.below(3)))
    lines = List.filled_by(rng.below(2), _ => wander(edit rng, 2 + rng.below(2)))
    expect_fair_answer(outline, holes, lines, 0)
  }
}

test "holes that nearly touch are meshed, or refused for where they do" (seed: u32) {
  var rng = random.new(seed)
  for _ in 0..10 {
    blur = blurs[rng.below(blurs.size)]
    holes = List.filled_by(2, _ => near_grid(edit rng, 3, blur))
    expect_fair_answer(box(0, 0, 0.5, 0.5), holes, [], blur)
  }
}

// Chance alone never makes a ring retrace a whole loop.
test "a ring of several laps is only meshed if it winds around no place twice" (seed: u32) {
  var rng = random.new(seed)
  plate = box(0, 0, 0.7, 0.7)
  for _ in 0..5 {
    expect_fair_answer(plate, [laps(edit rng, wander(edit rng, 3), wander(edit rng, 3))], [], 0)
    expect_fair_answer(laps(edit rng, plate, wander(edit rng, 3)), [], [], 0)
  }
}

// Joins a few trips around the two loops, either way, by going back to the first one's start.
fn laps(edit rng: random.Rng, first: Corners, second: Corners) -> Corners {
  var ring: Corners = []
  for _ in 0..2 + rng.below(3) {
    corners = if rng.below(2) == 0 { first } else { second }
    lap: Corners = [first[0]] + corners + [corners[0]]
    ring.append(if rng.below(4) == 0 { lap.reversed() } else { lap })
    ring.push(first[0])
  }

  ring
}

// The second hole starts near a corner of the first, and then has a corner that's nearer still.
test "a ring closes at the point where it began" {
  first: Corners = [(0.2, 0.8), (0.1, 0.9), (0.2, 0.9)]
  second: Corners = [(0.2, 0.8 - 0.9e-14), (0.6, 0.6), (0.6, 0.4), (0.2, 0.8 - 1.5e-14)]
  mesh = checked(shape(box(0, 0, 1, 1), [first, second]), limits(0, 300), any_size)
  expect mesh.chains[10].points.last() == mesh.chains[7].points[0]
}

// Returns points of a grid that are all within a step of one.
fn wander(edit rng: random.Rng, count: Size) -> Corners {
  (x, y) = (1 + rng.below(4), 1 + rng.below(4))
  List.filled_by(count, _ => (0.1 * F64(x + rng.below(3)), 0.1 * F64(y + rng.below(3))))
}

// A blur that's well within the tolerance may change nothing. A larger one may make or break a
// contact.
fn expect_fair_answer(outline: Corners, holes: [Corners], lines: [Corners], blur: F64) {
  on_grid = shape(in_steps(outline), holes.map(in_steps), lines.map(in_steps))
  is_blurred = blur > 1e-16
  _ = checked(shape(outline, holes, lines), limits(25, 300), any_size) catch problem {
    expect deserves(on_grid, problem) or (is_blurred and risks(on_grid, problem))
    return
  }

  expect is_blurred or not is_wrong(on_grid)
}

fn in_steps(corners: Corners) -> Corners {
  corners.map(((x, y)) => ((10.0 * x).round(), (10.0 * y).round()))
}

test "lines that nearly coincide are meshed" (seed: u32) { try_lines(seed) }

test "a channel that's too thin to divide" { try_lines(each(1872, 1727385757, 4146289410)) }

fn try_lines(seed: Int) {
  var rng = random.new(seed)
  blur = blurs[rng.below(blurs.size)]
  _ = checked(
    shape(box(0, 0, 0.5, 0.5), lines: [near_grid(edit rng, 12, blur)]),
    limits(25, each(300, 3000)),
    any_size,
  )
}

test "a tiny crack at any slant leaves no flaw" (seed: u32) {
  var rng = random.new(seed)
  (x, y) = polar(F64(10).pow(-6.0 - 4.0 * rng.float()), 360.0 * rng.float())
  cracked =
    shape(box(0, 0, 1, 1), lines: [[(0.3, 0.6), (0.3 + x, 0.6 + y), (0.3 + x - y, 0.6 + y + x)]])
  expect checked(cracked, limits(28, 9000), any_size).flaws == []
}

// Near the tip, the notch is narrower than the gap between two floats.
test "the faces of a hairline notch never overlap" (seed: u32) { try_notch(seed) }

test "a notch whose faces once crossed" { try_notch(0) }

fn try_notch(seed: Int) {
  var rng = random.new(seed)
  (x, y, mouth) = (0.2 + 0.6 * rng.float(), 0.2 + 0.6 * rng.float(), 0.2 + 0.6 * rng.float())
  notched = shape(box(0, 0, 1, 1) + [(0, mouth + 3e-14), (x, y), (0, mouth)])
  _ = checked(notched, limits(20, 2000), point => 1e-6 + 0.5 * point.distance(Point(x, y)))
}

// A line and a row of points, each of which is a step above the way from the last to the line's
// end.
fn arc(step: F64) -> Domain<Int> {
  var lines: List<Corners> = [[(0, 0), (1, 0)]], y = 0.0
  for i in 1..1000 {
    y = y * F64(1000 - i) / F64(1001 - i) + step
    lines.push(List.filled(2, (F64(i) / 1000.0, y)))
  }

  shape(box(0, -1, 1, 1), lines: lines)
}

test "a line isn't drawn aside by points that are each within the tolerance of its last bend" {
  _ = checked(arc(0.9e-14), limits(0, 1005), any_size)
}

// The arc rises to 3e-13, which is more than `checked` allows. The check on each call has to.
test "a line is drawn aside by an arc of points, each of which is in its way but for rounding" {
  mesh = trimesh.generate(arc(0.9e-15), limits(0, 1005), any_size)
  expect mesh.chains[4].points.size == 1001
}

test "a marker on a line is refused, however far the line is drawn aside" {
  (bent, markers) = (arc(0.9e-15), [marker(0.6325, each(0.0, 3.3e-13), 1)])
  expect trimesh.generate_with_markers(bent, markers, limits(0, 1005), any_size) fails :on_segment(
    0,
    _,
  )
}

// These rely on the checks that each call makes, since the tests' own geometry can't take
// numbers that are so far apart.
test "no shape or limit causes a panic" (
  domain: Domain<Int>,
  min_angle: F64,
  budget: u8,
  size: F64,
  smoothing_passes: Int,
) {
  drawn = limits(each(min_angle, 25.0), budget, smoothing_passes)
  _ = trimesh.generate(domain, drawn, _ => size) catch _ { return }
}

test "no marker causes a panic" (markers: [Marker<Int>]) {
  reach = each(1e-50, 3.0, 1e50)
  domain = shape(box(-reach, -reach, reach, reach), lines: [[(-reach, -reach), (reach, reach)]])
  _ = trimesh.generate_with_markers(domain, markers, limits(25, 50), any_size) catch _ { return }
}

test "coordinates of very different sizes are meshed" (seed: u32) { try_extremes(seed) }

test "a segment whose length underflows" { try_extremes(2842234113) }

fn try_extremes(seed: Int) {
  var rng = random.new(seed)
  unit = [1e-50, 1.0, 1e50][rng.below(3)]
  path: Corners =
    List.filled_by(2 + rng.below(12), _ => (extreme(edit rng, unit), extreme(edit rng, unit)))
  min_angle = 60.0 * rng.float()
  domain = shape(box(-unit, -unit, unit, unit), lines: [path])
  for passes in [0, 2] {
    _ = trimesh.generate(domain, limits(min_angle, 500, passes), point => unit * erratic(point))
  }
}

fn extreme(edit rng: random.Rng, unit: F64) -> F64 {
  [0.0, 5e-324, 1e-200, 1e-20, 1e-14, 1e-12, 0.5, 1.0][rng.below(8)] * [unit, -unit][rng.below(2)]
}

// A size that jumps between any two places.
fn erratic(point: Point) -> F64 {
  [1e-200, 1e-13, 0.1, 1.0, F64.infinity()][Int((point.x.bits() ^ point.y.bits()) % 5)]
}
