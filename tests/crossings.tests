// Lines that cross each other.

import random
import trimesh { Domain, Mesh, Point, SegmentId, any_size }
import ./checked { checked }
import ./shapes { Corners, box, limits, shape }

type Coordinate = Int where 0 <= it <= 7
type Path = List<(Coordinate, Coordinate)> where 2 <= it.size <= 30

fn crossed(lines: [Corners], max_points: Size = 2000) -> Mesh<Int> {
  checked(shape(box(0, 0, 0.7, 0.7), lines: lines), limits(20, max_points), any_size)
}

const cross: List<Corners> = [[(0, 0.25), (0.5, 0.25)], [(0.25, 0), (0.25, 0.5)]]

test "a crossing is a point of both chains, and counts against the budget" {
  mesh = crossed(cross, 9)
  for chain in mesh.chains[4..] { expect mesh.points[chain.points[1]] == Point(0.25, 0.25) }
  expect crossed(cross, 8) fails :over_budget(8)
}

test "a budget is refused only if the points and their crossings need more" (path: Path) {
  domain = shape(box(0, 0, 7, 7), lines: [path.map(((x, y)) => (F64(x), F64(y)))])
  bare = checked(domain, limits(0, 2000), any_size)
  needed = bare.points.size
  for at in 0..needed {
    is_given = bare.chains.any(chain => chain.points[0] == at or chain.points.last() == at)
    expect is_given or bare.chains.count(chain => chain.points.has(at)) > 1
  }

  expect checked(domain, limits(30, needed), any_size).points == bare.points
  expect checked(domain, limits(30, needed - 1), any_size) fails :over_budget(_)
}

test "a line may not cross the outline" {
  expect crossed([[(0.5, 0.5), (1, 0.6)]]) fails :outside(SegmentId { feature: :line(0), index: 0 })
}

test "a scribble on a grid that floats can't hold exactly" (path: Path) {
  _ = crossed([path.map(((x, y)) => (0.1 * F64(x), 0.1 * F64(y)))])
}

test "many lines through one point, or all but" (seed: u16) { cross_in_a_blur(seed) }

test "crossings beside flat triangles" { cross_in_a_blur(each(1, 1244, 4183, 44491, 64181)) }

test "a line that bends through all three corners of a tiny triangle" { cross_in_a_blur(358) }

fn cross_in_a_blur(seed: Int) {
  var rng = random.new(seed)
  blur = [0.0, 1e-15, 1e-14, 3e-14, 1e-13, 1e-12][rng.below(6)]
  lines: List<Corners> = List.filled_by(8, _ => {
    angle = 3.2 * rng.float()
    (x, y) = (0.3 + blur * rng.float(), 0.3 + blur * rng.float())
    [(x - 0.2 * angle.cos(), y - 0.2 * angle.sin()), (x + 0.1 * angle.cos(), y + 0.1 * angle.sin())]
  })

  _ = crossed(lines)
}
