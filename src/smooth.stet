// Moves each free point to the average of the points that it's joined to.
//
// That can turn a triangle inside out, or spoil what refinement achieved. If it ends in a mesh that
// breaks a rule, the passes are made again, and each move that would break one is left out. They
// aren't made that way at first, since one move often mends what another has spoiled.
//
// `is_upright` and `Smoother.is_allowed` have those rules, and judge each triangle that moves.

import ./geometry { Point, centroid, cross, side_lengths }
import ./mesh { Mesh }
import ./promises { is_free }
import ./quality { Quality }
import ./refine { Refiner }
import ./triangulation { edges_of }

const max_passes = 100

// Most of a pass is spent waiting for memory, so all that it needs of a point or a triangle is kept
// in one place.
type Node { place: Point, size: F64 }
type Cell { corners: [Int; 3], leeway: Leeway }

// `made` has the points and the triangles of `refined`, which is left as it was.
pub fn smooth<Label: Owned + Copy>(
  edit made: Mesh<Label>,
  refined: Refiner,
  passes: Int,
  size_at: pure fn(Point) -> F64,
) {
  // Nothing changes but the places of free points, and with no passes, nothing at all.
  claim identical(made, Mesh { ..old made, points: made.points })
  claim made.points.size == old made.points.size
  claim every at, place in old made.points {
    is_free(made.chains, at) or identical(made.points[at], place)
  }

  claim if passes <= 0 { identical(made, old made) }

  if passes <= 0 { return }
  movable = movable_points(made, refined)
  fans = Fans.of(made.triangles, made.points.size)
  var smoother = Smoother {
    nodes: nodes_of(refined),
    cells: List.filled_by(made.triangles.size, at => Cell {
      corners: made.triangles[at],
      leeway: Leeway.of(refined, at, size_at),
    }),
  }

  count = min(passes, max_passes)
  for _ in 0..count {
    for point in movable {
      smoother.nodes[point].place = smoother.average_around(fans.around(point))
    }
  }

  if not smoother.keeps_rules(movable, refined, size_at) {
    smoother.nodes = nodes_of(refined)
    for _ in 0..count {
      for point in movable {
        smoother.try_move(point, fans.around(point), refined, size_at)
      }
    }
  }

  for point in movable { made.points[point] = smoother.nodes[point].place }
}

// Returns the free points in order, but for any that makes a flat triangle with a labeled edge.
// That triangle may be the reason why the edge is crowded, or why another is left for `precision`.
fn movable_points<Label: Owned + Copy>(made: Mesh<Label>, refined: Refiner) -> List<Size> {
  claim every point in result { is_free(made.chains, point) }

  var is_held = List.filled(made.points.size, false)
  for done, chain in made.chains {
    invariant every point in 0..is_held.size {
      is_held[point] or is_free(made.chains[..done], point)
    }

    for point in chain.points { is_held[point] = true }
  }

  built = refined.layout.mesh
  for edge in built.fixed_edges() {
    if not is_upright(made.corners(edge / 3), refined.layout.tolerance) {
      is_held[built.apex(edge)] = true
    }
  }

  List.filled_by(is_held.size, point => Size(point)).filter(point => not is_held[point])
}

type Smoother { nodes: List<Node>, cells: List<Cell> }

fn nodes_of(refined: Refiner) -> List<Node> {
  points = refined.layout.mesh.points
  List.filled_by(points.size, at => Node { place: points[at], size: refined.sizes[at] })
}

// Judges each triangle that has one of the moved points, whose sizes it brings up to date.
fn Smoother.keeps_rules(
  edit self,
  moved: [Size],
  refined: Refiner,
  size_at: pure fn(Point) -> F64,
) -> Bool {
  var is_moved = List.filled(@nodes.size, false)
  for point in moved { is_moved[point] = true }
  changed = List
    .filled_by(@cells.size, triangle => Size(triangle))
    .filter(triangle => @cells[triangle].corners.any(point => is_moved[point]))

  // The sizing function is only asked once the new places are known to be in the shape.
  if not changed.all(triangle => is_upright(@corners(triangle), refined.layout.tolerance)) {
    return false
  }

  for point in moved { @nodes[point].size = size_at(@nodes[point].place) }
  changed.all(triangle => @is_allowed(triangle, refined, size_at))
}

// Does the same for one move, and takes it back if it fails. `fan` has the half-edges that leave
// the point.
fn Smoother.try_move(
  edit self,
  point: Size,
  fan: [Spoke],
  refined: Refiner,
  size_at: pure fn(Point) -> F64,
) {
  (before, place) = (@nodes[point], @average_around(fan))
  @nodes[point].place = place
  if fan.all(spoke => is_upright(@corners(spoke.triangle), refined.layout.tolerance)) {
    @nodes[point].size = size_at(place)
    if fan.all(spoke => @is_allowed(spoke.triangle, refined, size_at)) { return }
  }

  @nodes[point] = before
}

// A free point has triangles all around it, so a half-edge leaves it for each of its neighbors.
fn Smoother.average_around(self, fan: [Spoke]) -> Point {
  var sum = Point(0, 0)
  for spoke in fan { sum = sum + @nodes[spoke.to].place }
  sum / F64(fan.size)
}

fn Smoother.corners(self, triangle: Size) -> [Point; 3] {
  [a, b, c] = @cells[triangle].corners
  [@nodes[a].place, @nodes[b].place, @nodes[c].place]
}

// Says whether a triangle is counterclockwise and thicker than the tolerance, which is more than
// rounding could account for.
fn is_upright(corners: [Point; 3], tolerance: F64) -> Bool {
  [a, b, c] = corners
  [ab, bc, ca] = side_lengths(corners)
  cross(b - a, c - a) > tolerance * max(ab, max(bc, ca))
}

// Says whether a triangle may be where it now is, which has to be in the shape. It may only miss a
// limit that it missed before, and only for a reason that's still true.
fn Smoother.is_allowed(
  self,
  triangle: Size,
  refined: Refiner,
  size_at: pure fn(Point) -> F64,
) -> Bool {
  Cell { corners: [a, b, c], leeway } = @cells[triangle]
  (corners, sizes) = (@corners(triangle), [@nodes[a].size, @nodes[b].size, @nodes[c].size])
  if leeway.would_crowd(corners, refined.layout.tolerance) { return false }

  quality = Quality.of(corners, sizes, size_at(centroid(corners))).held_to(leeway.region_size)
  if not quality.is_poor(refined.min_sine) { return true }
  if not quality.wanted_size > 0.0 { return false }
  if quality.is_skinny(leeway.min_sine) { return false }
  if quality.is_too_large() and not leeway.may_be_too_large { return false }
  leeway.is_budget_to_blame or refined.excusing_tip(triangle, corners, quality) is not none
}

// What a triangle is held to, which depends on how refinement left it.
type Leeway {
  region_size: F64,
  min_sine: F64,  // The limit's, or its own if it was skinny, so that it gets no skinnier.
  may_be_too_large: Bool,
  is_budget_to_blame: Bool,
  may_face_obtuse: [Bool; 3],  // For each side.
}

fn Leeway.of(refined: Refiner, triangle: Size, size_at: pure fn(Point) -> F64) -> Leeway {
  quality = refined.quality(triangle, size_at) catch _ {
    panic("refinement has measured every triangle")
  }

  (mesh, [a, b, c]) = (refined.layout.mesh, edges_of(triangle))
  Leeway {
    region_size: refined.regions.size_for(triangle),
    min_sine: quality.sine_to_keep(refined.min_sine),
    may_be_too_large: quality.is_too_large(),
    is_budget_to_blame: quality.is_poor(refined.min_sine)
      and refined.reason(triangle, mesh.corner_points(triangle), quality) is :point_budget,
    may_face_obtuse: [
      may_face_obtuse(refined, a),
      may_face_obtuse(refined, b),
      may_face_obtuse(refined, c),
    ],
  }
}

// If angles matter, an obtuse one may only face a fixed edge that was crowded before.
fn may_face_obtuse(refined: Refiner, edge: Size) -> Bool {
  not (refined.do_angles_matter and refined.layout.mesh.is_fixed(edge)) or refined.is_crowded(edge)
}

fn Leeway.would_crowd(self, corners: [Point; 3], tolerance: F64) -> Bool {
  [0, 1, 2].any(side => {
    (from, to, apex) = (corners[side], corners[(side + 1) % 3], corners[(side + 2) % 3])
    not @may_face_obtuse[side] and apex.crowds(from, to, tolerance)
  })
}

// The half-edges that leave each point. A pass reads these in order, where walking around a point
// from twin to twin would wait for memory at each step.
type Fans { starts: List<Size>, spokes: List<Spoke> }

// A half-edge, by the point that it leads to and the triangle on its left.
type Spoke { to: Size, triangle: Size }

fn Fans.of(triangles: [[Int; 3]], point_count: Size) -> Fans {
  var starts: List<Size> = List.filled(point_count + 1, 0)
  for corners in triangles {
    for point in corners { starts[point] += 1 }
  }

  // Each start begins at the end of its fan, and moves back as the fan is filled.
  for point in 1..starts.size { starts[point] += starts[point - 1] }
  var spokes = List.filled(3 * triangles.size, Spoke { to: 0, triangle: 0 })
  for triangle, corners in triangles {
    for at, point in corners {
      starts[point] -= 1
      spokes[starts[point]] = Spoke { to: corners[(at + 1) % 3], triangle }
    }
  }

  Fans { starts, spokes }
}

fn Fans.around(self, point: Size) -> [Spoke] { @spokes[@starts[point]..@starts[point + 1]] }
