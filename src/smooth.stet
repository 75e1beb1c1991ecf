// Moves each free point to the average of the points that it's joined to.
//
// That can turn a triangle inside out, or spoil what refinement achieved. So a move that would
// break one of the mesh's rules is left out.

import ./geometry { Point, cross, side_lengths }
import ./mesh { Mesh }
import ./refine { Refiner }
import ./triangulation { frame_size }

const max_passes = 100

// The triangles around each point. A pass reads these in order, which is several times as fast as
// walking around each point by its half-edges.
type Fans { starts: List<Size>, triangles: List<Size> }

// `made` has the points and the triangles of `refined`, which is left as it was.
pub fn smooth<Label: Owned + Copy>(
  edit made: Mesh<Label>,
  refined: Refiner,
  passes: Int,
  size_at: pure fn(Point) -> F64,
) {
  if passes <= 0 { return }
  movable = movable_points(made, refined)
  fans = Fans.of(made.triangles, made.points.size)
  var sizes = copy refined.sizes[frame_size..]
  for _ in 0..min(passes, max_passes) {
    for point in movable {
      fan = fans.around(point)
      (place, size) = (made.points[point], sizes[point])
      made.points[point] = average_around(made, point, fan)

      // The sizing function is only asked once the new place is known to be in the shape.
      if are_upright(made, fan, refined) {
        sizes[point] = size_at(made.points[point])
        if are_allowed(made, fan, refined, sizes, size_at) { continue }
      }

      made.points[point] = place
      sizes[point] = size
    }
  }
}

// Returns the free points in order, but for any that makes a flat triangle with a labeled edge.
// That triangle may be the reason why the edge is crowded, or why another is left for `precision`.
fn movable_points<Label: Owned + Copy>(made: Mesh<Label>, refined: Refiner) -> List<Size> {
  var is_held = List.filled(made.points.size, false)
  for chain in made.chains {
    for point in chain.points { is_held[point] = true }
  }

  built = refined.layout.mesh
  for edge in 0..built.edges.size {
    if built.is_fixed(edge) and not is_upright(made.corners(edge / 3), refined.layout.tolerance) {
      is_held[built.apex(edge) - frame_size] = true
    }
  }

  List.filled_by(is_held.size, point => Size(point)).filter(point => not is_held[point])
}

fn Fans.of(triangles: [[Int; 3]], point_count: Size) -> Fans {
  var starts: List<Size> = List.filled(point_count + 1, 0)
  for corners in triangles {
    for point in corners { starts[point] += 1 }
  }

  // Each start begins at the end of its fan, and moves back as the fan is filled.
  for point in 1..starts.size { starts[point] += starts[point - 1] }
  var around: List<Size> = List.filled(3 * triangles.size, 0)
  for triangle, corners in triangles {
    for point in corners {
      starts[point] -= 1
      around[starts[point]] = triangle
    }
  }

  Fans { starts, triangles: around }
}

fn Fans.around(self, point: Size) -> [Size] { @triangles[@starts[point]..@starts[point + 1]] }

// A free point has triangles all around it, so each neighbor follows it in just one of them.
fn average_around<Label: Owned + Copy>(made: Mesh<Label>, point: Size, fan: [Size]) -> Point {
  var sum = Point(0, 0)
  for triangle in fan {
    [a, b, c] = made.triangles[triangle]
    sum = sum + made.points[if point == a { b } else if point == b { c } else { a }]
  }

  sum / F64(fan.size)
}

fn are_upright<Label: Owned + Copy>(
  made: Mesh<Label>,
  triangles: [Size],
  refined: Refiner,
) -> Bool {
  triangles.all(triangle => is_upright(made.corners(triangle), refined.layout.tolerance))
}

// Says whether a triangle is counterclockwise and thicker than the tolerance, which is more than
// rounding could account for.
fn is_upright(corners: [Point; 3], tolerance: F64) -> Bool {
  [a, b, c] = corners
  [ab, bc, ca] = side_lengths(corners)
  cross(b - a, c - a) > tolerance * max(ab, max(bc, ca))
}

// `sizes` has the wanted size at each point.
fn are_allowed<Label: Owned + Copy>(
  made: Mesh<Label>,
  triangles: [Size],
  refined: Refiner,
  sizes: [F64],
  size_at: pure fn(Point) -> F64,
) -> Bool {
  triangles.all(triangle => {
    [a, b, c] = made.triangles[triangle]
    refined.allows(triangle, made.corners(triangle), [sizes[a], sizes[b], sizes[c]], size_at)
  })
}
