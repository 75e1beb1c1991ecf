// Puts a refined mesh in the form that the caller gets, and examines it in that form. So what's
// promised of it doesn't depend on refinement's own records being right.

import ./domain { Segment }
import ./geometry { Point }
import ./mesh { Chain, Flaw, Mesh }
import ./promises { has_angle, has_size }
import ./quality { Limits, Quality }
import ./refine { Refiner }
import ./triangulation { frame_size }

// Drops the frame's corners, gives the chains their labels, and lists the flaws.
pub fn finish<Label: Owned + Copy>(
  refined: Refiner,
  segments: [Segment<Label>],
  limits: Limits,
  size_at: pure fn(Point) -> F64,
) -> Mesh<Label> {
  layout = refined.layout
  triangles = List.filled_by(layout.mesh.triangle_count(), triangle => {
    [a, b, c] = layout.mesh.corners(triangle)
    [a - frame_size, b - frame_size, c - frame_size]
  })

  chains = List.filled_by(segments.size, at => Chain {
    segment: segments[at].id,
    label: segments[at].label,
    points: layout.chain(layout.strokes[at]).map(vertex => vertex - frame_size),
  })

  var made = Mesh { points: layout.mesh.points[frame_size..], triangles, chains, flaws: [] }
  if not are_unbroken(made.chains, made.triangles) { panic("a chain has a gap") }
  made.flaws = list_flaws(made, refined, limits, size_at)
  made
}

fn are_unbroken<Label: Owned + Copy>(chains: [Chain<Label>], triangles: [[Int; 3]]) -> Bool {
  claim if result {
    every chain in chains { follows_edges(chain.points, triangles) }
  }

  beside = triangles_beside(chains, triangles)
  for chain in chains {
    for i in 1..chain.points.size {
      (from, to) = (chain.points[i - 1], chain.points[i])
      some(some(at)) = beside.get(undirected(from, to)) else return false
      if not (triangles[at].has(from) and triangles[at].has(to)) { return false }
    }
  }

  true
}

// Looks for a triangle beside each edge of the chains.
fn triangles_beside<Label: Owned + Copy>(
  chains: [Chain<Label>],
  triangles: [[Int; 3]],
) -> Map<(Int, Int), Size?> {
  var beside = Map<(Int, Int), Size?>()
  for chain in chains {
    for i in 1..chain.points.size {
      beside[undirected(chain.points[i - 1], chain.points[i])] = none
    }
  }

  for at, [a, b, c] in triangles {
    for edge in [undirected(a, b), undirected(b, c), undirected(c, a)] {
      if beside.has(edge) { beside[edge] = at }
    }
  }

  beside
}

fn undirected(a: Int, b: Int) -> (Int, Int) { (min(a, b), max(a, b)) }

pub spec fn follows_edges(path: [Int], triangles: [[Int; 3]]) -> Bool {
  every i in 1..path.size {
    any corners in triangles { corners.has(path[i - 1]) and corners.has(path[i]) }
  }
}

fn list_flaws<Label: Owned + Copy>(
  made: Mesh<Label>,
  refined: Refiner,
  limits: Limits,
  size_at: pure fn(Point) -> F64,
) -> List<Flaw> {
  claim every at in 0..made.triangles.size {
    (has_angle(made.corners(at), limits.min_angle) and has_size(made.corners(at), size_at))
      or result.any(flaw => flaw.triangle == at)
  }

  claim every flaw in result {
    0 <= flaw.triangle < made.triangles.size
      and flaw.is_skinny != has_angle(made.corners(flaw.triangle), limits.min_angle)
      and flaw.is_too_large != has_size(made.corners(flaw.triangle), size_at)
      and (flaw.is_skinny or flaw.is_too_large)
  }

  claim every i in 1..result.size { result[i - 1].triangle < result[i].triangle }

  claim every flaw in result {
    if flaw.reason is :point_budget { not refined.layout.has_room() }
  }

  claim every flaw in result {
    if flaw.reason is :sharp_corner(_) { not flaw.is_too_large }
  }

  min_sine = limits.min_sine()
  var flaws = List<Flaw>()
  for triangle in 0..made.triangles.size {
    quality = Quality.measure(made.corners(triangle), size_at)
    if quality.is_poor(min_sine) {
      flaws.push(Flaw {
        triangle,
        is_skinny: quality.is_skinny(min_sine),
        is_too_large: quality.is_too_large(),
        reason: refined.reason(triangle, quality),
      })
    }
  }

  flaws
}
