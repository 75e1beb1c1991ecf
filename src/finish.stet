// Puts a refined mesh in the form that the caller gets, and examines it in that form. So what's
// promised of it doesn't depend on refinement's own records being right.

import ./audit {
  Ends, are_counterclockwise, are_regions_whole, are_sides_paired, chain_edges, is_indivisible,
  is_on_segment, is_unbroken, side_at, undirected,
}
import ./domain { Marker, Segment, largest_coordinate }
import ./geometry { Point }
import ./mesh { Chain, Flanks, Flaw, Mesh, Region }
import ./promises {
  are_beside, edges_along, follows_edges, has_angle, is_beyond_floats, is_small_enough, runs_along,
}
import ./quality { Limits, Quality }
import ./refine { Refiner }
import ./smooth { smooth }
import ./triangulation { HalfEdge, Triangulation, edges_of }

// Gives the chains their labels, smooths, and lists the regions and flaws.
pub fn finish<Label: Owned + Copy>(
  refined: Refiner,
  segments: [Segment<Label>],
  markers: [Marker<Label>],
  limits: Limits,
  size_at: pure fn(Point) -> F64,
) -> Mesh<Label> {
  layout = refined.layout
  triangles = List.filled_by(layout.mesh.triangle_count(), triangle => {
    [a, b, c] = layout.mesh.corners(triangle)
    [Int(a), Int(b), Int(c)]
  })

  chains = List.filled_by(segments.size, at => Chain {
    segment: segments[at].id,
    label: segments[at].label,
    points: layout.chain(layout.strokes[at]).map(vertex => Int(vertex)),
  })

  var made = Mesh {
    points: layout.mesh.points,
    triangles,
    chains,
    flaws: [],
    regions: list_regions(refined.regions.areas, markers),
    triangle_regions: refined.regions.of_triangle.map(region => Int(region)),
  }

  smooth(edit made, refined, limits.smoothing_passes, size_at)

  scale = largest_coordinate(segments)
  beside = triangles_beside(layout.mesh)
  check_chains(made, segments, scale, beside)
  if not are_counterclockwise(made.triangles, made.points) {
    panic("a triangle is flat or inside out")
  }

  if not are_sides_paired(made.triangles, made.chains, layout.mesh.edges) {
    panic("the triangles don't end just where the shape does")
  }

  if not are_regions_whole(
    made.triangles, made.chains, made.triangle_regions, made.regions.size, layout.mesh.edges,
  ) {
    panic("a region ends at an edge that has no label")
  }

  made.flanks = list_flanks(made.chains, made.triangles, layout.mesh.edges, beside)
  made.flaws = list_flaws(made, refined, markers, limits, size_at)
  check_precision(made, refined, scale)
  made
}

fn list_regions<Label: Owned + Copy>(
  areas: [F64],
  markers: [Marker<Label>],
) -> List<Region<Label>> {
  List.filled_by(areas.size, at => Region<Label> {
    area: areas[at],
    material: if at < markers.size { some(markers[at].material) } else { none },
  })
}

// Returns a triangle beside each fixed edge.
fn triangles_beside(built: Triangulation) -> Map<Ends, Size> {
  fixed = built.fixed_edges()
  var beside = Map<Ends, Size>()
  beside.reserve(fixed.size / 2)  // A line's edge is there as both of its halves.
  for edge in fixed {
    beside[undirected(built.from(edge), built.to(edge))] = edge / 3
  }

  beside
}

fn check_chains<Label: Owned + Copy>(
  made: Mesh<Label>,
  segments: [Segment<Label>],
  scale: F64,
  beside: Map<Ends, Size>,
) {
  claim every at, segment in segments {
    at < made.chains.size
      and follows_edges(made.chains[at].points, made.triangles)
      and runs_along(made.chains[at].points, made.points, segment.from, segment.to, scale)
  }

  for at, segment in segments {
    path = made.chains[at].points
    if not is_unbroken(path, made.triangles, beside) { panic("a chain has a gap") }
    if not is_on_segment(path, made.points, segment.from, segment.to, scale) {
      panic("a chain isn't on its segment")
    }
  }
}

fn list_flanks<Label: Owned + Copy>(
  chains: [Chain<Label>],
  triangles: [[Int; 3]],
  halves: [HalfEdge],
  beside: Map<Ends, Size>,
) -> List<Flanks> {
  claim result.size == chains.flat_map(edges_along).size
  claim every at, edge in chains.flat_map(edges_along) {
    are_beside(result[at], edge.from, edge.to, triangles)
  }

  var flanks = List<Flanks>()
  for done, chain in chains {
    invariant flanks.size == chains[..done].flat_map(edges_along).size

    spec earlier = chains[..done].flat_map(edges_along)
    for i in 1..chain.points.size {
      invariant flanks.size == earlier.size + i - 1
      invariant every at, edge in earlier + edges_along(chain)[..i - 1] {
        are_beside(flanks[at], edge.from, edge.to, triangles)
      }

      (from, to) = (chain.points[i - 1], chain.points[i])
      near = beside.get(undirected(from, to)) else panic("the chain is unbroken")
      flanks.push(find_flanks(from, to, near, triangles, halves))
    }
  }

  flanks
}

// `near` is one of the triangles beside the edge.
fn find_flanks(
  from: Int,
  to: Int,
  near: Size,
  triangles: [[Int; 3]],
  halves: [HalfEdge],
) -> Flanks {
  claim are_beside(result, from, to, triangles)

  for side in edges_of(near) {
    ends = side_at(triangles, side)
    if ends != (from, to) and ends != (to, from) { continue }
    far = halves[side].twin.map(twin => twin / 3)
    if halves[side].twin is some(twin) and side_at(triangles, twin) != (ends.1, ends.0) {
      panic("the sides are paired")
    }

    return if ends.0 == from {
      Flanks { left: near, right: far }
    } else {
      Flanks { left: far, right: near }
    }
  }

  panic("the triangle is beside the edge")
}

fn list_flaws<Label: Owned + Copy>(
  made: Mesh<Label>,
  refined: Refiner,
  markers: [Marker<Label>],
  limits: Limits,
  size_at: pure fn(Point) -> F64,
) -> List<Flaw> {
  claim every at in 0..made.triangles.size {
    (has_angle(made.corners(at), limits.min_angle) and is_small_enough(made, at, markers, size_at))
      or result.any(flaw => flaw.triangle == at)
  }

  claim every flaw in result {
    0 <= flaw.triangle < made.triangles.size
      and flaw.is_skinny != has_angle(made.corners(flaw.triangle), limits.min_angle)
      and flaw.is_too_large != is_small_enough(made, flaw.triangle, markers, size_at)
      and (flaw.is_skinny or flaw.is_too_large)
  }

  claim every i in 1..result.size { result[i - 1].triangle < result[i].triangle }

  claim every flaw in result {
    if flaw.reason is :point_budget { not refined.layout.has_room() }
  }

  claim every flaw in result {
    if flaw.reason is :sharp_corner(_) { not flaw.is_too_large }
  }

  min_sine = limits.min_sine()
  var flaws = List<Flaw>()
  for triangle in 0..made.triangles.size {
    quality = measure(made, triangle, markers, size_at)
    if quality.is_poor(min_sine) {
      flaws.push(Flaw {
        triangle,
        is_skinny: quality.is_skinny(min_sine),
        is_too_large: quality.is_too_large(),
        reason: refined.reason(triangle, made.corners(triangle), quality),
      })
    }
  }

  flaws
}

fn measure<Label: Owned + Copy>(
  made: Mesh<Label>,
  triangle: Size,
  markers: [Marker<Label>],
  size_at: pure fn(Point) -> F64,
) -> Quality {
  claim result.is_too_large() != is_small_enough(made, triangle, markers, size_at)
  claim every limits: Limits {
    result.is_skinny(limits.min_sine()) != has_angle(made.corners(triangle), limits.min_angle)
  }

  quality = Quality.measure(made.corners(triangle), size_at)
  marker = markers.get(made.triangle_regions[triangle]) else return quality
  quality.held_to(marker.size)
}

fn check_precision<Label: Owned + Copy>(made: Mesh<Label>, refined: Refiner, scale: F64) {
  claim every flaw in made.flaws {
    if flaw.reason is :precision {
      is_beyond_floats(made.corners(flaw.triangle), made.points, made.triangles, made.chains, scale)
    }
  }

  if not made.flaws.any(flaw => flaw.reason is :precision) { return }
  labeled = chain_edges(made.chains)
  for flaw in made.flaws {
    if flaw.reason is not :precision { continue }
    suspects = refined.obstacles(flaw.triangle)
    if not is_indivisible(made, made.corners(flaw.triangle), suspects, labeled, scale) {
      panic("floats could have divided a triangle")
    }
  }
}
