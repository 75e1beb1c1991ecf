// Fills a polygon with well-shaped triangles. Describe the shape as a Domain, and call `generate`.

pub module

import ./src/carve { carve }
import ./src/constrain { Layout }
import ./src/domain { largest_coordinate }
import ./src/finish { finish }
import ./src/geometry
import ./src/mesh
import ./src/problem
import ./src/promises {
  are_beside, follows_edges, has_angle, has_sound_numbers, is_beyond_floats, is_fair_to_numbers,
  is_finite, is_partitioned, is_sealed, is_small_enough, runs_along, turns_left,
}
import ./src/quality
import ./src/refine { refine }
import ./src/regions { Regions }
import ./src/sketch { Sketch }

pub type Point = geometry.Point
pub type Domain<Label: Owned + Copy> = domain.Domain<Label>
pub type Side<Label: Owned + Copy> = domain.Side<Label>
pub type Line<Label: Owned + Copy> = domain.Line<Label>
pub type Marker<Label: Owned + Copy> = domain.Marker<Label>
pub type Segment<Label: Owned + Copy> = domain.Segment<Label>
pub type SegmentId = domain.SegmentId
pub type Feature = domain.Feature
pub type Mesh<Label: Owned + Copy> = mesh.Mesh<Label>
pub type Chain<Label: Owned + Copy> = mesh.Chain<Label>
pub type Edge<Label: Owned + Copy> = mesh.Edge<Label>
pub type Flanks = mesh.Flanks
pub type Region<Label: Owned + Copy> = mesh.Region<Label>
pub type Flaw = mesh.Flaw
pub type Reason = mesh.Reason
pub type Limits = quality.Limits
pub type Problem = problem.Problem
pub type MarkerProblem = problem.MarkerProblem

// Returns an outline or a hole whose sides all have the same label.
pub fn ring<Label: Owned + Copy>(corners: [Point], label: Label) -> List<Side<Label>> {
  domain.ring(corners, label)
}

// A sizing function for a mesh in which only the angles matter.
pub fn any_size(_point: Point) -> F64 { F64.infinity() }

// Meshes the shape. `size_at` gives the longest edge that's wanted at a place, which has to be
// positive. A triangle is held to the least of the sizes at its corners and its centroid.
//
// If `min_angle` is above 0 and there are points to spare, no obtuse angle faces a labeled edge
// that floats could divide.
//
// Running out of points isn't a failure, so look at the mesh's `flaws`.
pub fn generate<Label: Owned + Copy>(
  shape: Domain<Label>,
  limits: Limits,
  size_at: pure fn(Point) -> F64,
) -> Mesh<Label> fails Problem {
  // It gives just the mesh or the refusal that `generate_with_markers` gives for no markers, so all
  // of that function's claims hold here too.
  claim if succeeds {
    identical(result, generate_with_markers(shape, [], limits, size_at))
  }

  claim if fails Problem(refusal) {
    generate_with_markers(shape, [], limits, size_at) fails Problem(same)
      and identical(refusal, same)
  }

  generate_with_markers(shape, [], limits, size_at) catch MarkerProblem(_) {
    panic("there's no marker to refuse")
  }
}

// Does the same, and gives each marker's material to the region that holds its place. A triangle
// is held to its own region's size as well as to `size_at`.
pub fn generate_with_markers<Label: Owned + Copy>(
  shape: Domain<Label>,
  markers: [Marker<Label>],
  limits: Limits,
  size_at: pure fn(Point) -> F64,
) -> Mesh<Label> fails Problem | MarkerProblem {
  // The point budget is never exceeded.
  claim if succeeds { result.points.size <= limits.max_points }

  // Every segment has an unbroken chain with its label.
  claim if succeeds { result.chains.size == shape.segments().size }
  claim if succeeds {
    every at, segment in shape.segments() {
      result.chains[at].segment == segment.id and identical(result.chains[at].label, segment.label)
    }
  }

  claim if succeeds {
    every chain in result.chains { follows_edges(chain.points, result.triangles) }
  }

  // The chain goes along its own segment, from one end to the other.
  spec scale = largest_coordinate(shape.segments())
  claim if succeeds {
    every at, segment in shape.segments() {
      runs_along(result.chains[at].points, result.points, segment.from, segment.to, scale)
    }
  }

  // A triangle that's given as left or right of a labeled edge is on that side of it.
  claim if succeeds { result.flanks.size == result.labeled_edges().size }
  claim if succeeds {
    every at, edge in result.labeled_edges() {
      are_beside(result.flanks[at], edge.from, edge.to, result.triangles)
    }
  }

  // No triangle is flat or inside out, and there's no crack or gap between them.
  claim if succeeds {
    every corners in result.triangles { turns_left(corners, result.points) }
  }

  claim if succeeds { is_sealed(result.triangles, result.chains) }

  // Each triangle is in one region, and only labeled edges have different ones on their two sides.
  claim if succeeds {
    is_partitioned(result.triangles, result.chains, result.triangle_regions, result.regions.size)
  }

  // The first regions have the markers' materials, in order, and the others have none.
  claim if succeeds {
    every at, marker in markers {
      at < result.regions.size and identical(result.regions[at].material, some(marker.material))
    }
  }

  claim if succeeds {
    every at in markers.size..result.regions.size { result.regions[at].material is none }
  }

  // A triangle that misses a limit is listed.
  claim if succeeds {
    every at in 0..result.triangles.size {
      (has_angle(result.corners(at), limits.min_angle)
          and is_small_enough(result, at, markers, size_at))
        or result.flaws.any(flaw => flaw.triangle == at)
    }
  }

  // Each flaw says just which limits its triangle misses, and there's at least one.
  claim if succeeds {
    every flaw in result.flaws {
      0 <= flaw.triangle < result.triangles.size
        and flaw.is_skinny != has_angle(result.corners(flaw.triangle), limits.min_angle)
        and flaw.is_too_large != is_small_enough(result, flaw.triangle, markers, size_at)
        and (flaw.is_skinny or flaw.is_too_large)
    }
  }

  // No triangle is listed twice.
  claim if succeeds {
    every i in 1..result.flaws.size { result.flaws[i - 1].triangle < result.flaws[i].triangle }
  }

  // Nobody is told to raise a budget that had points to spare, that a corner explains a size, or
  // that floats can't divide what they can.
  claim if succeeds {
    every flaw in result.flaws {
      match flaw.reason {
        :point_budget => result.points.size == limits.max_points
        :sharp_corner(_) => not flaw.is_too_large
        :precision => is_beyond_floats(
          result.corners(flaw.triangle),
          result.points,
          result.triangles,
          result.chains,
          scale,
        )
      }
    }
  }

  // A number or a count is only refused if it's wrong, and the problem says which one it is.
  claim (fails :bad_angle(_)) == not 0.0 <= limits.min_angle <= 60.0
  claim if fails :bad_size(at, size) { identical(size, size_at(at)) and not size > 0.0 }
  claim if fails :scale_out_of_range(_) { not 1e-50 <= scale <= 1e50 }
  claim if fails :too_few_points(:hole(at)) { at < shape.holes.size and shape.holes[at].size < 3 }
  claim if fails :too_few_points(:line(at)) {
    at < shape.lines.size and shape.lines[at].points.size < 2
  }

  claim if fails :not_finite(id) {
    any segment in shape.segments() { segment.id == id and not is_finite(segment) }
  }

  // No marker with a meaningless number is accepted, or passed over for a later one.
  claim if succeeds {
    every marker in markers { has_sound_numbers(marker) }
  }

  claim if fails MarkerProblem(refusal) { is_fair_to_numbers(refusal, markers) }

  if not quality.is_valid_angle(limits.min_angle) { fail :bad_angle(limits.min_angle) }
  var layout = Layout.of(Sketch.of(shape), limits.max_points)
  is_kept = carve(layout)
  regions = Regions.of(layout, is_kept, markers)
  layout.cut_out(is_kept)
  refined = refine(layout, regions, limits, size_at)
  finish(refined, shape.segments(), markers, limits, size_at)
}
