// Compares a call that smooths with one that doesn't.

import ./src/promises { is_free }
import ./trimesh {
  Domain, Limits, Marker, MarkerProblem, Mesh, Point, Problem, generate_with_markers,
}

pub proof fn smoothing_moves_only_free_points(
  shape: Domain<Int>,
  markers: [Marker<Int>],
  limits: Limits,
  size_at: pure fn(Point) -> F64,
) {
  spec no_passes = Limits { ..limits, smoothing_passes: 0 }
  claim if generate_with_markers(shape, markers, limits, size_at) returns smoothed
      and generate_with_markers(shape, markers, no_passes, size_at) returns rough {
    identical(smoothed, Mesh { ..rough, points: smoothed.points, flaws: smoothed.flaws })
      and smoothed.points.size == rough.points.size
      and every at, place in rough.points {
        is_free(rough.chains, at) or identical(smoothed.points[at], place)
      }
  }
}

// Whatever is refused with one number of passes is refused in the same way with any other.
pub proof fn smoothing_changes_no_refusal(
  shape: Domain<Int>,
  markers: [Marker<Int>],
  limits: Limits,
  size_at: pure fn(Point) -> F64,
  smoothing_passes: Int,
) {
  spec other = Limits { ..limits, smoothing_passes }
  claim if generate_with_markers(shape, markers, limits, size_at) fails Problem(refusal) {
    generate_with_markers(shape, markers, other, size_at) fails Problem(same)
      and identical(refusal, same)
  }

  claim if generate_with_markers(shape, markers, limits, size_at) fails MarkerProblem(refusal) {
    generate_with_markers(shape, markers, other, size_at) fails MarkerProblem(same)
      and identical(refusal, same)
  }
}
