// Markers at random places, against a slow model that searches the mesh which has no markers.

import random
import trimesh { Domain, Marker, MarkerProblem, Mesh, Point, Segment, any_size }
import ./checked { checked, checked_with_markers }
import ./measures { length }
import ./shapes { Corners, box, limits, marker, polar, shape }
import ./signs { lies_on }
import ./survey { region_at, segments_of }

// Returns what's wrong with the earliest marker that's wrong, naming any segment that it's on.
fn expected_problems(
  domain: Domain<Int>,
  plain: Mesh<Int>,
  markers: [Marker<Int>],
) -> List<MarkerProblem> {
  var regions = List<Int>()
  for index, each in markers {
    if not each.place.x.is_finite() { return [:place_not_finite(index)] }
    if each.size == 0.0 { return [:size_not_positive(index)] }
    under = segments_of(domain)
      .filter(side => side.from != side.to and lies_on(each.place, side.from, side.to))
    if not under.is_empty() {
      return under.map(side => MarkerProblem.on_segment(index, side.id))
    }

    region = region_at(plain, each.place) else return [:outside_shape(index)]
    if regions.find(region) is some(earlier) { return [:same_region(earlier, index)] }
    regions.push(region)
  }

  []
}

// On a grid this small, many markers are on lines, crossings and unlabeled edges.
test "the earliest wrong marker is named, and the others change nothing in the mesh" (seed: u32) {
  var rng = random.new(seed)
  path: Corners = List.filled_by(2 + rng.below(9), _ => (F64(rng.below(5)), F64(rng.below(5))))
  domain = shape(box(0, 0, 6, 4), [box(4, 1, 5, 3)], [path])
  (min_angle, max_points) = (30.0 * rng.float(), 50 + rng.below(100))
  plain = checked(domain, limits(min_angle, max_points), any_size)
  for _ in 0..5 {
    markers = List.filled_by(1 + rng.below(4), material => {
      x = if rng.below(30) == 0 { F64.nan() } else { F64(rng.below(26)) / 4.0 }
      marker(
        x,
        F64(rng.below(17)) / 4.0,
        material,
        if rng.below(30) == 0 { 0.0 } else { F64.infinity() },
      )
    })

    expected = expected_problems(domain, plain, markers)
    mesh = checked_with_markers(
      domain,
      markers,
      limits(min_angle, max_points),
      any_size,
    ) catch MarkerProblem(problem) {
      expect expected.has(problem)
      continue
    }

    expect expected.is_empty()
    expect Mesh { ..mesh, regions: plain.regions, triangle_regions: plain.triangle_regions }
      == plain
  }
}

// The lines bend through each other's ends and crossings, and have flat triangles between them.
test "a marker is refused on a segment, and not much over ten tolerances from one" (seed: u32) {
  var rng = random.new(seed)
  (blur, heading) = (F64(10).pow(-15.0 + 4.0 * rng.float()), 360.0 * rng.float())
  lines: List<Corners> = List.filled_by(1 + rng.below(6), _ => {
    (dx, dy) = polar(0.1 + 0.2 * rng.float(), heading + F64(10).pow(2.0 - 15.0 * rng.float()))
    (x, y, back) = (0.5 + blur * rng.float(), 0.5 + blur * rng.float(), rng.float())
    [(x - back * dx, y - back * dy), (x + dx, y + dy)]
  })

  domain = shape([(0, 0.1), (0.9, 0), (1, 0.9), (0.1, 1)], lines: lines)
  segments = segments_of(domain)
  for _ in 0..10 {
    side = segments[rng.below(segments.size)]
    along = [0.0, 1.0, rng.float()][rng.below(3)]
    (dx, dy) = polar([0.0, 1e-14, 1.5e-13, 1e-12][rng.below(4)], 360.0 * rng.float())
    place = side.from + (side.to - side.from) * along + Point(dx, dy)
    gaps = segments.map(each => gap(place, each))
    markers = [marker(place.x, place.y, 0)]
    _ = checked_with_markers(
      domain,
      markers,
      limits(20, 60),
      any_size,
    ) catch MarkerProblem(problem) {
      match problem {
        :on_segment(0, id) => {
          expect any at, each in segments { each.id == id and gaps[at] < 1.2e-13 }
        }
        else => {
          expect problem == :outside_shape(0)
            and side.id.feature == :outline
            and (dx, dy) != (0.0, 0.0)
        }
      }

      continue
    }

    expect gaps.all(each => each > 1e-14)
  }
}

fn gap(place: Point, segment: Segment<Int>) -> F64 {
  (way, offset) = (segment.to - segment.from, place - segment.from)
  along = (way.x * offset.x + way.y * offset.y) / (way.x * way.x + way.y * way.y)
  length(offset, way * along.clamp(0, 1))
}
