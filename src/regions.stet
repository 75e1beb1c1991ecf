// Sorts the triangles into regions, which are what the fixed edges cut the shape into. This is done
// before refinement, so that no limit can affect their order.

import ./constrain { Layout }
import ./domain { Marker }
import ./geometry { Point, cross }
import ./locate { locate, segment_near }
import ./problem { MarkerProblem }
import ./promises { has_sound_numbers, is_fair_to_numbers }
import ./sketch { Stroke }
import ./triangulation { Cavity, Triangulation, edges_of }

// A marker that's this many tolerances from a chain may be on the segment that the caller drew.
const reach_in_tolerances = 8.0

// Marker i is in region i.
pub type Regions {
  pub readonly of_triangle: List<Size>,
  pub readonly areas: List<F64>,
  sizes: List<F64>,
}

// The triangles are numbered as they'll be when only those that are kept are left.
pub fn Regions.of<Label: Owned + Copy>(
  layout: Layout,
  is_kept: [Bool],
  markers: [Marker<Label>],
) -> Regions fails MarkerProblem {
  claim if succeeds { result.areas.size >= markers.size }
  claim if succeeds {
    every marker in markers { has_sound_numbers(marker) }
  }

  claim if fails MarkerProblem(refusal) { is_fair_to_numbers(refusal, markers) }

  mesh = layout.mesh
  var found = mark(layout, is_kept, markers), count = markers.size
  for triangle in 0..is_kept.size {
    if is_kept[triangle] and found[triangle] is none {
      spread(mesh, triangle, count, edit found)
      count += 1
    }
  }

  sizes = markers.map(marker => marker.size) + List.filled(count - markers.size, F64.infinity())
  var regions = Regions { of_triangle: [], areas: List.filled(count, 0.0), sizes }
  for triangle in 0..found.size {
    region = found[triangle] else continue
    [a, b, c] = mesh.corner_points(triangle)
    regions.of_triangle.push(region)
    regions.areas[region] += cross(b - a, c - a).abs() / 2.0
  }

  regions
}

// Returns the marker in each triangle's region, or refuses the earliest one that's wrong.
fn mark<Label: Owned + Copy>(
  layout: Layout,
  is_kept: [Bool],
  markers: [Marker<Label>],
) -> List<Size?> fails MarkerProblem {
  claim if succeeds {
    every marker in markers { has_sound_numbers(marker) }
  }

  claim if fails MarkerProblem(refusal) { is_fair_to_numbers(refusal, markers) }

  mesh = layout.mesh
  var found: List<Size?> = List.filled(is_kept.size, none)
  if markers.is_empty() { return found }

  homes = locate(mesh, markers.map(marker => marker.place))
  strayed = layout.strokes.filter(stroke => has_strayed(layout, stroke))
  for index, marker in markers {
    place = marker.place
    if not (place.x.is_finite() and place.y.is_finite()) { fail :place_not_finite(index) }
    if not marker.size > 0.0 { fail :size_not_positive(index) }
    home = homes[index] else fail :outside_shape(index)
    if stroke_at(layout, strayed, home, place) is some(stroke) {
      fail :on_segment(index, stroke.id)
    }

    if not is_kept[home] { fail :outside_shape(index) }
    if found[home] is some(earlier) { fail :same_region(earlier, index) }
    spread(mesh, home, index, edit found)
  }

  found
}

// Returns a stroke that a place is on. Only those that have strayed can't be found by their edges.
fn stroke_at(layout: Layout, strayed: [Stroke], home: Size, place: Point) -> Stroke? {
  reach = reach_in_tolerances * layout.tolerance
  if segment_near(layout.mesh, home, place, reach) is some(segment) {
    return layout.strokes[segment]
  }

  strayed.first_where(stroke => is_near_stroke(layout, place, stroke, 2.0))
}

// A row of points can draw a chain out of reach of its segment. The margin here, and the width
// above, allow for a stroke's ends having moved by a tolerance.
fn has_strayed(layout: Layout, stroke: Stroke) -> Bool {
  not layout.chain(stroke).all(
    vertex => is_near_stroke(layout, layout.mesh.points[vertex], stroke, reach_in_tolerances - 2.0)
  )
}

fn is_near_stroke(layout: Layout, point: Point, stroke: Stroke, tolerances: F64) -> Bool {
  points = layout.mesh.points
  point.is_near(points[stroke.from], points[stroke.to], tolerances * layout.tolerance)
}

// Gives the region to every triangle that can be reached without crossing a fixed edge.
fn spread(mesh: Triangulation, start: Size, region: Size, edit found: [Size?]) {
  var pending: List<Size> = [start]
  while pending.pop() is some(triangle) {
    if found[triangle] is not none { continue }
    found[triangle] = region
    for edge in edges_of(triangle) {
      if not mesh.is_fixed(edge) { pending.push(mesh.twin(edge) / 3) }
    }
  }
}

// Returns the longest edge that's wanted in the triangle's own region.
pub fn Regions.size_for(self, triangle: Size) -> F64 { @sizes[@of_triangle[triangle]] }

// Call this just after a cavity is filled. One that divides a fixed edge can be in two regions, so
// each new triangle takes the region of the old one that had its edge of the rim.
pub fn Regions.record_fill(edit self, cavity: Cavity, fan: [Size]) {
  if cavity.split is none {
    // It's all in one region, and the fan has reused its triangles and added the rest at the end.
    @of_triangle.grow_to(fan[fan.size - 1] + 1, @of_triangle[fan[0]])
    return
  }

  inherited = cavity.rim.map(edge => @of_triangle[edge / 3])
  for at, triangle in fan {
    @of_triangle.grow_to(triangle + 1, inherited[at])
    @of_triangle[triangle] = inherited[at]
  }
}
