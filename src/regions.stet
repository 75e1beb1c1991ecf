// Sorts the triangles into regions, which are what the fixed edges cut the shape into. This is done
// before refinement, so that no limit can affect their order.

import ./constrain { Layout }
import ./geometry { cross }
import ./triangulation { Cavity, Triangulation, edges_of }

pub type Regions { pub readonly of_triangle: List<Size>, pub readonly areas: List<F64> }

// The triangles are numbered as they'll be when only those that are kept are left.
pub fn Regions.of(layout: Layout, is_kept: [Bool]) -> Regions {
  mesh = layout.mesh
  var found: List<Size?> = List.filled(is_kept.size, none), count: Size = 0
  for triangle in 0..is_kept.size {
    if is_kept[triangle] and found[triangle] is none {
      spread(mesh, triangle, count, edit found)
      count += 1
    }
  }

  var regions = Regions { of_triangle: [], areas: List.filled(count, 0.0) }
  for triangle in 0..found.size {
    region = found[triangle] else continue
    [a, b, c] = mesh.corner_points(triangle)
    regions.of_triangle.push(region)
    regions.areas[region] += cross(b - a, c - a).abs() / 2.0
  }

  regions
}

// Gives the region to every triangle that can be reached without crossing a fixed edge.
fn spread(mesh: Triangulation, start: Size, region: Size, edit found: [Size?]) {
  var pending: List<Size> = [start]
  while pending.pop() is some(triangle) {
    if found[triangle] is not none { continue }
    found[triangle] = region
    for edge in edges_of(triangle) {
      if not mesh.is_fixed(edge) { pending.push(mesh.twin(edge) / 3) }
    }
  }
}

// Call this just after a cavity is filled. One that divides a fixed edge can be in two regions, so
// each new triangle takes the region of the old one that had its edge of the rim.
pub fn Regions.record_fill(edit self, cavity: Cavity, fan: [Size]) {
  inherited = cavity.rim.map(edge => @of_triangle[edge / 3])
  for at, triangle in fan {
    @of_triangle.grow_to(triangle + 1, inherited[at])
    @of_triangle[triangle] = inherited[at]
  }
}
