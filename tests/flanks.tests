// The triangles on either side of a labeled edge.

import trimesh { Flanks, Mesh }
import ./checked { checked }
import ./shapes { box, limits, shape }

pub fn flanks_of(mesh: Mesh<Int>, label: Int) -> List<Flanks> {
  var found = List<Flanks>()
  for at, edge in mesh.labeled_edges() {
    if edge.label == label { found.push(mesh.flanks[at]) }
  }

  expect not found.is_empty()
  found
}

test "a side has a triangle on the shape's side of it, and none on the other" {
  (outline, hole) = (box(0, 0, 4, 4), box(1, 1, 2, 2))
  is_clockwise = each(false, true)
  rings = [outline, hole].map(ring => if is_clockwise { ring.reversed() } else { ring })
  mesh = checked(shape(rings[0], [rings[1]]), limits(25, 500), _ => 0.7)
  for side in 0..4 {
    for (label, is_on_left) in [(side, not is_clockwise), (1000 + side, is_clockwise)] {
      for Flanks { left, right } in flanks_of(mesh, label) {
        expect (left is not none) == is_on_left and (right is none) == is_on_left
      }
    }
  }
}

test "segments that overlap each have their own left and right" {
  domain = shape(box(0, 0, 4, 2), lines: [[(1, 0), (1, 2)], [(1, 2), (1, 0)], [(4, 2), (4, 0)]])
  mesh = checked(domain, limits(25, 500), _ => 0.7)
  (upward, downward) = each((-1, -2), (1, -3))
  expect flanks_of(mesh, upward).map(beside => Flanks { left: beside.right, right: beside.left })
    == flanks_of(mesh, downward).reversed()
}

test "a slit has a triangle on each side, and a pinned point has no edge" {
  slit = shape([(0, 0), (4, 0), (4, 4), (2, 3), (4, 4), (0, 4)], lines: [[(1, 1), (1, 1)]])
  mesh = checked(slit, limits(0, 500), _ => 9)
  expect mesh.flanks.size == 6
  expect flanks_of(mesh, each(2, 3))
    .all(beside => beside.left is not none and beside.right is not none)
}
