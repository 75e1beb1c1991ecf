// Thin wedges whose sides are crossed, or drawn in several pieces.

import trimesh { Domain, Limits, Mesh, Point }
import ./rules { checked, checked_with_smoothing, crowded_count, smallest_in }
import ./shapes { Corners, box, shape }

fn is_all_for_tip(mesh: Mesh<Int>) -> Bool {
  mesh.flaws.all(flaw => flaw.reason is :sharp_corner(tip) and mesh.points[tip] == Point(0, 0))
}

// The wedge is of 0.004 degrees.
fn layer(lines: [Corners]) -> Domain<Int> {
  shape(box(-1, -1, 5, 1), lines: lines + [[(0, 0), (4, 0.00028)]])
}

test "a thin wedge takes few more points if one of its sides is divided" {
  domain = each(
    layer([[(0, 0), (4, 0)], [(2, -1), (2, 1)]]),
    layer([[(0, 0), (4, 0)], [(2, -1), (2, 0)]]),
    layer([[(0, 0), (2, 0), (4, 0)]]),
  )

  limits = Limits { min_angle: 25, max_points: 20_000, smoothing_passes: each(0, 3) }
  (_, mesh) = checked_with_smoothing(domain, [], limits, _ => 0.2)
  expect mesh.points.size < 2500 and crowded_count(mesh) == 0
  expect is_all_for_tip(mesh) and smallest_in(mesh) >= 0.002
}

test "a line that's another in part, but rounded, may be crossed at a slant" {
  lines: List<Corners> = [[(0, 0), (3, 1)], [(0, 0), (2, 0.666667)], [(1, -1), (1, 2)]]
  mesh = checked(shape(box(-1, -1, 4, 2), lines: lines), 25, 20_000, _ => 0.2)
  expect mesh.points.size < 3000 and is_all_for_tip(mesh)
}

test "a line may cut a thin spike in two" {
  spike = shape([(0, 0), (4, 0), (4, 0.00028)], lines: [[(2, 0), (2, 0.00014)]])
  mesh = checked(spike, 25, 20_000, _ => 0.2)
  expect mesh.points.size < 400 and is_all_for_tip(mesh)
  expect mesh.regions.map(region => region.area.to_fixed(12)).sorted()
    == ["0.000140000000", "0.000420000000"]
}
