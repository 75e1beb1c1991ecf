// How segments cut a mesh into regions. `checked` finds every mesh's regions for itself too.

import random
import trimesh { Domain, Region, any_size }
import ./checked { checked }
import ./shapes { Corners, bar, box, limits, shape }

fn areas(domain: Domain<Int>) -> List<F64> {
  regions = checked(domain, limits(25, 20_000), any_size).regions
  expect regions.all(region => region.material is none)
  regions.map(region => region.area).sorted_by(area => area)
}

test "a line parts two regions only if it goes all the way across" {
  expect areas(bar()) == [2.0, 6.0]
  expect areas(bar([(1, 0), (1, 1.5)])) == [8.0]
}

test "regions that touch at a point aren't joined" {
  expect areas(shape(box(0, 0, 4, 4), [[(2, 0), (3, 2), (2, 4), (1, 2)]])) == [6.0, 6.0]
  expect areas(shape(box(0, 0, 2, 2), lines: [[(0, 0), (2, 2)], [(2, 0), (0, 2)]]))
    == [1.0, 1.0, 1.0, 1.0]
}

test "a region's area leaves out the holes and regions inside it" {
  loop_line: Corners = box(1, 1, 5, 5) + [(1, 1)]
  expect areas(shape(box(0, 0, 6, 6), [box(2, 2, 4, 4)], [loop_line])) == [12.0, 20.0]
}

test "no limit changes the regions or their order" (seed: u32) {
  var rng = random.new(seed)
  path: Corners = List.filled_by(6, _ => (rng.float(), rng.float()))
  (domain, size) = (shape(box(0, 0, 1, 1), lines: [path]), rng.float() + 0.05)
  refined = checked(domain, limits(35.0 * rng.float(), 16 + rng.below(300)), _ => size)
  expect refined.regions == checked(domain, limits(0, 16), any_size).regions
}
