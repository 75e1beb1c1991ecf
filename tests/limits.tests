// The measure of one triangle, against angles that are found another way.

import random
import trimesh { Limits, Point, any_size }
import ./measures { smallest_angle }

fn at_least(min_angle: F64) -> Limits { Limits { min_angle, max_points: 3 } }

test "a triangle meets a limit just under its smallest angle, and not one just over" (seed: u32) {
  var rng = random.new(seed)
  (unit, squash) = (F64(10).powi(rng.below(101) - 50), F64(10).powi(-rng.below(6)))
  [a, b, c] = List.filled_by(3, _ => Point(rng.float(), squash * rng.float()) * unit) else return
  angle = smallest_angle([a, b, c])
  expect at_least(angle - 1e-12).are_met_by([a, b, c], any_size)
  expect not at_least(angle * (1.0 + 1e-11) + 1e-12).are_met_by([a, b, c], any_size)
}

const right_triangle = [Point(0, 0), Point(3, 0), Point(0, 4)]

test "the size at each corner and at the centroid counts" {
  spot = each(Point(0, 0), Point(3, 0), Point(0, 4), Point(1, 4.0 / 3.0))
  (size, is_met) = each((5.0, true), (4.999_999_999_9, false), (-9.0, false), (F64.nan(), false))
  expect at_least(0).are_met_by(right_triangle, at => if at == spot { size } else { 9 }) == is_met
}

test "a triangle that can't be measured doesn't meet the limits" {
  corner = each(Point(3, 0), Point(F64.nan(), 4), Point(F64.infinity(), 4))
  expect not at_least(20).are_met_by([Point(0, 0), Point(3, 0), corner], any_size)
  expect not at_least(F64.nan()).are_met_by(right_triangle, any_size)
}

test "no triangle meets an impossible angle" {
  corners = [Point(0, 0), Point(1, 0), Point(0, 1)]
  expect at_least(each(0.0, 44.0)).are_met_by(corners, any_size)
  expect not at_least(each(46.0, 170.0, 200.0, -10.0)).are_met_by(corners, any_size)
}
