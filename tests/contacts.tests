// Points that are on a side but for their last digits, as when they were read from a file.

import trimesh { any_size }
import ./rules { checked }
import ./shapes { Corners, box, shape }

test "a side that bends doesn't leave out a point that was inside it" {
  path: Corners = [(0.3, 0.9e-14), (0.31, 1.7e-14), (0.32, 0.1e-14)]
  _ = checked(shape(box(0, 0, 1, 1), lines: [path]), 0, 100, any_size)
}

test "lines may end on a side, a little short of it and a little beyond" {
  lines: List<Corners> = [[(0.5, 0.5), (0.49, 0.9e-14)], [(0.5, 0.5), (0.51, -0.9e-14)]]
  expect checked(shape(box(0, 0, 1, 1), lines: lines), 0, 100, any_size).chains[0].points.size == 4
}

test "a line may run along a side that bends away from it" {
  lines: List<Corners> = [[(0.2, -0.9e-14), (0.8, -0.9e-14)], [(0.5, 0.5), (0.5, 0.9e-14)]]
  expect checked(shape(box(0, 0, 1, 1), lines: lines), 0, 100, any_size).chains[4].points.size == 3
}
