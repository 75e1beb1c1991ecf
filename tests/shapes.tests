// Short ways to write the shapes and limits that tests use.

import trimesh { Domain, Limits, Line, Marker, Point, Side }

pub type Corners = List<(F64, F64)>

pub const steel = 1
pub const copper = 2

// Every side and line gets a different label.
pub fn shape(outline: Corners, holes: [Corners] = [], lines: [Corners] = []) -> Domain<Int> {
  Domain {
    outline: sides(outline, 0),
    holes: List.filled_by(holes.size, at => sides(holes[at], 1000 * (at + 1))),
    lines: List.filled_by(lines.size, at => Line { points: lines[at].map(point), label: -1 - at }),
  }
}

pub fn box(left: F64, bottom: F64, right: F64, top: F64) -> Corners {
  [(left, bottom), (right, bottom), (right, top), (left, top)]
}

// Two metals meet at the border. The tests put copper on its left and steel on its right.
pub fn bar(border: Corners = [(1, 0), (1, 2)]) -> Domain<Int> {
  shape(box(0, 0, 4, 2), lines: [border])
}

pub fn marker(x: F64, y: F64, material: Int, size: F64 = F64.infinity()) -> Marker<Int> {
  Marker { place: Point(x, y), material, size }
}

pub fn limits(min_angle: F64, max_points: Size, passes: Int = 0) -> Limits {
  Limits { min_angle, max_points, smoothing_passes: passes }
}

pub fn polar(radius: F64, degrees: F64) -> (F64, F64) {
  (radius * degrees.to_radians().cos(), radius * degrees.to_radians().sin())
}

fn sides(corners: Corners, first_label: Int) -> List<Side<Int>> {
  List.filled_by(corners.size, at => Side { from: point(corners[at]), label: first_label + at })
}

fn point(corner: (F64, F64)) -> Point { Point(corner.0, corner.1) }
