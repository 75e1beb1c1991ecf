// Checks a domain's numbers, and reduces it to distinct points and the segments between them.

import ./domain { Domain, SegmentId, largest_coordinate }
import ./geometry { Point }
import ./problem { Problem, max_scale, min_scale }
import ./promises { is_finite }

// Some fifty times a float's rounding error. A point that a caller computed to be on a side, or to
// close a circle, is seldom exactly there. Taken literally, it would leave a gap too thin to mesh.
const relative_tolerance = 1e-14

// An input segment, whose ends are indexes of the sketch's points.
pub data Stroke { id: SegmentId, from: Size, to: Size }

pub data Sketch {
  points: List<Point>,
  strokes: List<Stroke>,  // In the order of `Domain.segments`.
  tolerance: F64,         // Things that are this close are taken to touch.
}

pub fn Sketch.of<Label: Owned + Copy>(shape: Domain<Label>) -> Sketch fails Problem {
  claim if fails {
    fails :too_few_points(_) | :not_finite(_) | :scale_out_of_range(_)
  }

  claim if fails :scale_out_of_range(_) {
    not 1e-50 <= largest_coordinate(shape.segments()) <= 1e50
  }

  claim if fails :too_few_points(:hole(at)) { at < shape.holes.size and shape.holes[at].size < 3 }
  claim if fails :too_few_points(:line(at)) {
    at < shape.lines.size and shape.lines[at].points.size < 2
  }

  claim if fails :not_finite(id) {
    any segment in shape.segments() { segment.id == id and not is_finite(segment) }
  }

  if shape.outline.size < 3 { fail :too_few_points(:outline) }
  if shape.holes.find_where(hole => hole.size < 3) is some(at) { fail :too_few_points(:hole(at)) }
  if shape.lines.find_where(line => line.points.size < 2) is some(at) {
    fail :too_few_points(:line(at))
  }

  segments = shape.segments()
  for segment in segments {
    for coordinate in [segment.from.x, segment.from.y, segment.to.x, segment.to.y] {
      if not coordinate.is_finite() { fail :not_finite(segment.id) }
    }
  }

  scale = largest_coordinate(segments)
  if not min_scale <= scale <= max_scale { fail :scale_out_of_range(scale) }

  tolerance = relative_tolerance * scale
  var distinct = DistinctPoints { tolerance }
  strokes = segments.map(segment => Stroke {
    id: segment.id,
    from: distinct.add(segment.from),
    to: distinct.add(segment.to),
  })

  if strokes[..shape.outline.size].count(side => side.from != side.to) < 3 {
    fail :too_few_points(:outline)
  }

  Sketch { points: distinct.points, strokes, tolerance }
}

// Points that are more than `tolerance` apart, in a grid whose cells are that wide.
type DistinctPoints {
  tolerance: F64,
  points: List<Point> = [],
  cells: Map<(Int, Int), List<Size>> = Map(),
}

// Returns the index of a point that's within the tolerance of this one, adding it if there's none.
// It's the earliest such point, so that a ring's last side ends where its first one starts.
fn DistinctPoints.add(edit self, point: Point) -> Size {
  (column, row) = (@cell_of(point.x), @cell_of(point.y))
  var earliest = @points.size
  for x in column - 1..=column + 1 {
    for y in row - 1..=row + 1 {
      cell = @cells.get((x, y)) else continue
      for index in cell {
        if @points[index].distance(point) <= @tolerance { earliest = min(earliest, index) }
      }
    }
  }

  if earliest < @points.size { return earliest }
  @cells.get_or_insert((column, row), []).push(@points.size)
  @points.push(point)
  @points.size - 1
}

fn DistinctPoints.cell_of(self, coordinate: F64) -> Int {
  (coordinate / @tolerance).floor().to_int() else panic("the tolerance grows with the coordinates")
}
