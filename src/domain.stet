// The shape that a caller wants filled.

import ./geometry { Point }
import ./promises { comes_before, has_segment, is_segment_of }

// One side of an outline or a hole. It ends where the next one starts, and the last one ends where
// the first one starts.
pub data Side<Label: Owned + Copy> { from: Point, label: Label }

// A path of straight segments that the mesh has to follow, such as a crack or the border between
// two materials. To close it, repeat its first point.
pub data Line<Label: Owned + Copy> { points: List<Point>, label: Label }

// The outline and the holes may run either way around, and may touch at points. Lines may touch,
// cross and overlap each other, and may end on a side or run along one.
pub data Domain<Label: Owned + Copy> {
  outline: List<Side<Label>>,
  holes: List<List<Side<Label>>> = [],
  lines: List<Line<Label>> = [],
}

// Gives its material to the region that holds its place.
pub data Marker<Label: Owned + Copy> {
  place: Point,
  material: Label,
  size: F64 = F64.infinity(),  // The longest edge that's wanted in the region.
}

// A hole or a line is named by its index in the Domain.
pub type Feature = outline | hole(Size) | line(Size)

// Names the segment that starts at a feature's point number `index`.
pub data SegmentId { feature: Feature, index: Size }

pub data Segment<Label: Owned + Copy> { id: SegmentId, from: Point, to: Point, label: Label }

pub Feature is Shown {
  fn text(self) -> Text {
    match self {
      :outline => "the outline"
      :hole(index) => "hole {index}"
      :line(index) => "line {index}"
    }
  }
}

pub SegmentId is Shown {
  fn text(self) -> Text { "segment {@index} of {@feature}" }
}

// Returns an outline or a hole whose sides all have the same label.
pub fn ring<Label: Owned + Copy>(corners: [Point], label: Label) -> List<Side<Label>> {
  corners.map(from => Side { from, label })
}

// Returns the outline's segments in order, then each hole's, and then each line's.
pub fn Domain.segments(self) -> List<Segment<Label>> {
  // Each has the ends and the label that the caller gave it, and none is left out or repeated.
  claim every segment in result { is_segment_of(self, segment) }
  claim every id: SegmentId {
    if has_segment(self, id) { result.any(segment => segment.id == id) }
  }

  claim every i in 1..result.size { comes_before(result[i - 1].id, result[i].id) }

  var all = ring_segments(@outline, :outline)
  for index, hole in @holes {
    invariant every segment in all {
      comes_before(segment.id, SegmentId { feature: :hole(index), index: 0 })
    }

    all.append(ring_segments(hole, :hole(index)))
  }

  for index, line in @lines {
    invariant every segment in all {
      comes_before(segment.id, SegmentId { feature: :line(index), index: 0 })
    }

    invariant every i in 1..all.size { comes_before(all[i - 1].id, all[i].id) }
    invariant every id: SegmentId {
      if has_segment(self, id) and comes_before(id, SegmentId { feature: :line(index), index: 0 }) {
        all.any(segment => segment.id == id)
      }
    }

    all.append(line_segments(line, :line(index)))
  }

  all
}

// Rounding errors are measured against this. It's a NaN if any coordinate is.
pub fn largest_coordinate<Label: Owned + Copy>(segments: [Segment<Label>]) -> F64 {
  claim result.is_nan() or every segment in segments { segment.reach() <= result }
  claim result.is_nan() or result == 0.0 or any segment in segments { segment.reach() == result }

  var largest = 0.0
  for segment in segments { largest = max(largest, segment.reach()) }
  largest
}

fn Segment.reach(self) -> F64 {
  spec coordinates = [@from.x, @from.y, @to.x, @to.y]
  claim result.is_nan() == any x in coordinates { x.is_nan() }
  claim result.is_nan() or every x in coordinates { x.abs() <= result }
  claim result.is_nan() or any x in coordinates { x.abs() == result }

  max(max(@from.x.abs(), @from.y.abs()), max(@to.x.abs(), @to.y.abs()))
}

fn ring_segments<Label: Owned + Copy>(
  sides: [Side<Label>],
  feature: Feature,
) -> List<Segment<Label>> {
  claim every id: SegmentId {
    if id.feature == feature and id.index < sides.size { result[id.index].id == id }
  }

  List.filled_by(sides.size, index => Segment {
    id: SegmentId { feature, index },
    from: sides[index].from,
    to: sides[(index + 1) % sides.size].from,
    label: sides[index].label,
  })
}

fn line_segments<Label: Owned + Copy>(line: Line<Label>, feature: Feature) -> List<Segment<Label>> {
  claim every id: SegmentId {
    if id.feature == feature and id.index + 1 < line.points.size { result[id.index].id == id }
  }

  List.filled_by(max(line.points.size - 1, 0), index => Segment {
    id: SegmentId { feature, index },
    from: line.points[index],
    to: line.points[index + 1],
    label: line.label,
  })
}
