// The reasons why there can be no mesh.

import ./domain { Feature, SegmentId }
import ./geometry { Point }

// The range of a domain's largest coordinate. Measuring a triangle multiplies four lengths, and far
// outside this range the product would overflow or underflow.
pub const min_scale = 1e-50
pub const max_scale = 1e50

pub type Problem =
  | too_few_points(Feature)
  | not_finite(SegmentId)
  | scale_out_of_range(F64)
  | sides_cross(SegmentId, SegmentId)
  | twisted(Feature)
  | holes_overlap(Size, Size)
  | outside(SegmentId)
  | too_close(SegmentId, SegmentId)
  | over_budget(Size)
  | bad_angle(F64)
  | bad_size(Point, F64)

pub Problem is Shown {
  fn text(self) -> Text {
    match self {
      :too_few_points(:line(index)) => "line {index} needs at least 2 points"
      :too_few_points(feature) => "{feature} needs at least 3 points"
      :not_finite(segment) => "{segment} has a coordinate that isn't finite"
      :scale_out_of_range(largest) =>
        "the largest coordinate is {largest}, and has to be from {min_scale} to {max_scale}"
      :sides_cross(first, second) => "{first} crosses {second}"
      :twisted(feature) =>
        "{feature} crosses itself, goes around twice, or doubles back along the boundary"
      :holes_overlap(first, second) => "holes {first} and {second} overlap or share a side"
      :outside(segment) => "part of {segment} has no area to fill on either side of it"
      :too_close(first, second) =>
        "{first} and {second} meet where floats can't tell the points apart"
      :over_budget(max_points) => "the input alone has more points than max_points, {max_points}"
      :bad_angle(angle) => "min_angle is {angle}, and has to be from 0 to 60 degrees"
      :bad_size(at, size) => "the size at ({at.x}, {at.y}) is {size}, and has to be positive"
    }
  }
}

// A marker is named by its index. These aren't cases of Problem, so that a caller who gives no
// markers needn't handle them.
pub type MarkerProblem =
  | place_not_finite(Size)
  | size_not_positive(Size)
  | outside_shape(Size)
  | on_segment(Size, SegmentId)
  | same_region(Size, Size)  // The earlier marker is first.

pub MarkerProblem is Shown {
  fn text(self) -> Text {
    match self {
      :place_not_finite(marker) => "marker {marker} has a coordinate that isn't finite"
      :size_not_positive(marker) => "marker {marker} has a size that isn't positive"
      :outside_shape(marker) => "marker {marker} is outside the outline or in a hole"
      :on_segment(marker, segment) => "marker {marker} is on {segment}"
      :same_region(first, second) => "markers {first} and {second} are in the same region, so a border between them may have a gap"
    }
  }
}
