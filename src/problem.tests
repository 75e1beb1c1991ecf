fn said(problem: Problem) -> Text { "{problem}" }

const side = SegmentId { feature: :hole(2), index: 1 }
const crack = SegmentId { feature: :line(0), index: 3 }

test said {
  :too_few_points(:line(4))  => "line 4 needs at least 2 points"
  :too_few_points(:hole(4))  => "hole 4 needs at least 3 points"
  :not_finite(side)          => "segment 1 of hole 2 has a coordinate that isn't finite"
  :scale_out_of_range(0)     => "the largest coordinate is 0, and has to be from 1e-50 to 1e+50"
  :too_close(side, crack)    => "segment 1 of hole 2 and segment 3 of line 0 meet where floats can't tell the points apart"
  :over_budget(8)            => "the input alone has more points than max_points, 8"
  :bad_angle(61)             => "min_angle is 61, and has to be from 0 to 60 degrees"
  :bad_size(Point(1, 2), -3) => "the size at (1, 2) is -3, and has to be positive"
}

fn said_of_marker(problem: MarkerProblem) -> Text { "{problem}" }

test said_of_marker {
  :place_not_finite(2)  => "marker 2 has a coordinate that isn't finite"
  :size_not_positive(2) => "marker 2 has a size that isn't positive"
  :outside_shape(2)     => "marker 2 is outside the outline or in a hole"
  :on_segment(2, side)  => "marker 2 is on segment 1 of hole 2"
  :same_region(0, 2)    => "markers 0 and 2 are in the same region, so a border between them may have a gap"
}
