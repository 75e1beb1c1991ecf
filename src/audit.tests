// A check is only worth what it rejects, so each is tried on wrong answers.

// Two triangles fill a square, whose bottom side has room for a point at its middle.
const points = [Point(0, 0), Point(1, 0), Point(1, 1), Point(0, 1), Point(0.5, 0), Point(2, 0)]
const halves = [[0, 1, 2], [0, 2, 3]]

fn is_path_of_square(path: [Int]) -> Bool {
  beside =
    Map<Ends, Size>.of_pairs([((0, 1), 0), ((0, 2), 0), ((2, 3), 1), ((1, 3), 0), ((1, 1), 0)])
  is_unbroken(path, halves, beside)
}

test "the check of a chain notices a gap" {
  expect is_path_of_square([1, 0, 2, 3])
  expect not is_path_of_square([0, 1, 3])
  expect not is_path_of_square([0, 1, 1])
  expect not is_path_of_square([2, 0, 3])
}

fn is_bottom(path: [Int]) -> Bool { is_on_segment(path, points, Point(0, 0), Point(1, 0), 1) }

test is_bottom {
  [0, 1]       => true
  [0, 4, 1]    => true
  []           => false
  [0, 4]       => false  // It stops halfway.
  [4, 1]       => false
  [1, 0]       => false
  [3, 2]       => false  // It's on another segment.
  [0, 2, 1]    => false  // It has the right ends, and strays between them.
  [0, 5, 1]    => false
  [0, 1, 4, 1] => false
  [0, 9, 1]    => false
}
