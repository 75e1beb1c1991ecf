import ./domain { SegmentId }

fn is_path_of_square(points: [Int]) -> Bool {
  chain = Chain { segment: SegmentId { feature: :outline, index: 0 }, label: 0, points }
  are_unbroken([chain], [[0, 1, 2], [0, 2, 3]])
}

test "the check of a chain notices a gap" {
  expect is_path_of_square([1, 0, 2, 3])
  expect not is_path_of_square([0, 1, 3])
  expect not is_path_of_square([0, 1, 1])
}
