// A check is only worth what it rejects, so each is tried on wrong answers.

import ./domain { Feature, SegmentId }

// A square's corners, the middle of its bottom side, a point beyond that side's end, and its
// center.
const points = [
  Point(0, 0),
  Point(1, 0),
  Point(1, 1),
  Point(0, 1),
  Point(0.5, 0),
  Point(2, 0),
  Point(0.5, 0.5),
]

const halves = [[0, 1, 2], [0, 2, 3]]

fn is_path_of_square(path: [Int]) -> Bool {
  beside =
    Map<Ends, Size>.of_pairs([((0, 1), 0), ((0, 2), 0), ((2, 3), 1), ((1, 3), 0), ((1, 1), 0)])
  is_unbroken(path, halves, beside)
}

test "the check of a chain notices a gap" {
  expect is_path_of_square([1, 0, 2, 3])
  expect not is_path_of_square([0, 1, 3])
  expect not is_path_of_square([0, 1, 1])
  expect not is_path_of_square([2, 0, 3])
}

fn is_bottom(path: [Int]) -> Bool { is_on_segment(path, points, Point(0, 0), Point(1, 0), 1) }

test is_bottom {
  [0, 1]       => true
  [0, 4, 1]    => true
  []           => false
  [0, 4]       => false  // It stops halfway.
  [4, 1]       => false
  [1, 0]       => false
  [3, 2]       => false  // It's on another segment.
  [0, 2, 1]    => false  // It has the right ends, and strays between them.
  [0, 5, 1]    => false
  [0, 1, 4, 1] => false
  [0, 9, 1]    => false
}

test "the check of the triangles notices one that's flat or inside out" {
  expect are_counterclockwise(halves, points)
  expect not are_counterclockwise([[0, 1, 2], each([0, 3, 2], [0, 4, 1], [0, 2, 2])], points)
}

// Pairs each side with the first that's opposite to it.
fn paired(triangles: [[Int; 3]]) -> List<HalfEdge> {
  sides = triangles.flat_map(([a, b, c]) => [(a, b), (b, c), (c, a)])
  sides.map(((a, b)) => HalfEdge { from: a, twin: sides.find((b, a)) })
}

fn chain_of(feature: Feature, take path: List<Int>) -> Chain<Int> {
  Chain { segment: SegmentId { feature, index: 0 }, label: 0, points: path }
}

fn fills_square(triangles: [[Int; 3]], others: [Chain<Int>] = []) -> Bool {
  are_sides_paired(triangles, [chain_of(:outline, [0, 1, 2, 3, 0])] + others, paired(triangles))
}

test "the check of the cover notices a triangle too few or too many" {
  expect fills_square(halves)
  expect not fills_square([])
  expect not fills_square([[0, 1, 2]], [chain_of(:line(0), [0, 2])])
  expect not fills_square([[0, 1, 2], [0, 2, 3], [1, 5, 2]])
  expect not fills_square([[0, 1, 2], [0, 2, 3], [0, 2, 3]])
  expect not fills_square([[0, 1, 2], [0, 2, 3], [0, 1, 3], [1, 2, 3]])
}

test "the check of the cover notices a corner in the middle of a neighbor's side" {
  expect not fills_square([[0, 1, 6], [6, 1, 2], [0, 2, 3]])
}

test "the check of the cover tells a filled hole from a slit" {
  quarters = [[1, 2, 6], [2, 3, 6], [3, 0, 6], [0, 1, 6]]
  expect fills_square(quarters, [chain_of(:hole(0), [0, 6, 2, 6, 0])])
  expect not fills_square(quarters, [chain_of(:hole(0), [0, 1, 6, 0])])
}

test "the check of the cover doesn't trust the pairs that it's given" {
  ring = [chain_of(:outline, [0, 1, 2, 3, 0])]
  expect not are_sides_paired([[0, 1, 2], [2, 3, 0]], ring, paired(halves))
  doubled = [[0, 1, 2], [0, 2, 3], [0, 2, 6], [2, 0, 6], [0, 2, 6]]
  expect not are_sides_paired(doubled, ring, paired(doubled))
}

fn divides_square(regions: [Int], lines: [List<Int>]) -> Bool {
  chains = [chain_of(:outline, [0, 1, 2, 3, 0])] + lines.map(path => chain_of(:line(0), path))
  are_regions_whole(halves, chains, regions, 2, paired(halves))
}

test divides_square {
  [1, 1], []        => true
  [0, 1], [[2, 0]]  => true
  [0, 1], []        => false  // Nothing parts the two.
  [0, 2], [[2, 0]]  => false
  [-1, 0], [[2, 0]] => false
  [0], [[2, 0]]     => false
}

// Triangle 0 has its circumcenter far below the edge from 0 to 1, under which triangle 1 lies.
// Triangle 2 is as thin as that one, and inside the same circle, but off to one side.
fn is_first_indivisible(depth: F64, labeled: [List<Int>]) -> Bool {
  made = Mesh {
    points: [
      Point(0, 0),
      Point(1, 0),
      Point(0.5, 0.01),
      Point(0.5, -depth),
      Point(2, -1),
      Point(3, -1),
      Point(2.5, -1.0 + depth),
    ],
    triangles: [[0, 1, 2], [1, 0, 3], [4, 5, 6]],
    chains: labeled.map(path => chain_of(:line(0), path)),
    flaws: [],
  }

  is_indivisible(
    made,
    made.corners(0),
    List.filled_by(9, side => Size(side)),
    chain_edges(made.chains),
    1,
  )
}

test is_first_indivisible {
  1e-15, [[0, 1]]       => true
  1e-13, [[0, 1]]       => false  // The edge can be split.
  1e-15, []             => false  // It isn't part of a segment.
  1e-15, [[4, 5, 6, 4]] => false  // The edges that can't be split aren't in the way.
}

test "only a triangle that's tiny or flat is its own excuse" {
  expect is_slight([Point(0, 0), Point(1e-12, 0), Point(0, 1e-12)], 1)
  expect is_slight([Point(0, 0), Point(1, 0), Point(0.5, 1e-15)], 1)
  expect not is_slight([Point(0, 0), Point(1e-11, 0), Point(0, 1e-11)], 1)
  expect not is_slight([Point(0, 0), Point(1, 0), Point(0.5, 1e-13)], 1)
}
