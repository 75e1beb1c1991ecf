// Which shapes are accepted, and which are refused.

import trimesh { Domain, Limits, Mesh, Point, SegmentId, any_size }
import ./checked { checked }
import ./shapes { box, limits, shape }

const plate = box(0, 0, 8, 8)
const twisted = "crosses itself, goes around twice, or doubles back along the boundary"

fn meshed(domain: Domain<Int>) -> Mesh<Int> { checked(domain, limits(20, 5000), any_size) }

fn refusal(domain: Domain<Int>) -> Text {
  _ = meshed(domain) catch problem { return "{problem}" }
  "accepted"
}

test "the outline and the holes may run either way around" {
  hole = box(1, 1, 3, 2)
  _ = meshed(shape(each(plate, plate.reversed()), [each(hole, hole.reversed()), box(5, 5, 6, 7)]))
}

test "holes may touch each other and the outline at points" {
  _ = meshed(shape(plate, [[(0, 4), (2, 2), (2, 5)], box(2, 5, 4, 7)]))
}

test "a ring may repeat a point, and double back along a slit" {
  _ = meshed(shape([(0, 0), (4, 0), (4, 0), (4, 4), (2, 3), (4, 4), (0, 4), (0, 0)]))
}

test "a repeated point has a chain of its own, and no edge" {
  mesh = checked(shape([(0, 0), (4, 0), (4, 0), (4, 4), (0, 4)]), limits(25, 20_000), any_size)
  expect mesh.points.size == 4 and mesh.triangles.size == 2 and mesh.chains.size == 5
  expect mesh.chains[1].label == 1
  expect mesh.chains[1].points.map(at => mesh.points[at]) == [Point(4, 0)]
  expect mesh.labeled_edges().size == 4 and mesh.flanks.size == 4
}

test "a line may end on a side, run along one, or close" {
  lines = [box(5, 5, 6, 6) + [(5, 5)], [(0, 3), (2, 3), (2, 4)], [(7, 0), (1, 0)]]
  _ = meshed(shape(plate, [box(2, 2, 4, 4)], lines))
}

test "a segment that would be lost is refused by name" {
  lost = "has no area to fill on either side of it"
  through_hole = shape(plate, [box(2, 2, 4, 4)], [[(1, 1), (2, 2), (4, 4)]])
  expect refusal(through_hole) == "part of segment 1 of line 0 {lost}"
  expect refusal(shape(plate, lines: [[(9, 1), (9, 2)]])) == "part of segment 0 of line 0 {lost}"
  expect refusal(shape(plate, [box(2, 0, 3, 1)])) == "part of segment 0 of the outline {lost}"
  expect meshed(shape(plate, [box(9, 1, 10, 2)])) fails :outside(SegmentId {
    feature: :hole(0),
    ..,
  })

  expect meshed(shape([(0, 0), (1, 1), (3, 3)])) fails :outside(SegmentId { feature: :outline, .. })
}

test "a line of no length pins a point, which has to be in the domain" {
  expect meshed(shape(plate, lines: [[(1, 2), (1, 2)]])).points.has(Point(1, 2))
  expect meshed(shape(plate, lines: [[(9, 2), (9, 2)]])) fails :outside(_)
}

test "an outline may not be one point" {
  expect refusal(shape([(1, 1), (1, 1), (1, 1)])) == "the outline needs at least 3 points"
}

test "holes may not nest, coincide or share a side" {
  second = each(box(2, 2, 3, 3), box(1, 1, 4, 4), box(4, 2, 5, 3))
  expect refusal(shape(plate, [box(1, 1, 4, 4), second])) == "holes 0 and 1 overlap or share a side"
}

test "an outline may not cross itself, even at a corner" {
  bow_tie = shape([(0, 0), (2, 2), (2, 0), (0, 2)])
  expect refusal(bow_tie) == "segment 0 of the outline crosses segment 2 of the outline"
  expect refusal(shape([(0, 0), (1, 1), (2, 2), (2, 0), (0, 2)])) == "the outline {twisted}"
}

test "a ring may not double back where the domain ends" {
  expect refusal(shape([(0, 0), (3, 0), (1, 0), (4, 0), (4, 4)])) == "the outline {twisted}"
  expect refusal(shape(plate, [[(1, 0), (2, 0), (3, 0)]])) == "hole 0 {twisted}"
}

test "a ring may not go around more than once" {
  hole = box(2, 2, 4, 4)
  expect refusal(shape(plate, [each(hole + hole, hole + hole + hole)])) == "hole 0 {twisted}"
  expect refusal(shape(each(plate + plate, plate + plate + plate))) == "the outline {twisted}"
}

test "the budget has to cover the input's own points" {
  expect checked(shape(plate), limits(20, 4), any_size).triangles.size == 2
  expect checked(shape(plate), limits(20, 3), any_size) fails :over_budget(3)
}

test "labels can be of any type, and reach every edge" {
  domain = Domain<Text> { outline: trimesh.ring([Point(0, 0), Point(1, 0), Point(0, 1)], "wall") }
  mesh = trimesh.generate(domain, Limits { min_angle: 20, max_points: 3 }, any_size)
  expect mesh.labeled_edges().map(edge => edge.label) == ["wall", "wall", "wall"]
}
