// Judges whether the reason `sharp_corner` is true of a triangle.

import trimesh { Mesh, Point, Segment }
import ./margins
import ./measures { angle, area, length, smallest_angle }

// The chains that a sharp corner may be blamed along: those that have it, and those that go
// straight on from one of them.
pub data Arms { corner: Int, meeting: List<Int>, onward: List<Int> }

pub fn arms_of(segments: [Segment<Int>], mesh: Mesh<Int>, corner: Int, scale: F64) -> Arms {
  all = List.filled_by(mesh.chains.size, index => index)
  meeting = all.filter(index => mesh.chains[index].points.has(corner))
  var reached = copy meeting, pending = copy meeting
  while pending.pop() is some(last) {
    joints = Set.of(mesh.chains[last].points)
    for index in all {
      if reached.has(index) or not mesh.chains[index].points.any(at => joints.has(at)) { continue }
      ends = [segments[last].from, segments[last].to, segments[index].from, segments[index].to]
      tip = mesh.points[corner]
      far = farthest(ends, tip)
      if ends.all(end => 2.0 * area([tip, far, end]) <= margins.stray * scale * length(tip, far)) {
        reached.push(index)
        pending.push(index)
      }
    }
  }

  Arms { corner, meeting, onward: reached[meeting.size..] }
}

fn farthest(places: [Point], from: Point) -> Point {
  places.max_by(place => length(from, place)) else panic("there are places")
}

// Says whether a side of the triangle joins two arms that meet at under the angle, and at no more
// than twice the triangle's own.
pub fn spans_corner(mesh: Mesh<Int>, triangle: Int, arms: Arms, min_angle: F64) -> Bool {
  widest = min(min_angle, 2.0 * smallest_angle(mesh.corners(triangle)) + margins.wedge_rounding)
  [a, b, c] = mesh.triangles[triangle]
  [[a, b], [b, c], [c, a]].any(
    side => not side.has(arms.corner)
      and joins_arms(mesh, side, arms)
      and angle(mesh.points[arms.corner], mesh.points[side[0]], mesh.points[side[1]]) < widest
  )
}

// Says whether a side goes from one arm to another, and not along one. Neither test is enough. Only
// the first allows for a chain that has bent through both ends, as one can in a hairline wedge, and
// only the second reaches beyond the chains that have the corner.
fn joins_arms(mesh: Mesh<Int>, side: [Int], arms: Arms) -> Bool {
  joins_at_corner(ends_on(mesh, side, arms.meeting), side)
    or joins_further_on(ends_on(mesh, side, arms.meeting + arms.onward), side)
}

// Returns the ends of the side that each of the chains has.
fn ends_on(mesh: Mesh<Int>, side: [Int], chains: [Int]) -> List<List<Int>> {
  chains.map(index => side.filter(end => mesh.chains[index].points.has(end)))
}

// These chains all have the corner, so one with just one end of the side shows that two arms part.
fn joins_at_corner(held: [List<Int>], side: [Int]) -> Bool {
  side.all(end => held.any(ends => ends.has(end))) and held.any(ends => ends.size == 1)
}

// Further on, that would also be true of an edge along one arm, where a chain gives way to the
// next. So there no chain may have both ends.
fn joins_further_on(held: [List<Int>], side: [Int]) -> Bool {
  side.all(end => held.any(ends => ends.has(end))) and held.all(ends => ends.size < 2)
}

// Says what `spans_corner` does, of two segments as the caller drew them. Bending can take a few
// degrees off the angle between them, close to the corner.
pub fn is_drawn_sharp(
  segments: [Segment<Int>],
  mesh: Mesh<Int>,
  triangle: Int,
  arms: Arms,
  min_angle: F64,
  scale: F64,
) -> Bool {
  tip = mesh.points[arms.corner]
  var ways = List<(Int, Int, Point)>()
  for index in arms.meeting + arms.onward {
    (path, Segment { from, to, .. }) = (mesh.chains[index].points, segments[index])
    for at, point in path {
      if point == arms.corner or not mesh.triangles[triangle].has(point) { continue }
      place = mesh.points[point]
      way = match path.find(arms.corner) {
        some(start) => if at > start { to - from } else { from - to }
        none =>
          farthest([place] + [from, to].filter(end => angle(tip, end, place) < 90.0), tip) - tip
      }

      ways.push((index, point, way))
    }
  }

  smallest = smallest_angle(mesh.corners(triangle))
  ways.any(((i, a, u)) => ways.any(((j, b, v)) => {
    bend = (margins.stray * scale / length(tip, mesh.points[a])).to_degrees()
    widest = min(min_angle + margins.widest_bend, 2.0 * smallest + bend)
    i != j and a != b and angle(Point(0, 0), u, v) < widest
  }))
}
