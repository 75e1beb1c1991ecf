// Judges whether the reason `sharp_corner` is true of a triangle.

import trimesh { Mesh, Point, Segment }
import ./measures { angle, area, length, smallest_angle }

// The chains that a sharp corner may be blamed along: those that have it, and those that go
// straight on from one of them.
pub data Arms { corner: Int, meeting: List<Int>, onward: List<Int> }

pub fn arms_of(segments: [Segment<Int>], mesh: Mesh<Int>, corner: Int, scale: F64) -> Arms {
  all = List.filled_by(mesh.chains.size, index => index)
  meeting = all.filter(index => mesh.chains[index].points.has(corner))
  var reached = copy meeting, pending = copy meeting
  while pending.pop() is some(last) {
    joints = Set.of(mesh.chains[last].points)
    for index in all {
      if reached.has(index) or not mesh.chains[index].points.any(at => joints.has(at)) { continue }
      ends = [segments[last].from, segments[last].to, segments[index].from, segments[index].to]
      tip = mesh.points[corner]
      far = farthest(ends, tip)
      if ends.all(end => 2.0 * area([tip, far, end]) <= 1e-13 * scale * length(tip, far)) {
        reached.push(index)
        pending.push(index)
      }
    }
  }

  Arms { corner, meeting, onward: reached[meeting.size..] }
}

fn farthest(places: [Point], from: Point) -> Point {
  places.max_by(place => length(from, place)) else panic("there are places")
}

// Says whether a side of the triangle joins two arms that meet at under the angle, and at no more
// than twice the triangle's own.
pub fn spans_corner(mesh: Mesh<Int>, triangle: Int, arms: Arms, min_angle: F64) -> Bool {
  widest = min(min_angle, 2.0 * smallest_angle(mesh.corners(triangle)) + 1e-12)
  [a, b, c] = mesh.triangles[triangle]
  [[a, b], [b, c], [c, a]].any(
    side => not side.has(arms.corner)
      and joins_arms(mesh, side, arms)
      and angle(mesh.points[arms.corner], mesh.points[side[0]], mesh.points[side[1]]) < widest
  )
}

// An edge along one arm doesn't join two, even where one of its chains gives way to the next.
fn joins_arms(mesh: Mesh<Int>, side: [Int], arms: Arms) -> Bool {
  [meeting, all] = [arms.meeting, arms.meeting + arms.onward].map(chains => {
    chains.map(index => side.filter(end => mesh.chains[index].points.has(end)))
  }) else panic("there are two")

  if side.all(end => meeting.any(ends => ends.has(end))) and meeting.any(ends => ends.size == 1) {
    return true
  }

  side.all(end => all.any(ends => ends.has(end))) and all.all(ends => ends.size < 2)
}

// Says the same of two segments as the caller drew them. Bending can take a few degrees off the
// angle between them, close to the corner.
pub fn is_drawn_sharp(
  segments: [Segment<Int>],
  mesh: Mesh<Int>,
  triangle: Int,
  arms: Arms,
  min_angle: F64,
  scale: F64,
) -> Bool {
  tip = mesh.points[arms.corner]
  var ways = List<(Int, Int, Point)>()
  for index in arms.meeting + arms.onward {
    (path, Segment { from, to, .. }) = (mesh.chains[index].points, segments[index])
    for at, point in path {
      if point == arms.corner or not mesh.triangles[triangle].has(point) { continue }
      place = mesh.points[point]
      way = match path.find(arms.corner) {
        some(start) => if at > start { to - from } else { from - to }
        none =>
          farthest([place] + [from, to].filter(end => angle(tip, end, place) < 90.0), tip) - tip
      }

      ways.push((index, point, way))
    }
  }

  smallest = smallest_angle(mesh.corners(triangle))
  ways.any(((i, a, u)) => ways.any(((j, b, v)) => {
    bend = (1e-13 * scale / length(tip, mesh.points[a])).to_degrees()
    i != j and a != b and angle(Point(0, 0), u, v) < min(min_angle + 5.0, 2.0 * smallest + bend)
  }))
}
