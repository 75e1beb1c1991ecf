// Finds the straight stretches of the input, however they were drawn and whatever crosses them.
//
// A *run* is a segment together with those that go straight on from it. Its *corners* are the
// vertices that it has before refinement.

import ./constrain { Layout }
import ./geometry { Point, cross, dot }

pub type Runs {
  corners: List<List<Size>> = [],          // For each run, from one end to the other.
  at_corner: List<List<Size>>,             // For each corner, its runs in rising order.
  passing: Map<Size, List<Size>> = Map(),  // The same, but for the runs that end there.
}

pub fn Runs.of(layout: Layout) -> Runs {
  (points, strokes) = (layout.mesh.points, layout.strokes)
  var ending_at = List.filled(points.size, List<Size>())
  for segment, stroke in strokes {
    for end in [stroke.from, stroke.to] { ending_at[end].push(segment) }
  }

  var runs = Runs { at_corner: List.filled(points.size, List<Size>()) }
  var is_used = List.filled(strokes.size, false)
  for first in longest_first(layout) {
    if replace(edit is_used[first], true) { continue }
    chain = layout.chain(strokes[first])
    if not runs.covers(chain) { runs.follow(layout, chain, ending_at, edit is_used) }
  }

  runs
}

// A run grows from its longest segment, since a very short one is in line with almost anything.
fn longest_first(layout: Layout) -> List<Size> {
  points = layout.mesh.points
  lengths = layout.strokes.map(stroke => points[stroke.from].distance(points[stroke.to]))
  List.filled_by(lengths.size, segment => Size(segment)).sorted_by(segment => -lengths[segment])
}

fn Runs.covers(self, chain: [Size]) -> Bool {
  for at in 1..chain.size {
    if @between(chain[at - 1], chain[at]) is none { return false }
  }

  true
}

// Adds the run that starts as this chain, and lengthens it with any segments that aren't used yet.
// It stays as straight as one line would, which bends to take in points within its width.
fn Runs.follow(
  edit self,
  layout: Layout,
  take pending: List<Size>,
  ending_at: [List<Size>],
  edit is_used: [Bool],
) {
  (points, run, width) = (layout.mesh.points, @corners.size, layout.line_width())
  var extent = Extent { from: points[pending[0]], to: points[pending[pending.size - 1]] }
  var reached = List<Size>()
  while pending.pop() is some(corner) {
    if @at_corner[corner].last() == run { continue }
    @at_corner[corner].push(run)
    reached.push(corner)
    for segment in ending_at[corner] {
      if is_used[segment] { continue }
      stroke = layout.strokes[segment]
      extent = extent.lengthened(points[stroke.from], points[stroke.to], width) else continue
      is_used[segment] = true
      pending.append(layout.chain(stroke))
    }
  }

  reached.sort_by(corner => extent.position(points[corner]))
  for corner in reached[1..reached.size - 1] { @passing.get_or_insert(corner, []).push(run) }
  @corners.push(reached)
}

// The ends of a run, as far as it has been followed.
type Extent { from: Point, to: Point }

fn Extent.position(self, point: Point) -> F64 { dot(point - @from, @to - @from) }

// Takes in the segment from a to b, or returns none if that would bend the run or add nothing.
fn Extent.lengthened(self, a: Point, b: Point, width: F64) -> Extent? {
  ends = [@from, @to, a, b]
  from = ends.min_by(end => @position(end)) else panic("there are four")
  to = ends.max_by(end => @position(end)) else panic("there are four")
  longer = Extent { from, to }
  if longer != self and ends.all(end => end.is_near(from, to, width)) { longer } else { none }
}

// Returns the first run that has both corners. There's one for the ends of every fixed edge.
pub fn Runs.between(self, a: Size, b: Size) -> Size? {
  (few, many) = if @at_corner[a].size <= @at_corner[b].size { (a, b) } else { (b, a) }
  @at_corner[few].first_where(run => @has(run, many))
}

pub fn Runs.is_corner(self, vertex: Size) -> Bool { vertex < @at_corner.size }

// Returns the runs that go on to both sides of a corner.
pub fn Runs.through(self, corner: Size) -> List<Size> { @passing.get(corner) else [] }

// Returns a corner that two different runs share. Either may have thousands, so this only looks at
// the ends of the first, and at where it crosses the line of the second.
pub fn Runs.meeting(self, points: [Point], one: Size, other: Size) -> Size? {
  if one == other { return none }
  (along, across) = (@corners[one], @corners[other])
  last = along.size - 1
  if [along[0], along[last]].first_where(end => @has(other, end)) is some(end) { return end }

  (a, b) = (points[across[0]], points[across[across.size - 1]])
  starts_left = cross(b - a, points[along[0]] - a) > 0.0
  before = along[1..last].partition_point(
    corner => (cross(b - a, points[corner] - a) > 0.0) == starts_left
  )
  along[before..before + 2].first_where(corner => @has(other, corner))
}

fn Runs.has(self, run: Size, corner: Size) -> Bool {
  runs = @at_corner[corner]
  runs.get(runs.partition_point(each => each < run)) == run
}
