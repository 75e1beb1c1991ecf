// Finds the straight stretches of the input, however they were drawn and whatever crosses them.
//
// A *run* is a segment together with those that go straight on from it. Its *joints* are the
// vertices that it has before refinement, which then adds others between them. Two runs that meet
// do so at a joint, which is the *tip* of the *wedge* between them.

import ./constrain { Layout }
import ./geometry { Point, cross, dot }
import ./triangulation { Triangulation }

// Knows which runs each vertex is on.
pub type Runs {
  joints: List<List<Size>> = [],  // For each run, from one end to the other.
  at_joint: List<List<Size>>,     // For each joint, all of its runs, in rising order.

  // For a joint or an added vertex, the runs that go on to both sides of it, and so don't end
  // there. An added vertex has just one.
  passing: Map<Size, List<Size>> = Map(),
}

pub fn Runs.of(layout: Layout) -> Runs {
  (points, strokes) = (layout.mesh.points, layout.strokes)
  var ending_at = List.filled(points.size, List<Size>())
  for segment, stroke in strokes {
    for end in [stroke.from, stroke.to] { ending_at[end].push(segment) }
  }

  var runs = Runs { at_joint: List.filled(points.size, List<Size>()) }
  var is_used = List.filled(strokes.size, false)
  for first in longest_first(layout) {
    if replace(edit is_used[first], true) { continue }
    chain = layout.chain(strokes[first])
    if not runs.covers(chain) { runs.follow(layout, chain, ending_at, edit is_used) }
  }

  runs
}

// A run grows from its longest segment, since a very short one is in line with almost anything.
fn longest_first(layout: Layout) -> List<Size> {
  points = layout.mesh.points
  lengths = layout.strokes.map(stroke => points[stroke.from].distance(points[stroke.to]))
  List.filled_by(lengths.size, segment => Size(segment)).sorted_by(segment => -lengths[segment])
}

fn Runs.covers(self, chain: [Size]) -> Bool {
  for at in 1..chain.size {
    if @between(chain[at - 1], chain[at]) is none { return false }
  }

  true
}

// Adds the run that starts as this chain, and lengthens it with any segments that aren't used yet.
// It stays as straight as one line would, which bends to take in points within its width.
fn Runs.follow(
  edit self,
  layout: Layout,
  take pending: List<Size>,
  ending_at: [List<Size>],
  edit is_used: [Bool],
) {
  (points, run, width) = (layout.mesh.points, @joints.size, layout.line_width())
  var extent = Extent { from: points[pending[0]], to: points[pending[pending.size - 1]] }
  var reached = List<Size>()
  while pending.pop() is some(joint) {
    if @at_joint[joint].last() == run { continue }
    @at_joint[joint].push(run)
    reached.push(joint)
    for segment in ending_at[joint] {
      if is_used[segment] { continue }
      stroke = layout.strokes[segment]
      extent = extent.lengthened(points[stroke.from], points[stroke.to], width) else continue
      is_used[segment] = true
      pending.append(layout.chain(stroke))
    }
  }

  reached.sort_by(joint => extent.position(points[joint]))
  for joint in reached[1..reached.size - 1] { @passing.get_or_insert(joint, []).push(run) }
  @joints.push(reached)
}

// The ends of a run, as far as it has been followed.
type Extent { from: Point, to: Point }

fn Extent.position(self, point: Point) -> F64 { dot(point - @from, @to - @from) }

// Takes in the segment from a to b, or returns none if that would bend the run or add nothing.
fn Extent.lengthened(self, a: Point, b: Point, width: F64) -> Extent? {
  ends = [@from, @to, a, b]
  from = ends.min_by(end => @position(end)) else panic("there are four")
  to = ends.max_by(end => @position(end)) else panic("there are four")
  longer = Extent { from, to }
  if longer != self and ends.all(end => end.is_near(from, to, width)) { longer } else { none }
}

// Call this just before the edge is split.
pub fn Runs.record_split(edit self, mesh: Triangulation, edge: Size) {
  @passing[mesh.points.size] = [@of_edge(mesh, edge)]
}

// Says whether refinement added the vertex.
pub fn Runs.is_added(self, vertex: Size) -> Bool { vertex >= @at_joint.size }

// Returns the runs that go on to both sides of a vertex.
pub fn Runs.through(self, vertex: Size) -> [Size] { @passing.get(vertex) else [] }

// Returns a run that a fixed edge is part of.
pub fn Runs.of_edge(self, mesh: Triangulation, edge: Size) -> Size {
  (from, to) = (mesh.from(edge), mesh.to(edge))
  if @is_added(from) { return @through(from)[0] }
  if @is_added(to) { return @through(to)[0] }
  @between(from, to) else panic("the edge is fixed")
}

// Returns the first run that has both joints.
fn Runs.between(self, a: Size, b: Size) -> Size? {
  (few, many) = if @at_joint[a].size <= @at_joint[b].size { (a, b) } else { (b, a) }
  @at_joint[few].first_where(run => @has(run, many))
}

// Returns the tip of a wedge between a run and one that goes through the vertex. If there are
// several, it's the farthest, whose wedge is the thinnest. A run that ends at the vertex doesn't
// count, since the triangles beyond a wedge's mouth can be mended.
pub fn Runs.wedge_tip(self, points: [Point], run: Size, vertex: Size) -> Size? {
  tips = @through(vertex).filter_map(other => @meeting(points, run, other))
  tips.max_by(tip => points[tip].distance(points[vertex]))
}

// Returns a joint that two different runs share. Either may have thousands, so this only looks at
// the ends of the first, and at where it crosses the line of the second.
pub fn Runs.meeting(self, points: [Point], one: Size, other: Size) -> Size? {
  if one == other { return none }
  (along, across) = (@joints[one], @joints[other])
  last = along.size - 1
  if [along[0], along[last]].first_where(end => @has(other, end)) is some(end) { return end }

  (a, b) = (points[across[0]], points[across[across.size - 1]])
  starts_left = cross(b - a, points[along[0]] - a) > 0.0
  before =
    along[1..last].partition_point(joint => (cross(b - a, points[joint] - a) > 0.0) == starts_left)
  along[before..before + 2].first_where(joint => @has(other, joint))
}

fn Runs.has(self, run: Size, joint: Size) -> Bool {
  runs = @at_joint[joint]
  runs.get(runs.partition_point(each => each < run)) == run
}
