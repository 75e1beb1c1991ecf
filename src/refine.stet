// Ruppert's method. A fixed edge is *crowded* if the circle that has it as its diameter holds a
// vertex, beyond rounding. The poorest triangle has any crowded side split. Otherwise it gets a
// vertex at its circumcenter, unless that's inside such a circle at all or behind its edge, in
// which case the edge is split instead.
//
// Ruppert splits every crowded edge before he looks at a triangle. But along a hairline gap that
// can take the whole budget, and leave the rest of the shape as it was. So here an edge that's in
// no poor triangle's way has to wait until there's none left to mend.

import ./blame { tip_to_blame }
import ./constrain { Layout }
import ./geometry { Point, centroid, circumcenter }
import ./mesh { Reason }
import ./problem { Problem }
import ./quality { Limits, Quality }
import ./regions { Regions }
import ./runs { Runs }
import ./splits { split_point }
import ./triangulation { Cavity, edges_of }

// Nothing is divided that's smaller than this many times the layout's tolerance, since rounding
// would then decide its shape.
const min_length_in_tolerances = 100.0

// A poor triangle. The task is out of date if the triangle has a later version.
type Task { urgency: F64, triangle: Size, version: Size }

pub type Refiner {
  pub readonly layout: Layout,
  pub readonly regions: Regions,
  pub readonly min_sine: F64,
  pub readonly do_angles_matter: Bool,  // The sine can't say, as a tiny angle's underflows.
  runs: Runs,

  pub readonly sizes: List<F64> = [],  // The wanted size at each vertex.
  versions: List<Size> = [],  // For each triangle, how many vertices there were when it was made.
  poor: Heap<Task> = Heap(),
  set_aside: Map<Size, Task> = Map(),  // The triangles that floats couldn't divide when last tried.
  crowded: Deque<Size> = Deque(),      // Half-edges that were crowded when they were queued.

  // For a triangle beside a fixed edge, the ones set aside which that edge may be holding up.
  held_up: Map<Size, Set<Size>> = Map(),
}

// Adds points to a layout that has been cut out, until nothing is left to mend or the budget is
// spent.
pub fn refine(
  take layout: Layout,
  take regions: Regions,
  limits: Limits,
  size_at: pure fn(Point) -> F64,
) -> Refiner fails Problem {
  claim if fails {
    fails :bad_size(at, size) and identical(size, size_at(at)) and not size > 0.0
  }

  claim if succeeds { result.layout.max_points == old layout.max_points }
  claim if succeeds { result.regions.areas.size == old regions.areas.size }
  claim if succeeds {
    result.layout.mesh.point_count() <= max(old layout.mesh.point_count(), old layout.max_points)
  }

  var changed = List.filled_by(layout.mesh.triangle_count(), triangle => Size(triangle))
  runs = Runs.of(layout)
  var refiner = Refiner {
    layout,
    regions,
    runs,
    min_sine: limits.min_sine(),
    do_angles_matter: limits.min_angle > 0.0,
  }

  loop {
    refiner.inspect(changed, size_at)
    if refiner.do_angles_matter {
      refiner.queue_crowded(changed)
      refiner.queue_held_up(changed)
    }

    if not refiner.layout.has_room() { break }
    cavity = refiner.next_cavity() else break
    if cavity.split is some(edge) { refiner.runs.record_split(refiner.layout.mesh, edge) }
    changed = refiner.layout.mesh.fill(cavity)
    refiner.regions.record_fill(cavity, changed)
  }

  refiner
}

// Queues whatever is wrong with some new triangles.
fn Refiner.inspect(edit self, triangles: [Size], size_at: pure fn(Point) -> F64) fails Problem {
  mesh = @layout.mesh
  for point in mesh.points[@sizes.size..] { @sizes.push(wanted_size(point, size_at)) }
  @versions.grow_to(mesh.triangle_count(), 0)
  for triangle in triangles {
    @versions[triangle] = mesh.points.size
    quality = @quality(triangle, size_at)
    if quality.is_poor(@min_sine)
        and @excusing_tip(triangle, mesh.corner_points(triangle), quality) is none {
      task = Task { urgency: quality.urgency(@min_sine), triangle, version: mesh.points.size }
      @poor.push(task, is_more_urgent)
    }
  }
}

// Looks from both sides, since an edge may have been passed over for a flat triangle that's gone.
fn Refiner.queue_crowded(edit self, triangles: [Size]) {
  for triangle in triangles {
    for edge in edges_of(triangle) {
      if not @layout.mesh.is_fixed(edge) { continue }
      if @is_crowded(edge) { @crowded.push_back(edge) }
      if @layout.mesh.edges[edge].twin is some(twin) and @is_crowded(twin) {
        @crowded.push_back(twin)
      }
    }
  }
}

// A triangle whose way has been cleared goes before any crowded edge. Trying all those that are set
// aside before each of the edges would take quadratic time.
fn Refiner.queue_held_up(edit self, changed: [Size]) {
  for triangle in changed {
    waiting = @held_up.swap_remove(triangle) else continue
    for each in waiting {
      if @set_aside.get(each) is some(task) { @poor.push(task, is_more_urgent) }
    }
  }
}

// Notes just the edges that a triangle is waiting for, as a flat one's cavity can touch thousands.
fn Refiner.watch_obstacles(edit self, triangle: Size) {
  var edges = edges_of(triangle).filter(edge => @is_crowded(edge))
  if @center_cavity(triangle) is some(cavity) {
    edges.append(cavity.rim.filter(edge => @is_in_way(edge, cavity.point)))
  }

  for half in edges.flat_map(edge => @layout.mesh.halves(edge)) {
    @held_up.get_or_insert(half / 3, Set()).add(triangle)
  }
}

fn is_more_urgent(a: Task, b: Task) -> Bool { a.urgency > b.urgency }

pub fn Refiner.quality(self, triangle: Size, size_at: pure fn(Point) -> F64) -> Quality
    fails Problem {
  [a, b, c] = @layout.mesh.corners(triangle)
  corners = @layout.mesh.corner_points(triangle)
  Quality.of(corners, [@sizes[a], @sizes[b], @sizes[c]], wanted_size(centroid(corners), size_at))
    .held_to(@regions.size_for(triangle))
}

fn wanted_size(point: Point, size_at: pure fn(Point) -> F64) -> F64 fails Problem {
  size = size_at(point)
  if size.is_nan() or size <= 0.0 { fail :bad_size(point, size) }
  size
}

// Returns the tip of a sharp corner that excuses a triangle's shape. None excuses its size.
pub fn Refiner.excusing_tip(self, triangle: Size, corners: [Point; 3], quality: Quality) -> Size? {
  if quality.is_too_large() { return none }
  tip_to_blame(@layout.mesh, @runs, triangle, corners, @min_sine)
}

pub fn Refiner.is_crowded(self, edge: Size) -> Bool {
  mesh = @layout.mesh
  if not mesh.is_fixed(edge) { return false }
  (from, to) = mesh.ends(edge)
  mesh.points[mesh.apex(edge)].crowds(from, to, @layout.tolerance)
}

// Chooses the next point, or returns none if there's nothing more that a point would mend.
fn Refiner.next_cavity(edit self) -> Cavity? {
  if (@next_in_queue() else @next_crowded()) is some(cavity) { return cavity }

  // Later points may have cleared the way for a triangle that was set aside.
  for _, task in replace(edit @set_aside, Map()) { @poor.push(task, is_more_urgent) }
  @next_in_queue()
}

fn Refiner.next_crowded(edit self) -> Cavity? {
  while @crowded.pop_front() is some(edge) {
    if @is_crowded(edge) and @plan_split(edge) is some(cavity) { return cavity }
  }

  none
}

// A task stays queued while it's tried, since splitting an edge may leave its triangle as it was.
fn Refiner.next_in_queue(edit self) -> Cavity? {
  while @poor.peek() is some(task) {
    if task.version == @versions[task.triangle] {
      if @plan_mend(task.triangle) is some(cavity) { return cavity }
      @set_aside[task.triangle] = task
      if @do_angles_matter { @watch_obstacles(task.triangle) }
    }

    @poor.pop(is_more_urgent)
  }

  none
}

fn Refiner.plan_mend(self, triangle: Size) -> Cavity? {
  for edge in edges_of(triangle) {
    if @is_crowded(edge) and @plan_split(edge) is some(cavity) { return cavity }
  }

  cavity = try @center_cavity(triangle)
  var is_clear = true
  for edge in cavity.rim {
    if @is_in_way(edge, cavity.point) {
      if @plan_split(edge) is some(instead) { return instead }
      is_clear = false
    }
  }

  if is_clear and @layout.mesh.can_fill(cavity) { cavity } else { none }
}

fn Refiner.is_in_way(self, edge: Size, center: Point) -> Bool {
  mesh = @layout.mesh
  (from, to) = mesh.ends(edge)
  mesh.is_fixed(edge) and (center.is_in_diametral_circle(from, to) or mesh.side(edge, center) <= 0)
}

// Returns the cavity of a triangle's circumcenter, or none if it's too small or flat to have one.
fn Refiner.center_cavity(self, triangle: Size) -> Cavity? {
  mesh = @layout.mesh
  corners = mesh.corner_points(triangle)
  center = circumcenter(corners)
  radius = center.distance(corners[0])
  if not radius.is_finite() or radius < @min_length() { return none }
  if mesh.is_in_circumcircle(triangle, center) { mesh.cavity(triangle, center) } else { none }
}

fn Refiner.plan_split(self, edge: Size) -> Cavity? {
  mesh = @layout.mesh
  (from, to) = mesh.ends(edge)
  if from.distance(to) < @min_length() { return none }

  // The triangles beside the edge are thinnest at its ends, so its middle may do if nothing else.
  mesh.split_cavity(edge, split_point(mesh, @runs, edge))
    else mesh.split_cavity(edge, (from + to) / 2)
}

fn Refiner.min_length(self) -> F64 { min_length_in_tolerances * @layout.tolerance }

// Says why a poor triangle was left as it is. `corners` are where smoothing has left its own.
pub fn Refiner.reason(self, triangle: Size, corners: [Point; 3], quality: Quality) -> Reason {
  if @excusing_tip(triangle, corners, quality) is some(tip) {
    // So close to its tip, the segments' bends can make a corner look sharp when it isn't.
    if quality.longest_side < @min_length() { return :precision }
    return :sharp_corner(tip)
  }

  if @set_aside.has(triangle) and @plan_mend(triangle) is none { return :precision }
  if @layout.has_room() { panic("a poor triangle was never tried") }
  :point_budget
}

// Returns both halves of each edge that could be keeping a triangle from being mended.
pub fn Refiner.obstacles(self, triangle: Size) -> List<Size> {
  cavity = @center_cavity(triangle) else return []
  cavity.rim + cavity.rim.filter_map(edge => @layout.mesh.edges[edge].twin)
}
