// A check for each rule in NOTES.md that a mesh can be judged by. This shares no geometry with the
// package, so that one slip can't fool both.

import trimesh { Domain, Flanks, Limits, Marker, Mesh, Point, Segment }
import ./margins
import ./measures { angle, area, least, length, longest_side, smallest_angle }
import ./sharpness { Arms, arms_of, is_drawn_sharp, spans_corner }
import ./signs { are_crossed, lies_on, orientation }
import ./survey {
  facing_labels, is_in_way, largest_coordinate, region_at, region_size, segments_of, undirected,
}

pub fn expect_rules(
  shape: Domain<Int>,
  markers: [Marker<Int>],
  limits: Limits,
  size_at: pure fn(Point) -> F64,
  mesh: Mesh<Int>,
) {
  Limits { min_angle, max_points, .. } = limits
  expect mesh.points.size <= max_points
  expect_chains(shape, mesh)
  expect_cover(shape, mesh)
  expect_flanks(mesh)
  expect_regions(shape, mesh)
  expect_materials(markers, mesh)
  expect_flaws_listed(mesh, markers, min_angle, size_at)
  expect_reasons_true(shape, mesh, limits)
  if min_angle > 0.0 and mesh.points.size < max_points { expect_uncrowded(shape, mesh) }
}

// A triangle within rounding of a limit may be listed or not.
fn expect_flaws_listed(
  mesh: Mesh<Int>,
  markers: [Marker<Int>],
  min_angle: F64,
  size_at: pure fn(Point) -> F64,
) {
  listed = Map.of(mesh.flaws, flaw => (flaw.triangle, flaw))
  expect listed.size == mesh.flaws.size and listed.keys().is_sorted()
  expect mesh.flaws.all(flaw => flaw.is_skinny or flaw.is_too_large)
  for triangle in 0..mesh.triangles.size {
    [a, b, c] = mesh.corners(triangle)
    size = min(least([a, b, c, (a + b + c) / 3].map(size_at)), region_size(mesh, markers, triangle))
    excess = longest_side([a, b, c]) / size - 1.0
    shortfall = min_angle - smallest_angle([a, b, c])
    flaw = listed.get(triangle)
    expect (flaw?.is_skinny else false) == (shortfall > 0.0) or shortfall.abs() < margins.near_angle
    expect (flaw?.is_too_large else false) == (excess > 0.0) or excess.abs() < margins.near_size
  }
}

fn expect_reasons_true(shape: Domain<Int>, mesh: Mesh<Int>, limits: Limits) {
  scale = largest_coordinate(shape)
  (segments, stuck) = (segments_of(shape), indivisible_edges(mesh, scale))
  var known = Map<Int, Arms>()
  for flaw in mesh.flaws {
    match flaw.reason {
      :sharp_corner(corner) => {
        arms = known.get_or_insert_by(corner, () => arms_of(segments, mesh, corner, scale))
        expect not flaw.is_too_large and spans_corner(mesh, flaw.triangle, arms, limits.min_angle)
        expect is_drawn_sharp(segments, mesh, flaw.triangle, arms, limits.min_angle, scale)
      }
      :point_budget => { expect mesh.points.size == limits.max_points }
      :precision => {
        expect is_indivisible(mesh.corners(flaw.triangle), stuck, scale)
      }
    }
  }
}

// Moving a corner by the tolerance has to be enough to make its angle right.
fn expect_uncrowded(shape: Domain<Int>, mesh: Mesh<Int>) {
  scale = largest_coordinate(shape)
  stuck = indivisible_edges(mesh, scale)
  for [p, q, tip] in facing_labels(mesh) {
    expect obtuseness([p, q, tip]) <= margins.most_obtuseness * scale
      or stuck.has((p, q))
      or stuck.has((q, p))
  }
}

// Returns about how far the last corner would have to move to make its angle right.
fn obtuseness(corners: [Point; 3]) -> F64 {
  [p, q, tip] = corners
  -angle(tip, p, q).to_radians().cos() * length(tip, p) * length(tip, q) / length(p, q)
}

fn is_indivisible(corners: [Point; 3], stuck: [(Point, Point)], scale: F64) -> Bool {
  longest_side(corners) < margins.smallest_triangle * scale
    or is_flat(corners, scale)
    or stuck.any(((p, q)) => is_in_way(p, q, corners))
}

// Returns the edges of the chains that are too short to split, or have a flat triangle beside them.
fn indivisible_edges(mesh: Mesh<Int>, scale: F64) -> List<(Point, Point)> {
  facing_labels(mesh)
    .filter(
      ([p, q, tip]) => length(p, q) < margins.shortest_edge * scale or is_flat([p, q, tip], scale)
    )
    .map(([p, q, _]) => (p, q))
}

fn is_flat(corners: [Point; 3], scale: F64) -> Bool {
  2.0 * area(corners) / longest_side(corners) < margins.thinnest_triangle * scale
}

fn expect_chains(shape: Domain<Int>, mesh: Mesh<Int>) {
  (edges, segments, slack) = (directed_edges(mesh), segments_of(shape), rounding(shape))
  expect mesh.chains.size == segments.size
  for at, chain in mesh.chains {
    Segment { id, from, to, label } = segments[at]
    path = chain.points.map(index => mesh.points[index])
    expect chain.segment == id and chain.label == label
    expect length(path[0], from) <= slack and length(path[path.size - 1], to) <= slack
    for i in 1..path.size {
      (a, b) = (chain.points[i - 1], chain.points[i])
      expect edges.has((a, b)) or edges.has((b, a))
      expect 2.0 * area([from, to, path[i]]) <= slack * length(from, to)
      expect length(from, path[i]) > length(from, path[i - 1]) - slack
    }
  }
}

fn expect_flanks(mesh: Mesh<Int>) {
  on_left = triangles_on_left(mesh)
  expect mesh.flanks == mesh.labeled_edges().map(edge => Flanks {
    left: on_left.get((edge.from, edge.to)),
    right: on_left.get((edge.to, edge.from)),
  })
}

// Spreads through each region of the finished mesh. The package does that before it refines.
fn expect_regions(shape: Domain<Int>, mesh: Mesh<Int>) {
  labeled = Set.of(mesh.labeled_edges().map(edge => undirected((edge.from, edge.to))))
  (on_left, shift) = (triangles_on_left(mesh), margins.split_rounding * largest_coordinate(shape))
  var is_reached = List.filled(mesh.triangles.size, false), found = List<Int>()
  expect mesh.triangle_regions.size == mesh.triangles.size
  for start, region in mesh.triangle_regions {
    if is_reached[start] { continue }
    var pending: List<Int> = [start], covered = 0.0, perimeter = 0.0
    while pending.pop() is some(triangle) {
      if replace(edit is_reached[triangle], true) { continue }
      expect mesh.triangle_regions[triangle] == region
      covered += area(mesh.corners(triangle))
      [a, b, c] = mesh.triangles[triangle]
      for (from, to) in [(a, b), (b, c), (c, a)] {
        if labeled.has(undirected((from, to))) {
          perimeter += length(mesh.points[from], mesh.points[to])
        } else {
          pending.push(on_left.get((to, from)) else panic("only labeled edges end the mesh"))
        }
      }
    }

    listed = mesh.regions[region].area
    allowed = margins.region_area * covered + shift * perimeter
    expect listed >= 0.0 and (listed - covered).abs() <= allowed
    found.push(region)
  }

  expect found.sorted() == List.filled_by(mesh.regions.size, region => region)
}

fn expect_materials(markers: [Marker<Int>], mesh: Mesh<Int>) {
  for at, marker in markers { expect region_at(mesh, marker.place) == at }
  for triangle, region in mesh.triangle_regions {
    expect mesh.material(triangle) == markers.get(region)?.material
  }
}

fn triangles_on_left(mesh: Mesh<Int>) -> Map<(Int, Int), Int> {
  var on_left = Map<(Int, Int), Int>()
  for triangle, [a, b, c] in mesh.triangles {
    for side in [(a, b), (b, c), (c, a)] { on_left[side] = triangle }
  }

  on_left
}

// If all the triangles are counterclockwise, their unpaired edges are just the boundary, that never
// crosses itself and the areas agree, then they cover each place in the shape once.
fn expect_cover(shape: Domain<Int>, mesh: Mesh<Int>) {
  edges = directed_edges(mesh)
  expect edges.size == 3 * mesh.triangles.size
  expect Set.of(edges.map(edge => edge.0)).size == mesh.points.size

  var boundary = Set<(Int, Int)>(), perimeter = 0.0
  for chain in mesh.chains {
    if chain.segment.feature is :line(_) { continue }
    for i in 1..chain.points.size {
      edge = undirected((chain.points[i - 1], chain.points[i]))
      perimeter += length(mesh.points[edge.0], mesh.points[edge.1])
      if not boundary.swap_remove(edge) { boundary.add(edge) }
    }
  }

  expect Set.of(edges.filter(((a, b)) => not edges.has((b, a))).map(undirected)) == boundary
  expect_apart(mesh.points, boundary.keys())

  var covered = 0.0
  for [a, b, c] in mesh.triangles {
    expect orientation(mesh.points[a], mesh.points[b], mesh.points[c]) == 1
    covered += area([mesh.points[a], mesh.points[b], mesh.points[c]])
  }

  for hole in shape.holes { covered += area(hole.map(side => side.from)) }
  whole = area(shape.outline.map(side => side.from))
  expect (covered - whole).abs() <= margins.shape_area * whole + rounding(shape) * perimeter
}

// Edges may only meet at an end that they share. This is exact, so it allows nothing for rounding.
fn expect_apart(points: [Point], edges: [(Int, Int)]) {
  in_order = edges.sorted_by(((a, b)) => min(points[a].x, points[b].x))
  for at, (a, b) in in_order {
    for (c, d) in in_order[at + 1..] {
      (p, q, r, s) = (points[a], points[b], points[c], points[d])
      if min(r.x, s.x) > max(p.x, q.x) { break }
      if min(r.y, s.y) > max(p.y, q.y) or min(p.y, q.y) > max(r.y, s.y) { continue }
      expect not are_crossed(p, q, r, s)
      expect [c, d].all(end => end == a or end == b or not lies_on(points[end], p, q))
      expect [a, b].all(end => end == c or end == d or not lies_on(points[end], r, s))
    }
  }
}

fn directed_edges(mesh: Mesh<Int>) -> Set<(Int, Int)> {
  Set.of(mesh.triangles.flat_map(([a, b, c]) => [(a, b), (b, c), (c, a)]))
}

// How far a point of a chain may be from its segment.
fn rounding(shape: Domain<Int>) -> F64 { margins.stray * largest_coordinate(shape) }

// Checks what smoothing has made of `rough`.
pub fn expect_unspoiled(shape: Domain<Int>, min_angle: F64, rough: Mesh<Int>, mesh: Mesh<Int>) {
  expect_only_smoothed(rough, mesh)
  expect_no_skinnier(rough, mesh, min_angle)
  if min_angle > 0.0 {
    expect_no_new_crowding(rough, mesh, largest_coordinate(shape))
  }
}

// Only free points have moved, and no triangle misses a limit that it met.
fn expect_only_smoothed(rough: Mesh<Int>, mesh: Mesh<Int>) {
  expect mesh.points.size == rough.points.size
  expect Mesh { ..mesh, points: rough.points, flaws: rough.flaws } == rough
  for chain in rough.chains {
    expect chain.points.all(point => mesh.points[point] == rough.points[point])
  }

  listed = Map.of(rough.flaws, flaw => (flaw.triangle, flaw))
  for flaw in mesh.flaws {
    before = listed.get(flaw.triangle)
    expect not flaw.is_skinny or before?.is_skinny == true
    expect not flaw.is_too_large or before?.is_too_large == true
  }
}

// No triangle has an angle under both the limit and the smallest that it had.
fn expect_no_skinnier(rough: Mesh<Int>, mesh: Mesh<Int>, min_angle: F64) {
  for triangle in 0..mesh.triangles.size {
    floor = min(min_angle, smallest_angle(rough.corners(triangle)))
    allowed = floor * (1.0 - margins.angle_loss) - margins.angle_rounding
    expect smallest_angle(mesh.corners(triangle)) >= allowed
  }
}

// An angle that faces a labeled edge is only obtuse if it was before, whatever the budget.
fn expect_no_new_crowding(rough: Mesh<Int>, mesh: Mesh<Int>, scale: F64) {
  before = facing_labels(rough)
  for at, facing in facing_labels(mesh) {
    expect obtuseness(facing) <= margins.most_obtuseness * scale
      or obtuseness(before[at]) > margins.least_crowding * scale
  }
}
