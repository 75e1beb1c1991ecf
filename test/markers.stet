// Meshes shapes that have a marker in each of very many regions, and prints how long each took.

import math { tau }
import random
import trimesh { Domain, Limits, Line, Marker, Mesh, Point, any_size }
import ./timing { Allowance, WrongMesh, compare_times }

fn main() {
  var rng = random.new(1)
  square = trimesh.ring([Point(0, 0), Point(300, 0), Point(300, 300), Point(0, 300)], 0)

  rules = List.filled_by(299, i => F64(i + 1))
  grid =
    rules.flat_map(at => [line(Point(0, at), Point(300, at)), line(Point(at, 0), Point(at, 300))])
  cells = List.filled_by(90_000, i => Point(F64(i % 300) + 0.5, F64(i / 300) + 0.5))
  mesh = run("a grid", Domain { outline: square, lines: grid }, cells, 25)
  if mesh.points.size != 90_601 or mesh.regions.any(region => (region.area - 1.0).abs() > 1e-12) {
    fail WrongMesh { name: "a grid" }
  }

  // Markers that are near each other have thousands of long triangles between them.
  (along, across) = (Point(800, 600), Point(-0.6, 0.8))
  seam = trimesh.ring([Point(0, 0), along, along + across, across], 0)
  levels = List.filled_by(29_999, i => across * (F64(i + 1) / 30_000.0))
  scattered = List.filled_by(
    30_000,
    i => across * ((F64(i) + 0.5) / 30_000.0) + along * (0.01 + 0.98 * rng.float()),
  )
  _ = run(
    "thin layers",
    Domain { outline: seam, lines: levels.map(start => line(start, start + along)) },
    scattered,
    0,
  )

  rim = List.filled_by(3000, i => around(F64(i) / 3000.0))
  sectors = List.filled_by(
    3000,
    i => around((F64(i) + 0.5) / 3000.0) * F64(10).pow(-0.01 - 8.0 * rng.float()),
  )
  _ = run(
    "a wheel",
    Domain { outline: trimesh.ring(rim, 0), lines: rim.map(end => line(Point(0, 0), end)) },
    sectors,
    0,
  )
}

// A marker at each place may double the time.
fn run(name: Str, shape: Domain<Int>, places: [Point], min_angle: F64) -> Mesh<Int> {
  var markers = List.filled_by(places.size, at => Marker { place: places[at], material: at })
  var rng = random.new(2)
  rng.shuffle(edit markers)

  limits = Limits { min_angle, max_points: 200_000 }
  (_, mesh) = compare_times(
    "{name} with {markers.size} markers",
    Allowance { factor: 2, min_rounds: 3, max_rounds: 3 },
    () => trimesh.generate(shape, limits, any_size),
    () => trimesh.generate_with_markers(shape, markers, limits, any_size),
  )

  if not are_in_their_regions(mesh, markers) { fail WrongMesh { name } }
  mesh
}

// Each region has its marker's material, and a triangle that holds that marker but for rounding.
fn are_in_their_regions(mesh: Mesh<Int>, markers: [Marker<Int>]) -> Bool {
  if mesh.regions.map(region => region.material) != markers.map(marker => some(marker.material)) {
    return false
  }

  var is_held = List.filled(markers.size, false)
  for triangle, region in mesh.triangle_regions {
    (corners, place) = (mesh.corners(triangle), markers[region].place)
    (a, b, c) = (corners[0] - place, corners[1] - place, corners[2] - place)
    if [(a, b), (b, c), (c, a)].all(
      ((p, q)) => p.x * q.y - p.y * q.x >= -1e-15 * (p.x * q.y).abs()
    ) {
      is_held[region] = true
    }
  }

  not is_held.has(false)
}

fn line(from: Point, to: Point) -> Line<Int> { Line { points: [from, to], label: 1 } }

fn around(turns: F64) -> Point { Point((tau * turns).cos(), (tau * turns).sin()) }
