// Meshes large inputs of the kinds that can take a mesher quadratic time, and prints how long each
// took.

import math { tau }
import tasks
import trimesh { Domain, Limits, Line, Point, Side }
import /test/timing { WrongMesh }

fn main() {
  plate = trimesh.ring([Point(-1, -1), Point(1, -1), Point(1, 1), Point(-1, 1)], 0)
  run("a fine square", Domain { outline: plate }, 0.0035)
  run("a disk with many sides", Domain { outline: circle(Point(0, 0), 1, 100_000) }, 9)

  holes =
    List.filled_by(10_000, i => circle(Point(spread(i % 100, 100), spread(i / 100, 100)), 0.005, 8))
  run("a sieve", Domain { outline: plate, holes }, 9)

  grid = List.filled_by(300, i => line(Point(-1, spread(i, 300)), Point(1, spread(i, 300))))
    + List.filled_by(300, i => line(Point(spread(i, 300), -1), Point(spread(i, 300), 1)))
  run("a grid of lines", Domain { outline: plate, lines: grid }, 9)

  spokes = circle(Point(0, 0), 0.9, 3000).map(side => line(Point(0, 0), side.from))
  run("a wheel", Domain { outline: plate, lines: spokes }, 9)

  rails = [-0.01, 0.01].map(y => Line {
    points: List.filled_by(20_000, i => Point(spread(i, 20_000), y)),
    label: 1,
  })

  axis = line(Point(-1, 0), Point(1, 0))
  run("a line between rails", Domain { outline: plate, lines: rails + [axis] }, 9)

  ticks = List.filled_by(10_000, i => upright(spread(i, 10_000), 0.0001))
  run_in_any_order("a line with ticks across it", plate, [axis] + ticks)

  teeth = List.filled_by(10_000, i => Point(spread(i, 10_000), 0.0001 * spread(i % 2, 2)))
  run_in_any_order("a line with a zigzag along it", plate, [axis, Line { points: teeth, label: 1 }])

  ties = List.filled_by(500, i => upright(spread(i, 500), 0.02))
  run_in_any_order("a line between rails, with ties", plate, rails + [axis] + ties)

  beds = [-0.02, 0.02].map(y => Line {
    points: List.filled_by(20_000, i => Point(0.9 * spread(i, 20_000), y)),
    label: 1,
  })

  layers = List.filled_by(30, i => 0.01 * spread(i, 30)).map(y => line(Point(-1, y), Point(1, y)))
  run_in_any_order("layers between two finely drawn beds", plate, beds + layers)

  // Thousands of triangles are set aside in the speck, before the film's crowded edges are split.
  speck = List.filled_by(20_000, i => Point(3e-14 * F64(i % 200), 1e-13 * F64(i / 200)))
  film = line(Point(-1, 1.0 - 2.5e-5), Point(1, 1.0 - 2.5e-5))
  specked = Domain { outline: plate, lines: speck.map(dot => line(dot, dot)) + [film] }
  run("a thin film, and a speck that floats can't divide", specked, 9, has_speck: true)

  // The lines of each sheaf all but coincide. In the second, thousands of flat triangles between
  // them are set aside.
  from_one_point = [
    Point(-0.19599027917950101, -0.33435647907346805),
    Point(-0.11686558946754629, -0.22623060288413804),
    Point(-0.2158565610893376, -0.36150425236557404),
    Point(-0.021654731492812745, -0.09612257366203006),
  ].map(end => line(Point(0.06284390317037265, 0.019346933302211468), end))

  staggered = [
    (-0.2937800000321088, 0.23592247515427475, 0.33685676215979515, -0.13507695272788128),
    (-0.2928844893886068, 0.23539565217739422, 0.4268730199354139, -0.18803292062733554),
    (-0.2932211256400425, 0.23559369305311909, 0.2942702001009099, -0.11002356049558226),
    (-0.2946591273379679, 0.23643965992219879, 0.2022545075903067, -0.05589133839209965),
  ].map(((x, y, to_x, to_y)) => line(Point(x, y), Point(to_x, to_y)))

  for lines in [from_one_point, staggered] {
    tasks.isolated(limits: tasks.Limits { cpu: :total(60s) }, () => mesh_sheaf(plate, lines))
  }
}

fn mesh_sheaf(outline: [Side<Int>], lines: [Line<Int>]) {
  start = Clock.monotonic()
  limits = Limits { min_angle: 20, max_points: 30_000 }
  mesh = trimesh.generate(Domain { outline, lines }, limits, _ => 0.2)
  Console.print("a sheaf of lines: {mesh.points.size} points in {Clock.monotonic() - start}")
}

// The order in which a caller lists the lines mustn't decide whether the call is quick.
fn run_in_any_order(name: Str, outline: [Side<Int>], lines: [Line<Int>]) {
  run(name, Domain { outline, lines }, 9)
  run("{name}, in reverse", Domain { outline, lines: lines.reversed() }, 9)
}

// The limit is ten times what the slowest shape needs.
fn run(name: Str, shape: Domain<Int>, size: F64, has_speck: Bool = false) {
  tasks.isolated(
    limits: tasks.Limits { cpu: :total(60s) },
    () => mesh_once(name, shape, size, has_speck),
  )
}

fn mesh_once(name: Str, shape: Domain<Int>, size: F64, has_speck: Bool) {
  start = Clock.monotonic()
  mesh = trimesh.generate(shape, Limits { min_angle: 28, max_points: 2_000_000 }, _ => size)
  Console.print("{name}: {mesh.points.size} points in {Clock.monotonic() - start}")

  // By Euler's formula, the points and the boundary fix the number of triangles.
  boundary = mesh.labeled_edges().count(edge => edge.label == 0)
  is_whole = mesh.triangles.size == 2 * mesh.points.size - boundary + 2 * shape.holes.size - 2
  is_done = mesh.flaws.all(
    flaw => flaw.reason is :sharp_corner(_) or (has_speck and flaw.reason is :precision)
  )
  if not (is_whole and is_done) { fail WrongMesh { name } }
}

// Returns the middle of one of `count` equal parts of the range from -1 to 1.
fn spread(index: Int, count: Int) -> F64 { F64(2 * index + 1) / F64(count) - 1.0 }

fn line(from: Point, to: Point) -> Line<Int> { Line { points: [from, to], label: 1 } }

fn upright(x: F64, reach: F64) -> Line<Int> { line(Point(x, -reach), Point(x, reach)) }

fn circle(center: Point, radius: F64, sides: Size) -> List<Side<Int>> {
  List.filled_by(sides, i => {
    angle = tau * F64(i) / F64(sides)
    Side { from: center + Point(angle.cos(), angle.sin()) * radius, label: 0 }
  })
}
