// Meshes a cooling fin with a pipe through it, a weld and a sharp tip. Prints the mesh as an SVG
// picture, colored by material, with the listed triangles in yellow, and logs why each of those was
// left.

import markup
import math { tau }
import trimesh { Domain, Limits, Line, Marker, Mesh, Point, Side }

// A label can be of any type. A simulation would keep its boundary conditions and materials here.
table Label | color: Str {
  insulated | "black"
  air       | "royalblue"
  pipe      | "crimson"
  weld      | "seagreen"
  copper    | "lightsalmon"
  aluminum  | "lightsteelblue"
}

const pipe_center = Point(25, 25)
const pipe_radius = 9.0

fn fin() -> Domain<Label> {
  pipe = List.filled_by(48, i => {
    angle = tau * F64(i) / 48.0
    pipe_center + Point(angle.cos(), angle.sin()) * pipe_radius
  })

  Domain {
    outline: [
      Side { from: Point(0, 50), label: :insulated },
      Side { from: Point(0, 0), label: :air },
      Side { from: Point(55, 0), label: :air },
      Side { from: Point(62, 17), label: :air },
      Side { from: Point(110, 25), label: :air },
      Side { from: Point(62, 33), label: :air },
      Side { from: Point(55, 50), label: :air },
    ],
    holes: [trimesh.ring(pipe, Label.pipe)],
    lines: [Line { points: [Point(45, 0), Point(51, 25), Point(45, 50)], label: :weld }],
  }
}

// The temperature changes fastest near the pipe, so the triangles are smallest there.
fn size_at(point: Point) -> F64 { 1.5 + 0.2 * (point.distance(pipe_center) - pipe_radius) }

fn mesh_fin() -> Mesh<Label> {
  // The weld is the border between the two metals.
  markers: List<Marker<Label>> = [
    Marker { place: Point(5, 5), material: :copper },
    Marker { place: Point(60, 25), material: :aluminum, size: 4 },
  ]

  trimesh.generate_with_markers(fin(), markers, Limits { min_angle: 28, max_points: 5000 }, size_at)
}

fn main() {
  mesh = mesh_fin()
  Log.line("{mesh.points.size} points and {mesh.triangles.size} triangles")
  for flaw in mesh.flaws {
    match flaw.reason {
      :sharp_corner(at) => {
        corner = mesh.points[at]
        Log.line("triangle {flaw.triangle} is in the sharp corner at ({corner.x}, {corner.y})")
      }
      :point_budget => Log.line("triangle {flaw.triangle} was left when the points ran out")
      :precision => Log.line("triangle {flaw.triangle} can't be divided with floats")
    }
  }

  Console.print(picture(mesh).text())
}

fn picture(mesh: Mesh<Label>) -> Html {
  listed = Set.of(mesh.flaws.map(flaw => flaw.triangle))
  var shapes = List<Html>()
  for triangle in 0..mesh.triangles.size {
    points = pixels(mesh.corners(triangle))
    fill = if listed.has(triangle) {
      "gold"
    } else {
      mesh.material(triangle)?.color else "whitesmoke"
    }

    shapes.push("<polygon points='{points}' fill='{fill}' stroke='gray'/>")
  }

  for edge in mesh.labeled_edges() {
    points = pixels([mesh.points[edge.from], mesh.points[edge.to]])
    shapes.push("<polyline points='{points}' stroke='{edge.label.color}' stroke-width='3'/>")
  }

  "<svg xmlns='http://www.w3.org/2000/svg' width='1140' height='540'>{shapes}</svg>"
}

fn pixels(points: [Point]) -> Text {
  points
    .map(at => "{(20.0 + 10.0 * at.x).to_fixed(1)},{(520.0 - 10.0 * at.y).to_fixed(1)}")
    .join(" ")
}
