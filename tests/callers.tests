// Code that a caller could have written before there were markers. It has to go on building, so
// Problem can't gain a case, and a record can only gain a field that has a default, as Limits and
// Mesh have. The patterns here for Domain and Chain name every field, and would then need `..`.

import trimesh { Chain, Domain, Edge, Limits, Mesh, Problem, any_size }
import ./shapes { box, shape }

fn meshed(domain: Domain<Int>) -> Mesh<Int> fails Problem {
  Domain { outline, holes, lines } = domain
  trimesh.generate(
    Domain { outline, holes, lines },
    Limits { min_angle: 0, max_points: 4 },
    any_size,
  )
}

fn is_about_shape(problem: Problem) -> Bool {
  match problem {
    :too_few_points(_) | :not_finite(_) | :scale_out_of_range(_) | :sides_cross(_, _) => true
    :twisted(_) | :holes_overlap(_, _) | :outside(_) | :too_close(_, _) => true
    :over_budget(_) | :bad_angle(_) | :bad_size(_, _) => false
  }
}

test "a caller without markers has no new refusal to handle" {
  _ = meshed(shape([(0, 0), (1, 1)])) catch problem {
    expect is_about_shape(problem)
    return
  }

  panic("two points aren't an outline")
}

test "a caller can build a mesh, a chain and an edge from their old fields" {
  made = meshed(shape(box(0, 0, 1, 1)))
  Chain { segment, label, points } = made.chains[0]
  chains: List<Chain<Int>> = [Chain { segment, label, points }]
  rebuilt = Mesh { points: made.points, triangles: made.triangles, chains, flaws: [] }
  expect rebuilt.labeled_edges() == [Edge { from: points[0], to: points[1], label }]
}
