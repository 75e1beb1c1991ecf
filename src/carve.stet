// Finds the triangles to cut away, which are outside the outline or inside a hole.

import ./constrain { Layout }
import ./domain { Feature }
import ./problem { Problem }
import ./triangulation { edges_of }

// Where a triangle lies.
type Zone { is_in_outline: Bool = false, hole: Size? = none }

// A stroke's use of a half-edge.
type Border { segment: Size, is_forward: Bool }

// The strokes that run along each half-edge, which is named by its ends.
type Borders = Map<(Size, Size), List<Border>>

// Says of each triangle whether it's to be kept.
pub fn carve(layout: Layout) -> List<Bool> fails Problem {
  claim if fails { fails :holes_overlap(_, _) | :outside(_) | :twisted(_) }

  borders = find_borders(layout)
  check_laps(layout, borders)
  is_kept = find_zones(layout, borders).map(zone => zone == Zone { is_in_outline: true })
  check_borders(layout, borders, is_kept)
  check_dots(layout, is_kept)
  is_kept
}

fn find_borders(layout: Layout) -> Borders {
  var borders: Borders = Map()
  for segment, stroke in layout.strokes {
    chain = layout.chain(stroke)
    for i in 1..chain.size {
      (from, to) = (chain[i - 1], chain[i])
      borders.get_or_insert((from, to), []).push(Border { segment, is_forward: true })
      borders.get_or_insert((to, from), []).push(Border { segment, is_forward: false })
    }
  }

  borders
}

// Checks that no ring makes two more trips along an edge than it makes back. A zone only knows
// whether it's behind an odd number of sides, so it would take two laps of a hole for a slit.
fn check_laps(layout: Layout, borders: Borders) fails Problem {
  for _, along in borders {
    if along.size < 2 { continue }
    var laps = Map<Feature, Int>()
    for border in along {
      feature = layout.strokes[border.segment].id.feature
      laps.get_or_insert(feature, 0) += if border.is_forward { 1 } else { -1 }
    }

    for feature, count in laps {
      if count > 1 and feature is not :line(_) { fail :twisted(feature) }
    }
  }
}

// Spreads inward from the frame, and returns the zone of each triangle.
fn find_zones(layout: Layout, borders: Borders) -> List<Zone?> fails Problem {
  mesh = layout.mesh
  start = (mesh.edges.find_where(half => half.twin is none) else panic("the frame has sides")) / 3
  var zones: List<Zone?> = List.filled(mesh.triangle_count(), none)
  var pending: List<(Size, Zone)> = [(start, Zone {})]
  while pending.pop() is some((triangle, zone)) {
    if zones[triangle] is not none { continue }
    zones[triangle] = zone
    for edge in edges_of(triangle) {
      twin = mesh.edges[edge].twin else continue
      var beyond = zone
      if mesh.is_fixed(edge) and borders.get((mesh.from(edge), mesh.to(edge))) is some(crossed) {
        for border in crossed {
          beyond = beyond.across(layout.strokes[border.segment].id.feature)
        }
      }

      pending.push((twin / 3, beyond))
    }
  }

  zones
}

// Returns the zone on the other side of one of the feature's segments.
fn Zone.across(self, feature: Feature) -> Zone fails Problem {
  match feature {
    :outline => Zone { ..self, is_in_outline: not @is_in_outline }
    :hole(index) => {
      current = @hole else return Zone { ..self, hole: index }
      if current != index {
        fail :holes_overlap(min(current, index), max(current, index))
      }

      Zone { ..self, hole: none }
    }
    :line(_) => self
  }
}

// Checks that no edge of a segment would be cut away, and that the outline and each hole keep the
// domain on one side all the way around. One that doesn't has crossed itself at a vertex.
fn check_borders(layout: Layout, borders: Borders, is_kept: [Bool]) fails Problem {
  mesh = layout.mesh
  var is_domain_on_left = Map<Feature, Bool>()
  for edge in 0..mesh.edges.size {
    if not mesh.is_fixed(edge) { continue }
    along = borders.get((mesh.from(edge), mesh.to(edge))) else continue
    if is_kept[mesh.twin(edge) / 3] { continue }
    for border in along {
      id = layout.strokes[border.segment].id
      if not is_kept[edge / 3] { fail :outside(id) }
      if id.feature is :line(_) { continue }
      if is_domain_on_left.get_or_insert(id.feature, border.is_forward) != border.is_forward {
        fail :twisted(id.feature)
      }
    }
  }
}

// Checks the segments of no length, which have a vertex and no edge.
fn check_dots(layout: Layout, is_kept: [Bool]) fails Problem {
  var is_used = List.filled(layout.mesh.points.size, false)
  for edge, half in layout.mesh.edges {
    if is_kept[edge / 3] { is_used[half.from] = true }
  }

  if layout.strokes.first_where(stroke => not is_used[stroke.from]) is some(lost) {
    fail :outside(lost.id)
  }
}
