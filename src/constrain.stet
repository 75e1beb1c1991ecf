// Makes a triangulation in which every input segment is a chain of fixed edges.

import ./delaunay
import ./exact { turn }
import ./problem { Problem }
import ./sketch { Sketch, Stroke }
import ./triangulation { Triangulation, next, previous }

// Here the ends of the strokes are vertices of the mesh.
pub data Layout { mesh: Triangulation, strokes: List<Stroke>, tolerance: F64 }

// A part of a segment that has yet to be fixed.
type Piece { from: Size, to: Size, segment: Size }

// What lies between a piece's ends.
type Obstacle = vertex(Size) | edges(List<Size>)

pub fn Layout.of(drawn: Sketch) -> Layout fails Problem {
  (mesh, vertices) = delaunay.triangulate(drawn.points)
  strokes =
    drawn.strokes.map(each => Stroke { ..each, from: vertices[each.from], to: vertices[each.to] })
  var layout = Layout { mesh, strokes, tolerance: drawn.tolerance }
  for segment, stroke in strokes {
    var pending: List<Piece> = [Piece { from: stroke.from, to: stroke.to, segment }]
    while pending.pop() is some(piece) { pending.append(layout.lay(piece)) }
  }

  layout
}

pub fn Layout.chain(self, stroke: Stroke) -> List<Size> { @mesh.chain(stroke.from, stroke.to) }

// Fixes a piece, or else returns the shorter ones that have to be laid in its place.
fn Layout.lay(edit self, piece: Piece) -> List<Piece> fails Problem {
  if piece.from == piece.to or @mesh.is_divided(piece.from, piece.to) { return [] }
  match @obstacle(piece) {
    :vertex(via) => @divide(piece, via)
    :edges(crossed) => {
      for edge in crossed {
        if @mesh.edges[edge].segment is some(other) {
          fail :sides_cross(@strokes[other].id, @strokes[piece.segment].id)
        }
      }

      @mesh.fix(piece.from, piece.to, piece.segment, crossed)
      []
    }
  }
}

fn Layout.divide(edit self, piece: Piece, via: Size) -> List<Piece> {
  @mesh.divide(piece.from, piece.to, via)
  [Piece { ..piece, from: via }, Piece { ..piece, to: via }]
}

// Walks along a piece. Returns the first vertex that touches it, or else the edges that it crosses.
fn Layout.obstacle(self, piece: Piece) -> Obstacle {
  mesh = @mesh
  (start, end) = (mesh.points[piece.from], mesh.points[piece.to])
  spokes = mesh.spokes(piece.from)
  direct = spokes.first_where(spoke => mesh.to(spoke) == piece.to)
  if direct is some(edge) and mesh.is_fixed(edge) { return :edges([]) }
  for spoke in spokes {
    if @touches(mesh.to(spoke), piece) { return :vertex(mesh.to(spoke)) }
  }

  if direct is not none { return :edges([]) }
  first =
    spokes.first_where(spoke => mesh.side(spoke, end) > 0 and mesh.side(previous(spoke), end) > 0)
  var crossed: List<Size> = [next(first else panic("one triangle lies toward the end"))]
  loop {
    entry = mesh.twin(crossed[crossed.size - 1])
    apex = mesh.apex(entry)
    if apex == piece.to { return :edges(crossed) }
    if @touches(apex, piece) { return :vertex(apex) }
    crossed.push(
      if turn(start, end, mesh.points[apex]) > 0 { next(entry) } else { previous(entry) }
    )
  }
}

fn Layout.touches(self, vertex: Size, piece: Piece) -> Bool {
  @mesh.points[vertex].touches(@mesh.points[piece.from], @mesh.points[piece.to], @tolerance)
}
