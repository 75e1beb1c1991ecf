// Makes a triangulation in which every input segment is a chain of fixed edges.

import random
import ./delaunay
import ./exact { turn }
import ./geometry { Point, intersection }
import ./problem { Problem }
import ./sketch { Sketch, Stroke }
import ./triangulation { Triangulation, next, previous }

// Here the ends of the strokes are vertices of the mesh.
pub data Layout { mesh: Triangulation, strokes: List<Stroke>, tolerance: F64, max_points: Size }

// A part of a segment that has yet to be fixed.
type Piece { from: Size, to: Size, segment: Size }

// What lies between a piece's ends.
type Obstacle = vertex(Size) | edges(List<Size>)

pub fn Layout.of(drawn: Sketch, max_points: Size) -> Layout fails Problem {
  claim if fails {
    fails :sides_cross(_, _) | :too_close(_, _) | :over_budget(_)
  }

  claim if succeeds {
    result.mesh.point_count() <= max_points and result.max_points == max_points
  }

  if drawn.points.size > max_points { fail :over_budget(max_points) }
  (mesh, vertices) = delaunay.triangulate(drawn.points)
  strokes =
    drawn.strokes.map(each => Stroke { ..each, from: vertices[each.from], to: vertices[each.to] })
  var layout = Layout { mesh, strokes, tolerance: drawn.tolerance, max_points }
  for segment in laying_order(strokes) {
    stroke = strokes[segment]
    var pending: List<Piece> = [Piece { from: stroke.from, to: stroke.to, segment }]
    while pending.pop() is some(piece) { pending.append(layout.lay(piece)) }
  }

  layout
}

// Each crossing takes up a fixed edge and lays it again. In a caller's order, that can be nearly
// the same long edge every time, so the strokes are shuffled, by a fixed seed. The sides go first,
// so that an edge which one shares with a line is known to be a side's.
fn laying_order(strokes: [Stroke]) -> List<Size> {
  var order = List.filled_by(strokes.size, segment => Size(segment)), rng = random.new(1)
  rng.shuffle(edit order)
  order.sorted_by(segment => strokes[segment].id.feature is :line(_))
}

// Cuts away the frame, and the triangles that aren't to be kept. From here on, a vertex has the
// same number as its point does in the mesh that the caller gets.
pub fn Layout.cut_out(edit self, is_kept: [Bool]) {
  for edit stroke in @strokes {
    stroke.from -= @mesh.frame_size
    stroke.to -= @mesh.frame_size
  }

  @mesh.cut_out(is_kept)
}

pub fn Layout.chain(self, stroke: Stroke) -> List<Size> { @mesh.chain(stroke.from, stroke.to) }

pub fn Layout.has_room(self) -> Bool { @mesh.point_count() < @max_points }

// A line bends to take in a point that's this close, where a side only goes by the tolerance. One
// that runs along a side has to follow it, though the two may be off in opposite ways.
pub fn Layout.line_width(self) -> F64 { 2.0 * @tolerance }

// Fixes a piece, or else returns the shorter ones that have to be laid in its place.
fn Layout.lay(edit self, piece: Piece) -> List<Piece> fails Problem {
  claim if fails {
    fails :sides_cross(_, _) | :too_close(_, _) | :over_budget(_)
  }

  claim @max_points == old @max_points
  claim @mesh.point_count() <= max(old @mesh.point_count(), @max_points)

  if piece.from == piece.to or @mesh.is_divided(piece.from, piece.to) { return [] }
  match @obstacle(piece) {
    :vertex(via) => @divide(piece, via)
    :edges(crossed) => {
      // Each crossing is rounded, and bends the piece a little. Starting in the middle keeps those
      // errors from piling up.
      fixed = crossed.filter(edge => @mesh.is_fixed(edge))
      if not fixed.is_empty() { return @cross(piece, fixed[fixed.size / 2]) }

      @mesh.fix(piece.from, piece.to, piece.segment, crossed)
      []
    }
  }
}

// Gives a piece and a fixed edge a vertex where they cross, and returns what's then left to lay.
fn Layout.cross(edit self, piece: Piece, edge: Size) -> List<Piece> fails Problem {
  claim if fails {
    fails :sides_cross(_, _) | :too_close(_, _) | :over_budget(_)
  }

  claim @max_points == old @max_points
  claim @mesh.point_count() <= max(old @mesh.point_count(), @max_points)

  nearby = [piece.from, piece.to, @mesh.apex(edge), @mesh.apex(@mesh.twin(edge))]
  other = @lift(edge)

  // An earlier crossing may have put a vertex against the edge, which then has to go through it.
  if nearby.first_where(vertex => @touches(vertex, other)) is some(via) {
    return [piece] + @divide(other, via)
  }

  first = @strokes[min(other.segment, piece.segment)].id
  second = @strokes[max(other.segment, piece.segment)].id
  if first.feature is not :line(_) and second.feature is not :line(_) {
    fail :sides_cross(first, second)
  }

  if not @has_room() { fail :over_budget(@max_points) }

  (a, b) = @ends(other)
  (c, d) = @ends(piece)
  point = intersection(a, b, c, d)
  if not (point.is_between(a, b) and point.is_between(c, d)) { fail :too_close(first, second) }

  (triangle, lifted) = @clear_way(edge / 3, point)
  cavity = @mesh.cavity(triangle, point)
  if not @mesh.can_fill(cavity) { fail :too_close(first, second) }
  vertex = @mesh.points.size
  _ = @mesh.fill(cavity)
  @divide(piece, vertex) + @divide(other, vertex) + lifted
}

// Walks to the triangle that holds a point, and returns it with the pieces that were in the way.
fn Layout.clear_way(edit self, start: Size, point: Point) -> (Size, List<Piece>) {
  var lifted = List<Piece>(), triangle = start
  loop {
    match @mesh.walk(triangle, point) {
      :arrived(found) => return (found, lifted)
      :blocked(edge) => {
        lifted.push(@lift(edge))
        triangle = edge / 3
      }
    }
  }
}

// Frees a fixed edge, and returns it as a piece, which has to be laid again.
fn Layout.lift(edit self, edge: Size) -> Piece {
  segment = @mesh.edges[edge].segment else panic("the edge is fixed")
  piece = Piece { from: @mesh.from(edge), to: @mesh.to(edge), segment }
  @mesh.free(edge)
  piece
}

fn Layout.divide(edit self, piece: Piece, via: Size) -> List<Piece> {
  @mesh.divide(piece.from, piece.to, via)
  [Piece { ..piece, from: via }, Piece { ..piece, to: via }]
}

// Walks along a piece. Returns the first vertex that touches it, or else the edges that it crosses.
fn Layout.obstacle(self, piece: Piece) -> Obstacle {
  mesh = @mesh
  (start, end) = @ends(piece)
  spokes = mesh.spokes(piece.from)
  direct = spokes.first_where(spoke => mesh.to(spoke) == piece.to)
  if direct is some(edge) and mesh.is_fixed(edge) { return :edges([]) }
  for spoke in spokes {
    if @touches(mesh.to(spoke), piece) { return :vertex(mesh.to(spoke)) }
  }

  if direct is not none { return :edges([]) }
  first =
    spokes.first_where(spoke => mesh.side(spoke, end) > 0 and mesh.side(previous(spoke), end) > 0)
  var crossed: List<Size> = [next(first else panic("one triangle lies toward the end"))]
  loop {
    entry = mesh.twin(crossed[crossed.size - 1])
    apex = mesh.apex(entry)
    if apex == piece.to { return :edges(crossed) }
    if @touches(apex, piece) { return :vertex(apex) }
    crossed.push(
      if turn(start, end, mesh.points[apex]) > 0 { next(entry) } else { previous(entry) }
    )
  }
}

// Says whether a piece has to go through a vertex. That depends on where its stroke was drawn, or
// else each bend could lead to another, until a side had moved past points that were inside it.
fn Layout.touches(self, vertex: Size, piece: Piece) -> Bool {
  (point, stroke) = (@mesh.points[vertex], @strokes[piece.segment])
  (start, end) = @ends(piece)

  // No crossing could be placed in a gap that's only a few floats wide.
  if point.touches(start, end, @tolerance / 10.0) { return true }

  width = if stroke.id.feature is :line(_) { @line_width() } else { @tolerance }
  if not point.touches(@mesh.points[stroke.from], @mesh.points[stroke.to], width) { return false }

  // The piece mustn't move far, since other strokes may share it, or turn so sharply that it comes
  // to double back.
  to_nearer_end = min(point.distance(start), point.distance(end))
  point.touches(start, end, (to_nearer_end / 4.0).clamp(@tolerance, 3.0 * width))
}

fn Layout.ends(self, piece: Piece) -> (Point, Point) {
  (@mesh.points[piece.from], @mesh.points[piece.to])
}
