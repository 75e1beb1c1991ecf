// A slow model of which shapes are wrong, and where. It triangulates nothing. It looks just to the
// left and right of each segment, and counts how often each ring winds around those places.
//
// It's for small whole coordinates, where nothing is within a millionth of touching unless it does.

import trimesh { Domain, Feature, Line, Point, Problem, Segment, SegmentId, Side }
import ./signs { are_crossed, lies_on, orientation }
import ./survey { segments_of }

// Says whether the shape has this problem, at the place that it names.
pub fn deserves(shape: Domain<Int>, problem: Problem) -> Bool {
  segments = segments_of(shape)
  match problem {
    :too_few_points(:outline) =>
      segments.count(side => side.id.feature == :outline and side.from != side.to) < 3
    :sides_cross(first, second) => {
      (a, b) = (named(shape, first), named(shape, second))
      is_side(a) and is_side(b) and are_crossed(a.from, a.to, b.from, b.to)
    }
    :twisted(feature) => is_twisted(shape, feature)
    :holes_overlap(first, second) =>
      first < second and (reaches_into(shape, first, second) or reaches_into(shape, second, first))
    :outside(id) => is_stranded(shape, named(shape, id))
    else => false
  }
}

// Says whether anything calls for a refusal. Crossings aren't looked for, since any that matters
// twists a ring or strands a segment.
pub fn is_wrong(shape: Domain<Int>) -> Bool {
  is_twisted(shape, :outline)
    or segments_of(shape).any(segment => is_stranded(shape, segment))
    or any hole in 0..shape.holes.size {
      is_twisted(shape, :hole(hole))
        or any other in 0..shape.holes.size { other != hole and reaches_into(shape, hole, other) }
    }
}

// Says whether moving the points by a hair could give the shape this problem. That takes a contact
// at the place that's named.
pub fn risks(shape: Domain<Int>, problem: Problem) -> Bool {
  segments = segments_of(shape)
  match problem {
    :sides_cross(first, second) => {
      (a, b) = (named(shape, first), named(shape, second))
      is_side(a) and is_side(b) and are_in_contact(segments, a, b)
    }
    :twisted(feature) => {
      own = segments.filter(side => side.id.feature == feature)
      own.any(a => own.any(b => are_in_contact(segments, a, b)))
    }
    :holes_overlap(first, second) =>
      could_overlap(shape, first, second) or could_overlap(shape, second, first)
    :outside(id) => segments.any(other => are_in_contact(segments, named(shape, id), other))
    else => false
  }
}

// The holes touch, or one is a single point inside the other, to which a blur would give an area.
fn could_overlap(shape: Domain<Int>, hole: Size, other: Size) -> Bool {
  segments = segments_of(shape)
  own = segments.filter(side => side.id.feature == :hole(hole))
  others = segments.filter(side => side.id.feature == :hole(other))
  own.any(a => others.any(b => are_in_contact(segments, a, b)))
    or own.all(side => side.from == side.to and winding(shape.holes[other], side.from) != 0)
}

// One side that leads on to the next isn't in contact with it, unless it turns right back.
fn are_in_contact(segments: [Segment<Int>], a: Segment<Int>, b: Segment<Int>) -> Bool {
  count = segments.count(side => side.id.feature == a.id.feature)
  is_next = a.id.feature == b.id.feature and [1, count - 1].has((a.id.index - b.id.index).abs())
  touching = [a.from, a.to].count(end => lies_on(end, b.from, b.to))
    + [b.from, b.to].count(end => lies_on(end, a.from, a.to))
  a.id != b.id and touching > if is_next { 2 } else { 0 }
}

// Part of the segment has the domain on neither side, or it's a point with the domain nowhere near.
fn is_stranded(shape: Domain<Int>, segment: Segment<Int>) -> Bool {
  if segment.from != segment.to {
    return flanks(shape, segment).any(pair => not pair.any(place => is_inside(shape, place)))
  }

  not segments_of(shape)
    .filter(other => lies_on(segment.from, other.from, other.to))
    .flat_map(other => [other.from - segment.from, other.to - segment.from, Point(1, 0.01)])
    .any(
      way => astride(segment.from + way * 1e-4, way)
        .any(place => way != Point(0, 0) and is_inside(shape, place))
    )
}

// The ring winds both ways or twice, or it doubles back where the domain ends.
fn is_twisted(shape: Domain<Int>, feature: Feature) -> Bool {
  ring = if feature is :hole(index) { shape.holes[index] } else { shape.outline }
  own = segments_of(shape).filter(side => side.id.feature == feature and is_side(side))
  pairs = own.flat_map(side => flanks(shape, side))
  windings = pairs.flat_map(pair => pair.map(place => winding(ring, place)))
  not [1, -1].any(once => windings.all(turns => turns == 0 or turns == once))
    or pairs.any(
      ([left, right]) => is_inside(shape, left) != is_inside(shape, right)
        and own.count(side => are_crossed(left, right, side.from, side.to)) > 1
    )
}

// A side of one hole has the other hole next to it.
fn reaches_into(shape: Domain<Int>, hole: Size, other: Size) -> Bool {
  segments_of(shape)
    .filter(side => side.id.feature == :hole(hole))
    .flat_map(side => flanks(shape, side))
    .any(pair => pair.any(place => winding(shape.holes[other], place) % 2 != 0))
}

// Cuts the segment wherever another meets it, and returns the places on both sides of each piece.
fn flanks(shape: Domain<Int>, segment: Segment<Int>) -> List<[Point; 2]> {
  if segment.from == segment.to { return [] }
  way = segment.to - segment.from
  var cuts: List<F64> = [0.0, 1.0]
  for other in segments_of(shape) {
    (along, to_start) = (other.to - other.from, other.from - segment.from)
    cuts.push((to_start.x * along.y - to_start.y * along.x) / (way.x * along.y - way.y * along.x))
    for end in [to_start, to_start + along] {
      cuts.push((end.x * way.x + end.y * way.y) / (way.x * way.x + way.y * way.y))
    }
  }

  cuts = cuts.filter(cut => 0.0 <= cut <= 1.0).sorted_by(cut => cut)
  cuts.dedup()
  List.filled_by(
    cuts.size - 1,
    i => astride(segment.from + way * ((cuts[i] + cuts[i + 1]) / 2.0), way),
  )
}

fn astride(point: Point, way: Point) -> [Point; 2] {
  [point + Point(-way.y, way.x) * 1e-8, point - Point(-way.y, way.x) * 1e-8]
}

fn is_inside(shape: Domain<Int>, place: Point) -> Bool {
  winding(shape.outline, place) % 2 != 0 and shape.holes.all(hole => winding(hole, place) % 2 == 0)
}

fn winding(ring: [Side<Int>], place: Point) -> Int {
  var turns = 0
  for at, side in ring {
    (from, to) = (side.from, ring[(at + 1) % ring.size].from)
    if from.y <= place.y < to.y and orientation(from, to, place) > 0 { turns += 1 }
    if to.y <= place.y < from.y and orientation(from, to, place) < 0 { turns -= 1 }
  }

  turns
}

fn named(shape: Domain<Int>, id: SegmentId) -> Segment<Int> {
  segments_of(shape).first_where(segment => segment.id == id) else panic("there's no such segment")
}

fn is_side(segment: Segment<Int>) -> Bool { segment.id.feature is not :line(_) }
