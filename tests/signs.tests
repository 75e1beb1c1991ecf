// The tests' own exact geometry. The package uses error bounds and big integers. This has neither:
// it keeps what each rounding loses as a further term of a sum.

import trimesh { Point }

// Returns 1 if the points run counterclockwise, -1 if they run clockwise, and 0 if they're in line.
pub fn orientation(a: Point, b: Point, c: Point) -> Int { sign_of_sum(twice_area(a, b, c)) }

// Says whether each of the segments ab and cd has its ends strictly on both sides of the other.
pub fn are_crossed(a: Point, b: Point, c: Point, d: Point) -> Bool {
  orientation(a, b, c) * orientation(a, b, d) < 0
    and orientation(c, d, a) * orientation(c, d, b) < 0
}

// Says whether the point is on the segment from a to b, or is one of its ends.
pub fn lies_on(point: Point, a: Point, b: Point) -> Bool {
  min(a.x, b.x) <= point.x <= max(a.x, b.x)
    and min(a.y, b.y) <= point.y <= max(a.y, b.y)
    and orientation(a, b, point) == 0
}

// Says whether d is strictly inside the circle through a, b and c, which run counterclockwise.
pub fn is_encircled(a: Point, b: Point, c: Point, d: Point) -> Bool {
  var terms = List<F64>()
  for [tip, p, q, r] in [[a, b, c, d], [b, c, a, d], [c, a, b, d], [d, b, a, c]] {
    for x in [tip.x, tip.y] { terms.append(times(times(twice_area(p, q, r), x), x)) }
  }

  sign_of_sum(terms) > 0
}

fn twice_area(a: Point, b: Point, c: Point) -> List<F64> {
  times([b.y, -c.y], a.x) + times([c.y, -a.y], b.x) + times([a.y, -b.y], c.x)
}

fn times(terms: [F64], factor: F64) -> List<F64> {
  var products = List<F64>()
  for term in terms {
    if term == 0.0 or factor == 0.0 { continue }
    product = term * factor
    if not 1e-290 < product.abs() < 1e290 { panic("the product is out of the exact range") }
    products.extend([product, term.mul_add(factor, -product)])
  }

  products
}

// Gathers the terms into parts whose digits don't overlap, so that the largest has the sum's sign.
fn sign_of_sum(terms: [F64]) -> Int {
  var parts = List<F64>()
  for term in terms {
    var sum = term, kept: Size = 0
    for at in 0..parts.size {
      part = parts[at]
      (large, small) = if sum.abs() > part.abs() { (sum, part) } else { (part, sum) }
      sum = large + small
      lost = small - (sum - large)
      if lost != 0.0 {
        parts[kept] = lost
        kept += 1
      }
    }

    parts.truncate(kept)
    if sum != 0.0 { parts.push(sum) }
  }

  largest = parts.last() else return 0
  if largest > 0.0 { 1 } else { -1 }
}

test sign_of_sum {
  [1e30, 1.0, -1e30]               => 1
  [-1e-30, 1e30, 1.0, -1e30, -1.0] => -1
  [0.1, 1e30, -0.1, -1e30]         => 0
}
