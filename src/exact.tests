import random
import /tests/signs { is_encircled, orientation }

type Coordinate = Int where -4 <= it <= 4
type Cell = (Coordinate, Coordinate)

// Scaling by these powers of two changes no answer, but makes the floats underflow or overflow.
const exponents = [-1070, -530, -265, 0, 255, 511, 1020]

fn place(cell: Cell, exponent: Int) -> Point {
  Point(F64(cell.0).ldexp(exponent), F64(cell.1).ldexp(exponent))
}

fn area(a: Cell, b: Cell, c: Cell) -> Int { (b.0 - a.0) * (c.1 - a.1) - (b.1 - a.1) * (c.0 - a.0) }

fn lift(cell: Cell) -> Int { cell.0 * cell.0 + cell.1 * cell.1 }

test "both tests agree with integers at any scale" (a: Cell, b: Cell, c: Cell, d: Cell) {
  volume = lift(a) * area(b, c, d)
    - lift(b) * area(a, c, d)
    + lift(c) * area(a, b, d)
    - lift(d) * area(a, b, c)

  for exponent in exponents {
    (p, q, r, s) = (place(a, exponent), place(b, exponent), place(c, exponent), place(d, exponent))
    expect turn(p, q, r) == area(a, b, c).sign()
    expect turn_between(p, q, r, s) == (area(a, b, d) - area(a, b, c)).sign()
    expect is_in_circle(p, q, r, s) == (volume > 0)
  }
}

test "a point that's a few floats from a line is on the right side of it" {
  for i in 0..16 {
    for j in 0..16 {
      point = Point(0.5 + F64(i).ldexp(-53), 0.5 + F64(j).ldexp(-53))
      expect turn(Point(12, 12), Point(24, 24), point) == (j - i).sign()
    }
  }
}

test "a rectangle's fourth corner is on its circle, and the next float inward is inside" {
  (a, b, c) = (Point(0.1, 0.3), Point(7.7, 0.3), Point(7.7, 0.9))
  top = 0.9
  expect not is_in_circle(a, b, c, Point(0.1, top))
  expect not is_in_circle(a, b, c, Point(0.1, top.nextafter(1)))
  expect is_in_circle(a, b, c, Point(0.1, top.nextafter(0)))
}

// Here the floats' own answer is often wrong, so an error bound that's too small would show.
test "points that are in line but for rounding" (seed: u32) {
  var rng = random.new(seed)
  for _ in 0..100 {
    (a, b) = (anywhere(edit rng), anywhere(edit rng))
    c = a + (b - a) * (3.0 * rng.float() - 1.0)
    expect turn(a, b, c) == orientation(a, b, c)
  }
}

test "points that are on a circle but for rounding" (seed: u32) {
  var rng = random.new(seed)
  for _ in 0..20 {
    center = anywhere(edit rng)
    angles = List.filled_by(4, _ => 6.28 * rng.float()).sorted_by(angle => angle)
    [a, b, c, d] = angles.map(angle => center + Point(angle.cos(), angle.sin())) else return
    expect is_in_circle(a, b, c, d) == is_encircled(a, b, c, d)
  }
}

fn anywhere(edit rng: random.Rng) -> Point {
  Point(rng.float() - 0.5, rng.float() - 0.5) * F64(1).ldexp(rng.below(8) - 4)
}
