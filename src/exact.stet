// The two tests that decide how points are connected. One wrong answer could tangle the mesh, so
// each uses floats only if rounding can't have changed the sign, and otherwise big integers.

import big { Integer }
import ./geometry { Point, cross, squared }

// Shewchuk's bounds on the relative error of the two determinants, rounded up.
const turn_error = 4e-16
const circle_error = 2e-15

// This is more than a product can lose by underflow.
const underflow_error = 1e-290

// Returns 1 if c is to the left of the line from a to b, -1 if it's to the right, and 0 if it's on
// it. The coordinates have to be finite.
pub fn turn(a: Point, b: Point, c: Point) -> Int { turn_between(c, a, c, b) }

// Returns 1 if the way from c to d is to the left of the way from a to b, -1 if it's to the right,
// and 0 if they're parallel.
pub fn turn_between(a: Point, b: Point, c: Point, d: Point) -> Int {
  (u, v) = (b - a, d - c)
  determinant = cross(u, v)
  error = turn_error * cross_magnitude(u, v) + underflow_error
  if determinant > error { 1 } else if determinant < -error { -1 } else { whole_turn(a, b, c, d) }
}

// Says whether d is strictly inside the circle through a, b and c, which run counterclockwise.
pub fn is_in_circle(a: Point, b: Point, c: Point, d: Point) -> Bool {
  (u, v, w) = (a - d, b - d, c - d)
  (uu, vv, ww) = (squared(u), squared(v), squared(w))
  determinant = uu * cross(v, w) + vv * cross(w, u) + ww * cross(u, v)
  magnitude = uu * cross_magnitude(v, w) + vv * cross_magnitude(w, u) + ww * cross_magnitude(u, v)
  error = circle_error * magnitude + underflow_error * (1.0 + uu + vv + ww)
  if determinant.abs() > error { determinant > 0.0 } else { is_in_whole_circle(a, b, c, d) }
}

fn cross_magnitude(u: Point, v: Point) -> F64 { (u.x * v.y).abs() + (u.y * v.x).abs() }

fn whole_turn(a: Point, b: Point, c: Point, d: Point) -> Int {
  // Level and upright lines are common, and both of their products are exactly zero.
  if (a.x == b.x or c.y == d.y) and (a.y == b.y or c.x == d.x) { return 0 }

  unit = common_unit([a, b, c, d])
  u = WholePoint(b, unit).minus(WholePoint(a, unit))
  u.cross(WholePoint(d, unit).minus(WholePoint(c, unit))).sign()
}

fn is_in_whole_circle(a: Point, b: Point, c: Point, d: Point) -> Bool {
  unit = common_unit([a, b, c, d])
  origin = WholePoint(d, unit)
  u = WholePoint(a, unit).minus(origin)
  v = WholePoint(b, unit).minus(origin)
  w = WholePoint(c, unit).minus(origin)
  first_two = u.squared().mul(v.cross(w)).add(v.squared().mul(w.cross(u)))
  first_two.add(w.squared().mul(u.cross(v))).sign() > 0
}

// A point whose coordinates count steps of 2^unit.
type WholePoint { x: Integer, y: Integer }

fn WholePoint.new(point: Point, unit: Int) -> WholePoint {
  WholePoint { x: in_units(point.x, unit), y: in_units(point.y, unit) }
}

fn WholePoint.minus(self, other: WholePoint) -> WholePoint {
  WholePoint { x: @x.sub(other.x), y: @y.sub(other.y) }
}

fn WholePoint.cross(self, other: WholePoint) -> Integer { @x.mul(other.y).sub(@y.mul(other.x)) }

fn WholePoint.squared(self) -> Integer { @x.mul(@x).add(@y.mul(@y)) }

// Returns the exponent of a power of two that divides every coordinate.
fn common_unit(points: [Point]) -> Int {
  var unit = 0
  for point in points {
    unit = min(unit, min(decompose(point.x).1, decompose(point.y).1))
  }

  unit
}

fn in_units(x: F64, unit: Int) -> Integer {
  (digits, exponent) = decompose(x)
  Integer.from_int(digits).shl(exponent - unit)
}

// Returns the digits and the exponent for which x is digits * 2^exponent.
fn decompose(x: F64) -> (Int, Int) {
  (fraction, exponent) = x.frexp()
  (fraction.ldexp(53).to_int() else panic("coordinates are finite"), exponent - 53)
}
