// Straight lines and their crossings, in exact arithmetic. Nothing here is rounded, so a hair of
// uncut paper is never mistaken for a cut, nor a cut for a hair.
import vectors { Vec2, vec2 }
import ./pattern { Point, units_per_mm }

part proofs/lines

// The places where a * x + b * y + c is 0. The numbers are in lowest terms, and the first that
// isn't 0 is positive, so all the strokes along one line give equal values.
pub type Line { pub readonly a: Int, pub readonly b: Int, pub readonly c: Int }
  claim (@a > 0 or (@a == 0 and @b > 0)) and are_coprime(@a, @b)

// Two numbers have no common factor just when some multiples of them add up to 1.
spec fn are_coprime(a: Int, b: Int) -> Bool {
  any times: Multiples { times.total(a, b) == 1 }
}

spec data Multiples { of_a: Int, of_b: Int }

spec fn Multiples.total(self, a: Int, b: Int) -> Int { @of_a * a + @of_b * b }

pub fn Line.through(from: Point, to: Point) -> Line {
  require from != to
  claim result.has(Corner.at(from)) and result.has(Corner.at(to))

  (a, b) = (to.y - from.y, from.x - to.x)
  divisor = a.gcd(b) * (if (a, b) > (0, 0) { 1 } else { -1 })
  proof lowest_terms(a, b, divisor)
  Line { a: a / divisor, b: b / divisor, c: -(a / divisor * from.x + b / divisor * from.y) }
}

pub fn Line.at_x(x: Int) -> Line {
  prove Multiples { of_a: 1, of_b: 0 }.total(1, 0) == 1
  Line { a: 1, b: 0, c: -x }
}

pub fn Line.at_y(y: Int) -> Line {
  prove Multiples { of_a: 0, of_b: 1 }.total(0, 1) == 1
  Line { a: 0, b: 1, c: -y }
}

// The place (x / scale, y / scale). Cuts may cross between the points that they can start from.
pub data Corner { x: Int, y: Int, scale: Int = 1 } where scale > 0

pub fn Corner.at(point: Point) -> Corner { Corner { x: point.x, y: point.y } }

pub fn Corner.mm(self) -> Vec2<F64> { vec2(F64(@x), F64(@y)) / (F64(@scale) * units_per_mm) }

pub spec fn Line.has(self, corner: Corner) -> Bool {
  @a * corner.x + @b * corner.y + @c * corner.scale == 0
}

// How far along the line a corner is. The unit is so small that no two places on it round to the
// same number, as `is_before` shows.
pub spec fn Line.position(self, corner: Corner) -> Int {
  opaque
  ((if @a > 0 { corner.y } else { -corner.x }) * (1 << 128)).floor_div(corner.scale)
}

// This is positive on one side of the line, negative on the other, and 0 on the line itself.
pub fn Line.offset(self, corner: Corner) -> Int {
  @a * corner.x + @b * corner.y + @c * corner.scale
}

pub fn Line.crossing(self, other: Line) -> Corner {
  require @a * other.b != @b * other.a

  // The crossing lies exactly on both lines.
  claim @a * result.x + @b * result.y + @c * result.scale == 0
  claim other.a * result.x + other.b * result.y + other.c * result.scale == 0

  x = @b * other.c - @c * other.b
  y = @c * other.a - @a * other.c
  scale = @a * other.b - @b * other.a
  if scale > 0 { Corner { x, y, scale } } else { Corner { x: -x, y: -y, scale: -scale } }
}

// All that's on one side of a line, including the line itself.
pub spec data HalfPlane { a: Int, b: Int, c: Int }

pub spec fn HalfPlane.depth(self, corner: Corner) -> Int {
  @a * corner.x + @b * corner.y + @c * corner.scale
}

// The line's positive side if `sign` is 1, or its negative side if it's -1.
pub spec fn Line.side(self, sign: Int) -> HalfPlane {
  if sign > 0 { HalfPlane { a: @a, b: @b, c: @c } } else { HalfPlane { a: -@a, b: -@b, c: -@c } }
}

// Puts two corners that are on this line in order. Going forward, the positive side is on the left
// as the sheet is seen.
pub fn Line.is_before(self, first: Corner, second: Corner) -> Bool {
  claim result == (@position(first) < @position(second))
  claim never panics

  (start, end) = (@distance_along(first), @distance_along(second))
  proof rounding_keeps_order(start, first.scale, end, second.scale)
  start * second.scale < end * first.scale
}

// One coordinate is enough to tell places on a line apart, and keeps the products small.
fn Line.distance_along(self, corner: Corner) -> i128 {
  if @a > 0 { i128(corner.y) } else { -i128(corner.x) }
}
