// Straight lines and their crossings, in exact arithmetic. Nothing here is rounded, so a hair of
// uncut paper is never mistaken for a cut, nor a cut for a hair.
import vectors { Vec2, vec2 }
import ./pattern { Point, units_per_mm }

// The places where a * x + b * y + c is 0. The numbers are in lowest terms, and the first that
// isn't 0 is positive, so all the strokes along one line give equal values.
pub data Line { a: Int, b: Int, c: Int }

pub fn Line.through(from: Point, to: Point) -> Line {
  require from != to

  (a, b) = (to.y - from.y, from.x - to.x)
  divisor = a.gcd(b) * (if (a, b) > (0, 0) { 1 } else { -1 })
  Line { a: a / divisor, b: b / divisor, c: -(a / divisor * from.x + b / divisor * from.y) }
}

pub fn Line.at_x(x: Int) -> Line { Line { a: 1, b: 0, c: -x } }

pub fn Line.at_y(y: Int) -> Line { Line { a: 0, b: 1, c: -y } }

// The place (x / scale, y / scale). Cuts may cross between the points that they can start from.
pub data Corner { x: Int, y: Int, scale: Int = 1 } where scale > 0

pub fn Corner.at(point: Point) -> Corner { Corner { x: point.x, y: point.y } }

pub fn Corner.mm(self) -> Vec2<F64> { vec2(F64(@x), F64(@y)) / (F64(@scale) * units_per_mm) }

// This is positive on one side of the line, negative on the other, and 0 on the line itself.
pub fn Line.offset(self, corner: Corner) -> Int {
  @a * corner.x + @b * corner.y + @c * corner.scale
}

pub fn Line.crossing(self, other: Line) -> Corner {
  require @a * other.b != @b * other.a

  // The crossing lies exactly on both lines.
  claim @a * result.x + @b * result.y + @c * result.scale == 0
  claim other.a * result.x + other.b * result.y + other.c * result.scale == 0

  x = @b * other.c - @c * other.b
  y = @c * other.a - @a * other.c
  scale = @a * other.b - @b * other.a
  if scale > 0 { Corner { x, y, scale } } else { Corner { x: -x, y: -y, scale: -scale } }
}

// Puts two corners that are on this line in order. Going forward, the positive side is on the left
// as the sheet is seen.
pub fn Line.is_before(self, first: Corner, second: Corner) -> Bool {
  (start, end) = (@distance_along(first), @distance_along(second))
  i128(start) * second.scale < i128(end) * first.scale
}

// One coordinate is enough to tell places on a line apart, and keeps the products small.
fn Line.distance_along(self, corner: Corner) -> Int {
  if @a > 0 { corner.y } else { -corner.x }
}
