// The arithmetic behind the claims about lines.
part of lines

proof fn cancel(number: Int, factor: Int) {
  require number * factor == 0, factor != 0
  claim number == 0
}

proof fn factor_of_one(number: Int, factor: Int) {
  require number * factor == 1
  claim number == 1 or number == -1
}

// The greatest common divisor, as a sum of multiples of two numbers, and how often it goes into
// each.
spec data Division { divisor: Int, times: Multiples, into_a: Int, into_b: Int }

spec fn euclid(a: Int, b: Int) -> Division {
  opaque

  decreases b.abs()
  claim result.divisor >= 0 and result.divisor == result.times.total(a, b)
  claim a == result.divisor * result.into_a and b == result.divisor * result.into_b

  if b == 0 {
    sign = if a < 0 { -1 } else { 1 }
    return Division {
      divisor: a * sign,
      times: Multiples { of_a: sign, of_b: 0 },
      into_a: sign,
      into_b: 0,
    }
  }

  next = euclid(b, a % b)
  Division {
    divisor: next.divisor,
    times: Multiples { of_a: next.times.of_b, of_b: next.times.of_a - a / b * next.times.of_b },
    into_a: a / b * next.into_a + next.into_b,
    into_b: next.into_a,
  }
}

// Dividing two numbers by their greatest common divisor leaves them with no common factor.
proof fn lowest_terms(a: Int, b: Int, divisor: Int) {
  require -1 << 32 < a < 1 << 32, -1 << 32 < b < 1 << 32, a != 0 or b != 0
  require divisor != 0, a % divisor == 0, b % divisor == 0
  require every d: Int {
    if d > 0 and a % d == 0 and b % d == 0 { divisor % d == 0 }
  }

  claim are_coprime(a / divisor, b / divisor)

  found = euclid(a, b)
  prove 0 < found.divisor < 1 << 32
  ratio = divisor / found.divisor
  scaled = Multiples { of_a: found.times.of_a * ratio, of_b: found.times.of_b * ratio }
  cancel(scaled.total(a / divisor, b / divisor) - 1, divisor)
}

// There's only one way to write a direction in lowest terms.
proof fn same_direction(a: Int, b: Int, other_a: Int, other_b: Int) {
  require are_coprime(a, b), are_coprime(other_a, other_b), a * other_b == b * other_a
  require a > 0 or (a == 0 and b > 0), other_a > 0 or (other_a == 0 and other_b > 0)
  claim a == other_a and b == other_b

  prove every times: Multiples {
    every other_times: Multiples {
      if times.total(a, b) == 1 and other_times.total(other_a, other_b) == 1 {
        a == other_a and b == other_b
      }
    }
  } by {
    ratio = times.total(other_a, other_b)
    prove other_a == a * ratio and other_b == b * ratio
    factor_of_one(ratio, other_times.total(a, b))
  }
}

proof fn are_parallel(a: Int, b: Int, other_a: Int, other_b: Int, across: Int, down: Int) {
  require a * across + b * down == 0, other_a * across + other_b * down == 0
  require across != 0 or down != 0
  claim a * other_b == b * other_a
}

// Two different fractions like these are over 2^-126 apart, so 128 more bits tell them apart.
proof fn rounding_keeps_order(top: Int, bottom: Int, other_top: Int, other_bottom: Int) {
  require 0 < bottom < 1 << 63, 0 < other_bottom < 1 << 63
  claim (top * other_bottom < other_top * bottom)
    == ((top * (1 << 128)).floor_div(bottom) < (other_top * (1 << 128)).floor_div(other_bottom))

  scaled_order(top * (1 << 128), bottom, other_top * (1 << 128), other_bottom)
}

proof fn scaled_order(top: Int, bottom: Int, other_top: Int, other_bottom: Int) {
  require bottom > 0, other_bottom > 0

  spec low = top.floor_div(bottom)
  spec high = other_top.floor_div(other_bottom)
  claim if (top + bottom) * other_bottom <= other_top * bottom { low < high }
  claim if top * other_bottom >= other_top * bottom { low >= high }

  prove low * bottom <= top < (low + 1) * bottom
  prove high * other_bottom <= other_top < (high + 1) * other_bottom
  if low >= high { mul_monotonic(low * bottom, top, other_bottom) }
}

// If a line parts two corners, it crosses the line through them somewhere between the two.
pub proof fn crosses_between(line: Line, other: Line, from: Corner, to: Corner, crossing: Corner) {
  require other.has(from), other.has(to), other.has(crossing), line.has(crossing)
  require line.side(1).depth(from) > 0, line.side(1).depth(to) < 0
  require line.a * other.b != line.b * other.a
  claim every half: HalfPlane {
    if half.depth(from) >= 0 and half.depth(to) >= 0 { half.depth(crossing) >= 0 }
  } by {
    is_blend(line, other, from, to, crossing, half)
  }
}

// The crossing is the same place as a blend of the two corners, each weighted by the other's
// offset.
proof fn is_blend(
  line: Line,
  other: Line,
  from: Corner,
  to: Corner,
  crossing: Corner,
  half: HalfPlane,
) {
  require other.has(from), other.has(to), other.has(crossing), line.has(crossing)
  require line.side(1).depth(from) > 0, line.side(1).depth(to) < 0
  require line.a * other.b != line.b * other.a
  require half.depth(from) >= 0, half.depth(to) >= 0
  claim half.depth(crossing) >= 0

  (of_to, of_from) = (line.side(1).depth(from), -line.side(1).depth(to))
  x = of_to * to.x + of_from * from.x
  y = of_to * to.y + of_from * from.y
  scale = of_to * to.scale + of_from * from.scale
  prove half.a * x + half.b * y + half.c * scale
    == of_to * half.depth(to) + of_from * half.depth(from)
  same_place(line, other, crossing, x, y, scale, half)
}

proof fn same_place(
  line: Line,
  other: Line,
  corner: Corner,
  x: Int,
  y: Int,
  scale: Int,
  half: HalfPlane,
) {
  require line.has(corner), other.has(corner), line.a * other.b != line.b * other.a, scale > 0
  require line.a * x + line.b * y + line.c * scale == 0,
    other.a * x + other.b * y + other.c * scale == 0
  require half.a * x + half.b * y + half.c * scale >= 0
  claim half.depth(corner) >= 0

  (across, down) = (x * corner.scale - corner.x * scale, y * corner.scale - corner.y * scale)
  if across != 0 or down != 0 { are_parallel(line.a, line.b, other.a, other.b, across, down) }
  prove half.depth(corner) * scale == (half.a * x + half.b * y + half.c * scale) * corner.scale
}

// Two different places are on just one line, so a cut and a side that overlap have equal lines.
proof fn only_one_line(line: Line, other: Line, from: Corner, to: Corner) {
  require line.has(from), line.has(to), other.has(from), other.has(to)
  require from.x * to.scale != to.x * from.scale or from.y * to.scale != to.y * from.scale
  claim line == other

  across = to.x * from.scale - from.x * to.scale
  down = to.y * from.scale - from.y * to.scale
  are_parallel(line.a, line.b, other.a, other.b, across, down)
  same_direction(line.a, line.b, other.a, other.b)
}

// Corners with different positions are different places, so `only_one_line` applies to them.
pub proof fn same_line(line: Line, other: Line, from: Corner, to: Corner) {
  require other.has(from), other.has(to)
  claim if line.has(from) and line.has(to) and line.position(from) != line.position(to) {
    line == other
  }

  (start, end) = if line.a > 0 { (from.y, to.y) } else { (-from.x, -to.x) }
  rounding_keeps_order(start, from.scale, end, to.scale)
  rounding_keeps_order(end, to.scale, start, from.scale)
  if line.has(from) and line.has(to) and line.position(from) != line.position(to) {
    only_one_line(line, other, from, to)
  }
}
