// Finds the bridges of paper that real scissors would break. What's a bridge, and how wide it is,
// are worked out exactly. Only the places that it gives are rounded.
import vectors { Vec2, vec2 }
import ./lines { Corner }
import ./pattern { Point, units_per_mm }
import ./pieces { Paper }
import ./shards { Cell, Shard }
import ./sizes { PrintSize }
import ./steps { Step }
import ./tracks { Tracks }

// A bridge is thin if it's printed narrower than this many tenths of a millimeter.
pub const sound_width = 20
pub const sound_mm = F64(sound_width) / units_per_mm

// The least gap on the fish, in tenths of a millimeter, that's sure to be sound at this size.
pub fn sound_gap(size: PrintSize) -> Int { size.on_fish(sound_width) }

// It's in tenths of a millimeter as printed, rounded down.
pub type Width = Int where 0 <= it < sound_width

// Where a bridge meets a cut or the edge. That's a single place, unless its banks are parallel.
pub data Bank { from: Vec2<F64>, to: Vec2<F64> }

pub fn Bank.center(self) -> Vec2<F64> { @from.mix(@to, 0.5) }

pub data Bridge { width: Width, one: Bank, other: Bank }

// The line that's halfway between its banks.
pub fn Bridge.middle(self) -> Bank {
  Bank { from: @one.from.mix(@other.from, 0.5), to: @one.to.mix(@other.to, 0.5) }
}

pub fn thinnest(bridges: [Bridge]) -> Width? {
  claim (result is none) == bridges.is_empty()
  claim if result is some(width) {
    (any bridge in bridges { bridge.width == width })
      and every bridge in bridges { width <= bridge.width }
  }

  bridges.map(bridge => bridge.width).min()
}

pub fn width_text(width: Width) -> Text {
  if width == 0 { "<0.1 mm" } else { "{width / 10}.{width % 10} mm" }
}

// Every thin bridge in the piece that stays up. `paper` is what these tracks leave.
pub fn find(tracks: Tracks, paper: Paper, size: PrintSize) -> List<Bridge> {
  body = Body(paper)
  var found = List<Bridge>(), seen = Set<List<(Int, Int)>>()
  for (one, other) in tracks.pairs(sound_gap(size)) {
    for bridge in between(one, other, tracks, body, size) {
      // A bridge that ends at a bend is found from the tracks on both sides of it.
      if seen.add(bridge.fingerprint()) { found.push(bridge) }
    }
  }

  found
}

fn Bridge.fingerprint(self) -> List<(Int, Int)> {
  places = [@one.from, @one.to, @other.from, @other.to].map(it => (it * 1e6).map(x => x.round()))
  places.map(it => (it.x.to_int_clamped(), it.y.to_int_clamped())).sorted()
}

// The thin bridges that go from one track to another.
pub fn between(
  one: Size,
  other: Size,
  tracks: Tracks,
  body: Body,
  size: PrintSize,
) -> List<Bridge> {
  (first, second) = (tracks.all[one], tracks.all[other])
  if first.is_edge() and second.is_edge() { return [] }

  reach = sound_gap(size)
  var found = List<Bridge>()
  for i, step in first.steps {
    for facing in second.steps[if one == other { i + 1 } else { 0 }..] {
      if not step.may_be_within(reach, facing) { continue }
      gap = narrowest_gap(step, facing, size) else continue
      found.append(gap.bridges(tracks, body, size))
    }
  }

  found
}

// The shortest ways between two steps, which all run along (x, y). Places are measured from
// `origin` by `depth_of` and `side_of`, whose unit is a tenth of a millimeter over the length of
// (x, y). The ways go from depth 0 to `depth`, at each side from `low` to `high`.
data Gap { origin: Point, x: Int, y: Int, depth: Int, low: Int = 0, high: Int = 0 }

fn Gap.depth_of(self, point: Point) -> Int {
  (point.x - @origin.x) * @x + (point.y - @origin.y) * @y
}

fn Gap.side_of(self, point: Point) -> Int {
  (point.y - @origin.y) * @x - (point.x - @origin.x) * @y
}

fn Gap.scale(self) -> Int { @x * @x + @y * @y }

// Returns none unless it's thin. Steps that cross get a gap too, which `bridges` then rules out.
fn narrowest_gap(one: Step, other: Step, size: PrintSize) -> Gap? {
  var narrowest: Gap? = none
  for (point, step) in [(one.from, other), (one.to, other), (other.from, one), (other.to, one)] {
    gap = gap_from(point, step)
    if gap.depth == 0 { return none }
    if prints_as_wide_as(sound_width, gap.depth, gap.scale(), size) { continue }
    if narrowest is some(best) and not gap.is_narrower_than(best) { continue }
    narrowest = gap
  }

  gap = try narrowest
  if one.across() * other.down() != one.down() * other.across() { return gap }

  // Parallel steps are just as close all along the stretch where they face each other.
  sides = [one, other].map(it => (gap.side_of(it.from), gap.side_of(it.to)))
  low = max(min(sides[0].0, sides[0].1), min(sides[1].0, sides[1].1))
  high = min(max(sides[0].0, sides[0].1), max(sides[1].0, sides[1].1))
  Gap { ..gap, low, high }
}

fn Gap.is_narrower_than(self, other: Gap) -> Bool {
  i128(@depth * @depth) * other.scale() < i128(other.depth * other.depth) * @scale()
}

// The shortest way from a point to a step.
fn gap_from(origin: Point, step: Step) -> Gap {
  (across, down) = (step.across(), step.down())
  along = (origin.x - step.from.x) * across + (origin.y - step.from.y) * down
  if along <= 0 { return gap_to(origin, step.from) }
  if along >= across * across + down * down { return gap_to(origin, step.to) }

  depth = (step.from.x - origin.x) * down - (step.from.y - origin.y) * across
  Gap { origin, x: down * depth.sign(), y: -across * depth.sign(), depth: depth.abs() }
}

fn gap_to(origin: Point, end: Point) -> Gap {
  (x, y) = (end.x - origin.x, end.y - origin.y)
  Gap { origin, x, y, depth: x * x + y * y }
}

data Fraction { top: Int, bottom: Int = 1 } where bottom > 0

fn Fraction.is_below(self, other: Fraction) -> Bool {
  i128(@top) * other.bottom < i128(other.top) * @bottom
}

// Some of a gap's sides, including both of these.
data Sides { low: Fraction, high: Fraction }

// The sides at which a step spoils a way across. Either it cuts the way, or it meets one of its
// ends and leans toward the other, so that the way gets shorter by sliding along it.
fn Gap.spoiled_by(self, step: Step) -> Sides? {
  inward = if @depth_of(step.from) <= @depth_of(step.to) { step } else { step.reversed() }
  (near, far) = (@depth_of(inward.from), @depth_of(inward.to))
  if far <= 0 or near >= @depth { return none }

  (start, end) = (@side_of(inward.from), @side_of(inward.to))
  entry = if near >= 0 {
    Fraction { top: start }
  } else {
    Fraction { top: start * far - end * near, bottom: far - near }
  }

  exit = if far <= @depth {
    Fraction { top: end }
  } else {
    Fraction { top: start * (far - @depth) + end * (@depth - near), bottom: far - near }
  }

  sides = if start <= end {
    Sides { low: entry, high: exit }
  } else {
    Sides { low: exit, high: entry }
  }

  if sides.high.is_below(Fraction { top: @low }) or Fraction { top: @high }.is_below(sides.low) {
    return none
  }

  sides
}

// Each stretch of the gap that no step spoils is a bridge, if it's in the body.
fn Gap.bridges(self, tracks: Tracks, body: Body, size: PrintSize) -> List<Bridge> {
  (first, last) = (Fraction { top: @low }, Fraction { top: @high })
  var spoiled = List<Sides>()
  (start, end) = (@place(0, first), @place(0, last))
  half = (@place(@depth, first) - start) / 2.0
  for track in tracks.near(start + half, end + half, reach: half.length()) {
    for step in tracks.all[track].steps {
      sides = @spoiled_by(step) else continue
      if not first.is_below(sides.low) and not sides.high.is_below(last) { return [] }
      spoiled.push(sides)
    }
  }

  spoiled.sort_with((one, other) => one.low.is_below(other.low))
  var clear = List<Sides>(), low = first
  for sides in spoiled {
    if low.is_below(sides.low) { clear.push(Sides { low, high: sides.low }) }
    if low.is_below(sides.high) { low = sides.high }
  }

  if spoiled.is_empty() or low.is_below(last) { clear.push(Sides { low, high: last }) }
  clear.filter(sides => body.has(@spot_within(sides))).map(sides => Bridge {
    width: rounded_width(@depth, @scale(), size),
    one: Bank { from: @place(0, sides.low), to: @place(0, sides.high) },
    other: Bank { from: @place(@depth, sides.low), to: @place(@depth, sides.high) },
  })
}

// Whether a gap that's depth / √scale wide on the fish is printed at least this wide.
fn prints_as_wide_as(width: Int, depth: Int, scale: Int, size: PrintSize) -> Bool {
  claim result
    == (width * width * scale * 100 * 100 <= depth * depth * size.percent() * size.percent())

  width * width * scale * 16 <= depth * depth * size.quarters * size.quarters
}

fn rounded_width(depth: Int, scale: Int, size: PrintSize) -> Width {
  require scale > 0 and not prints_as_wide_as(sound_width, depth, scale, size)
  claim prints_as_wide_as(result, depth, scale, size)
  claim not prints_as_wide_as(result + 1, depth, scale, size)

  var width: Width = 0
  while prints_as_wide_as(width + 1, depth, scale, size) { width += 1 }
  width
}

fn Gap.place(self, depth: Int, side: Fraction) -> Vec2<F64> {
  way = vec2(F64(@x), F64(@y)) / (F64(@scale()) * units_per_mm)
  @origin.mm() + way * F64(depth) + way.perpendicular() * (F64(side.top) / F64(side.bottom))
}

// The place (x / scale, y / scale), whose numbers can be too large for a Corner.
data Spot { x: i128, y: i128, scale: i128 }

// Halfway across, at a side that's between these two.
fn Gap.spot_within(self, sides: Sides) -> Spot {
  (top, bottom) = (i128(sides.low.top + sides.high.top), i128(sides.low.bottom + sides.high.bottom))
  scale = 2 * bottom * @scale()
  Spot {
    x: scale * @origin.x + bottom * @depth * @x - 2 * top * @y,
    y: scale * @origin.y + bottom * @depth * @y + 2 * top * @x,
    scale,
  }
}

// The shards of the piece that stays up.
pub type Body { by_cell: Map<Cell, List<Shard>> }

pub fn Body.new(paper: Paper) -> Body {
  hanging_piece = pieces.largest(paper.measure_pieces())
  var by_cell = Map<Cell, List<Shard>>()
  for i, shard in paper.shards {
    if paper.pieces.group_of[i] == hanging_piece {
      by_cell.get_or_insert(shard.cell, []).push(shard)
    }
  }

  Body { by_cell }
}

// A spot that's on no cut is in the same piece as any shard that it touches.
fn Body.has(self, spot: Spot) -> Bool {
  size = spot.scale * shards.cell_units
  cell = Cell { column: Int(spot.x.floor_div(size)), row: Int(spot.y.floor_div(size)) }
  inside = @by_cell.get(cell) else return false
  inside.any(shard => touches(shard, spot))
}

// The sides go clockwise, so a shard is on the positive side of one that runs backward.
fn touches(shard: Shard, spot: Spot) -> Bool {
  for i, side in shard.sides {
    offset = spot.x * side.line.a + spot.y * side.line.b + spot.scale * side.line.c
    if offset != 0 and (offset > 0) == side.line.is_before(side.corner, shard.end_of(i)) {
      return false
    }
  }

  true
}
