// Divides the fish into convex shards, so that every cut runs between shards and none through one.
// Shards are only a way to do the geometry, and most are still joined to their neighbors.
import vectors { Vec2 }
import ./fish
import ./lines { Corner, HalfPlane, Line }
import ./pattern { Cut, Point, units_per_mm }

part proofs/shards

// The sheet is first ruled into square cells, and each shard lies within one of them.
pub const cell_units = 40
pub const cell_mm = F64(cell_units) / units_per_mm

pub data Cell { column: Int, row: Int }

pub fn Cell.at(place: Vec2<F64>) -> Cell {
  grid = (place / cell_mm).map(it => it.floor())
  Cell { column: grid.x.to_int_clamped(), row: grid.y.to_int_clamped() }
}

// A side runs from its corner to the next side's corner.
pub data Side { corner: Corner, line: Line }

// The sides go clockwise, as the sheet is seen.
pub type Shard { pub readonly cell: Cell, pub readonly sides: List<Side> }
  // Each side's line runs through both of its ends, and the shard is convex and within its cell.
  claim every i, side in @sides {
    side.line.has(side.corner) and side.line.has(@sides[next(i, @sides.size)].corner)
  }
  claim every side in @sides {
    lies_in(@sides, side.line.side(1)) or lies_in(@sides, side.line.side(-1))
  }
  claim lies_in(@sides, past_column(@cell.column, 1))
    and lies_in(@sides, past_column(@cell.column + 1, -1))
  claim lies_in(@sides, past_row(@cell.row, 1)) and lies_in(@sides, past_row(@cell.row + 1, -1))

// The number of the side that follows this one.
pub spec fn next(side: Int, count: Int) -> Int {
  if side + 1 == count { 0 } else { side + 1 }
}

spec fn lies_in(sides: [Side], half: HalfPlane) -> Bool {
  every side in sides { half.depth(side.corner) >= 0 }
}

// What's to the right of a column's left edge if `sign` is 1, or to its left if it's -1.
spec fn past_column(column: Int, sign: Int) -> HalfPlane {
  HalfPlane { a: sign, b: 0, c: -sign * column * cell_units }
}

spec fn past_row(row: Int, sign: Int) -> HalfPlane {
  HalfPlane { a: 0, b: sign, c: -sign * row * cell_units }
}

// A blade that goes from one point to the other stays out of the shard, though it may touch it.
pub spec fn Shard.is_clear_of(self, from: Point, to: Point) -> Bool {
  any half: HalfPlane { parts(half, @sides, from, to) }
}

spec fn parts(half: HalfPlane, sides: [Side], from: Point, to: Point) -> Bool {
  (half.a != 0 or half.b != 0)
    and lies_in(sides, half)
    and half.depth(Corner.at(from)) <= 0
    and half.depth(Corner.at(to)) <= 0
}

// One straight step of a cut.
pub type Segment { pub readonly line: Line, pub readonly from: Point, pub readonly to: Point }
  claim @from != @to and @line.has(Corner.at(@from)) and @line.has(Corner.at(@to))

// Whether the blade went straight from one point to another.
pub spec fn is_step_of(cuts: [Cut], from: Point, to: Point) -> Bool {
  from != to and any cut in cuts {
    any i in 1..cut.points.size { cut.points[i - 1] == from and cut.points[i] == to }
  }
}

pub fn segments_of(cuts: [Cut]) -> List<Segment> {
  claim every segment in result { is_step_of(cuts, segment.from, segment.to) }
  claim every cut in cuts { has_steps(result, cut) }

  var segments = List<Segment>()
  for cut in cuts {
    invariant every segment in segments { is_step_of(cuts, segment.from, segment.to) }

    for i in 1..cut.points.size {
      (from, to) = (cut.points[i - 1], cut.points[i])
      if from != to {
        segments.push(Segment { line: Line.through(from, to), from, to })
      }
    }
  }

  segments
}

// There's a segment for each step that the cut takes.
pub spec fn has_steps(segments: [Segment], cut: Cut) -> Bool {
  every i in 1..cut.points.size {
    cut.points[i - 1] == cut.points[i] or any segment in segments {
      segment.from == cut.points[i - 1] and segment.to == cut.points[i]
    }
  }
}

// The shards of the uncut fish. After splitting along its edge, each is wholly on or off it.
pub fn blank_fish() -> List<Shard> {
  columns = (fish.half_length / cell_mm).ceil().to_int_clamped()
  rows = (fish.half_height / cell_mm).ceil().to_int_clamped()
  var squares = List<Shard>()
  for column in -columns..columns {
    for row in -rows..rows { squares.push(square(Cell { column, row })) }
  }

  edge = segments_of([Cut { points: fish.outline }])
  split_along(squares, edge).filter(shard => fish.covers(shard.middle()))
}

pub fn square(cell: Cell) -> Shard {
  (left, top) = (cell.column * cell_units, cell.row * cell_units)
  (right, bottom) = (left + cell_units, top + cell_units)
  sides: List<Side> = [
    Side { corner: Corner { x: left, y: top }, line: Line.at_y(top) },
    Side { corner: Corner { x: right, y: top }, line: Line.at_x(right) },
    Side { corner: Corner { x: right, y: bottom }, line: Line.at_y(bottom) },
    Side { corner: Corner { x: left, y: bottom }, line: Line.at_x(left) },
  ]

  Shard { cell, sides }
}

// A segment that ends inside a shard still splits it from side to side. The seams say which part
// of that split is really cut.
pub fn split_along(shards: [Shard], segments: [Segment]) -> List<Shard> {
  claim every shard in result {
    every segment in segments { shard.is_clear_of(segment.from, segment.to) }
  }

  var by_cell = shards.group_by(shard => shard.cell)
  for at, segment in segments {
    invariant every cell, inside in by_cell {
      every shard in inside {
        shard.cell == cell
          and every done in segments[..at] { shard.is_clear_of(done.from, done.to) }
      }
    }

    split_cells(edit by_cell, segment)
  }

  by_cell.values().flat_map(inside => inside)
}

fn split_cells(edit by_cell: Map<Cell, List<Shard>>, segment: Segment) {
  proved require every cell, inside in by_cell {
    every shard in inside { shard.cell == cell }
  }

  claim is_split_from(by_cell, old by_cell)
  claim every _, inside in by_cell {
    every shard in inside { shard.is_clear_of(segment.from, segment.to) }
  }

  (from, to) = (segment.from, segment.to)
  (left, right) = (cell_index(min(from.x, to.x)), cell_index(max(from.x, to.x)) + 1)
  (top, bottom) = (cell_index(min(from.y, to.y)), cell_index(max(from.y, to.y)) + 1)
  for column in left..right {
    invariant is_split_from(by_cell, old by_cell)
    invariant every cell, inside in by_cell {
      if left <= cell.column < column and top <= cell.row < bottom {
        every shard in inside { shard.is_clear_of(from, to) }
      }
    }

    for row in top..bottom {
      invariant is_split_from(by_cell, old by_cell)
      invariant every cell, inside in by_cell {
        if left <= cell.column <= column
            and top <= cell.row < (if cell.column == column { row } else { bottom }) {
          every shard in inside { shard.is_clear_of(from, to) }
        }
      }

      if edit by_cell.get(Cell { column, row }) is some(inside) { split_each(edit inside, segment) }
    }
  }

  prove every _, inside in by_cell {
    every shard in inside { shard.is_clear_of(from, to) }
  } by {
    out_of_reach(shard, from, to)
  }
}

fn cell_index(coordinate: Int) -> Int { coordinate.floor_div(cell_units) }

fn split_each(edit shards: List<Shard>, segment: Segment) {
  claim every shard in shards {
    shard.is_clear_of(segment.from, segment.to)
      and any whole in old shards { shard.is_within(whole) }
  }

  for i in 0..shards.size {
    invariant every k, shard in shards {
      (i <= k < (old shards).size or shard.is_clear_of(segment.from, segment.to))
        and any whole in old shards { shard.is_within(whole) }
    }

    if not shards[i].is_entered_by(segment) { continue }
    shards.push(shards[i].half(segment.line, -1))
    shards[i] = shards[i].half(segment.line, 1)
  }
}

// The segment's line has to part the corners, and no side may have both of its ends outside.
fn Shard.is_entered_by(self, segment: Segment) -> Bool {
  claim result or @is_clear_of(segment.from, segment.to)

  for sign in [1, -1] {
    if not @reaches_past(segment.line, sign) { return false }
  }

  for side in @sides {
    inward = if @reaches_past(side.line, 1) { 1 } else { -1 }
    if [segment.from, segment.to].all(end => side.line.offset(Corner.at(end)) * inward <= 0) {
      prove parts(side.line.side(inward), @sides, segment.from, segment.to)
      return false
    }
  }

  true
}

fn Shard.reaches_past(self, line: Line, sign: Int) -> Bool {
  proved require sign == 1 or sign == -1
  claim result == not lies_in(@sides, line.side(-sign))

  @sides.any(side => line.offset(side.corner) * sign > 0)
}

// The part that's on the line's positive side if `sign` is 1, or its negative side if it's -1.
fn Shard.half(self, line: Line, sign: Int) -> Shard {
  proved require sign == 1 or sign == -1
  claim result.is_within(self) and lies_in(result.sides, line.side(sign))

  spec kept = line.side(sign)
  var sides = List<Side>()
  for i, side in @sides {
    invariant lies_in(sides, kept)
    invariant every half: HalfPlane {
      if lies_in(@sides, half) { lies_in(sides, half) }
    }

    invariant is_traced_to(sides, i, @sides, line, kept)

    start = line.offset(side.corner) * sign
    end = line.offset(@end_of(i)) * sign
    if start > 0 {
      sides.push(side)
      if end < 0 { sides.push(Side { corner: @crossing(i, line), line }) }
    } else if start == 0 {
      sides.push(if end > 0 { side } else { Side { ..side, line } })
    } else if end > 0 {
      sides.push(Side { ..side, corner: @crossing(i, line) })
    }
  }

  Shard { cell: @cell, sides }
}

// Where a line crosses a side, whose ends it has to part.
fn Shard.crossing(self, side: Size, line: Line) -> Corner {
  spec start = line.side(1).depth(@sides[side].corner)
  spec end = line.side(1).depth(@sides[next(side, @sides.size)].corner)
  proved require side < @sides.size and (start < 0 < end or end < 0 < start)
  claim line.has(result) and @sides[side].line.has(result)
  claim every half: HalfPlane {
    if lies_in(@sides, half) { half.depth(result) >= 0 }
  }

  crossing = line.crossing(@sides[side].line)
  proof {
    (from, to) = (@sides[side].corner, @sides[next(side, @sides.size)].corner)
    if start > 0 {
      lines.crosses_between(line, @sides[side].line, from, to, crossing)
    } else {
      lines.crosses_between(line, @sides[side].line, to, from, crossing)
    }
  }

  crossing
}

pub fn Shard.end_of(self, side: Size) -> Corner {
  claim if side < @sides.size { result == @sides[next(side, @sides.size)].corner }

  @sides[(side + 1) % @sides.size].corner
}

pub fn Shard.corners(self) -> List<Vec2<F64>> { @sides.map(side => side.corner.mm()) }

// This is rounded, so a place on a side counts for the shards on both sides of it.
pub fn Shard.covers(self, place: Vec2<F64>) -> Bool {
  for i, side in @sides {
    if (side.corner.mm() - place).cross(@end_of(i).mm() - place) < -1e-12 { return false }
  }

  true
}

pub fn Shard.middle(self) -> Vec2<F64> {
  var total = Vec2<F64>.zero()
  for side in @sides { total += side.corner.mm() }
  total / F64(@sides.size)
}

// In square millimeters.
pub fn Shard.area(self) -> F64 {
  middle = @middle()
  var total = 0.0
  for i, side in @sides {
    total += (side.corner.mm() - middle).cross(@end_of(i).mm() - middle)
  }

  total / 2.0
}
