// Divides the fish into convex shards, so that every cut runs between shards and none through one.
// Shards are only a way to do the geometry, and most are still joined to their neighbors.
import vectors { Vec2 }
import ./fish
import ./lines { Corner, Line }
import ./pattern { Cut, Point, units_per_mm }

// The sheet is first ruled into square cells, and each shard lies within one of them.
const cell_units = 40
pub const cell_mm = F64(cell_units) / units_per_mm

pub data Cell { column: Int, row: Int }

pub fn Cell.at(place: Vec2<F64>) -> Cell {
  grid = (place / cell_mm).map(it => it.floor())
  Cell { column: grid.x.to_int_clamped(), row: grid.y.to_int_clamped() }
}

// A side runs from its corner to the next side's corner.
pub data Side { corner: Corner, line: Line }

// The sides go clockwise, as the sheet is seen.
pub data Shard { cell: Cell, sides: List<Side> }

// One straight step of a cut.
pub data Segment { line: Line, from: Point, to: Point }

pub fn segments_of(cuts: [Cut]) -> List<Segment> {
  var segments = List<Segment>()
  for cut in cuts {
    for i in 1..cut.points.size {
      (from, to) = (cut.points[i - 1], cut.points[i])
      if from != to {
        segments.push(Segment { line: Line.through(from, to), from, to })
      }
    }
  }

  segments
}

// The shards of the uncut fish. After splitting along its edge, each is wholly on or off it.
pub fn blank_fish() -> List<Shard> {
  columns = (fish.half_length / cell_mm).ceil().to_int_clamped()
  rows = (fish.half_height / cell_mm).ceil().to_int_clamped()
  var squares = List<Shard>()
  for column in -columns..columns {
    for row in -rows..rows { squares.push(square(Cell { column, row })) }
  }

  edge = segments_of([Cut { points: fish.outline }])
  split_along(squares, edge).filter(shard => fish.covers(shard.middle()))
}

pub fn square(cell: Cell) -> Shard {
  (left, top) = (cell.column * cell_units, cell.row * cell_units)
  (right, bottom) = (left + cell_units, top + cell_units)
  sides: List<Side> = [
    Side { corner: Corner { x: left, y: top }, line: Line.at_y(top) },
    Side { corner: Corner { x: right, y: top }, line: Line.at_x(right) },
    Side { corner: Corner { x: right, y: bottom }, line: Line.at_y(bottom) },
    Side { corner: Corner { x: left, y: bottom }, line: Line.at_x(left) },
  ]

  Shard { cell, sides }
}

// A segment that ends inside a shard still splits it from side to side. The seams say which part
// of that split is really cut.
pub fn split_along(shards: [Shard], segments: [Segment]) -> List<Shard> {
  var by_cell = Map<Cell, List<Shard>>()
  for shard in shards { by_cell.get_or_insert(shard.cell, []).push(shard) }

  for segment in segments {
    (from, to) = (segment.from, segment.to)
    for column in cell_index(min(from.x, to.x))..=cell_index(max(from.x, to.x)) {
      for row in cell_index(min(from.y, to.y))..=cell_index(max(from.y, to.y)) {
        if edit by_cell.get(Cell { column, row }) is some(inside) {
          split_each(edit inside, segment)
        }
      }
    }
  }

  by_cell.values().flat_map(inside => inside)
}

fn cell_index(coordinate: Int) -> Int { coordinate.floor_div(cell_units) }

fn split_each(edit shards: List<Shard>, segment: Segment) {
  for i in 0..shards.size {
    if not shards[i].is_entered_by(segment) { continue }
    shards.push(shards[i].half(segment.line, -1))
    shards[i] = shards[i].half(segment.line, 1)
  }
}

// The segment's line has to part the corners, and no side may have both of its ends outside.
fn Shard.is_entered_by(self, segment: Segment) -> Bool {
  @sides.any(side => segment.line.offset(side.corner) > 0)
    and @sides.any(side => segment.line.offset(side.corner) < 0)
    and not @sides.any(side => {
      inward = if @sides.any(other => side.line.offset(other.corner) > 0) { 1 } else { -1 }
      [segment.from, segment.to].all(end => side.line.offset(Corner.at(end)) * inward <= 0)
    })
}

// The part that's on the line's positive side if `sign` is 1, or its negative side if it's -1.
fn Shard.half(self, line: Line, sign: Int) -> Shard {
  var sides = List<Side>()
  for i, side in @sides {
    start = line.offset(side.corner) * sign
    end = line.offset(@end_of(i)) * sign
    if start > 0 {
      sides.push(side)
      if end < 0 { sides.push(Side { corner: line.crossing(side.line), line }) }
    } else if start == 0 {
      sides.push(if end > 0 { side } else { Side { ..side, line } })
    } else if end > 0 {
      sides.push(Side { ..side, corner: line.crossing(side.line) })
    }
  }

  Shard { cell: @cell, sides }
}

pub fn Shard.end_of(self, side: Size) -> Corner { @sides[(side + 1) % @sides.size].corner }

pub fn Shard.corners(self) -> List<Vec2<F64>> { @sides.map(side => side.corner.mm()) }

// This is rounded, so a place on a side counts for the shards on both sides of it.
pub fn Shard.covers(self, place: Vec2<F64>) -> Bool {
  for i, side in @sides {
    if (side.corner.mm() - place).cross(@end_of(i).mm() - place) < -1e-12 { return false }
  }

  true
}

pub fn Shard.middle(self) -> Vec2<F64> {
  var total = Vec2<F64>.zero()
  for side in @sides { total += side.corner.mm() }
  total / F64(@sides.size)
}

// In square millimeters.
pub fn Shard.area(self) -> F64 {
  middle = @middle()
  var total = 0.0
  for i, side in @sides {
    total += (side.corner.mm() - middle).cross(@end_of(i).mm() - middle)
  }

  total / 2.0
}
