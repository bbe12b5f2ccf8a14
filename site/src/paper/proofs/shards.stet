// Why no cut runs through a shard. A line parts each shard from each cut, and splitting a shard
// only makes it smaller, so that line goes on doing so.
part of shards

spec fn Shard.is_within(self, whole: Shard) -> Bool {
  @cell == whole.cell and every half: HalfPlane {
    if lies_in(whole.sides, half) { lies_in(@sides, half) }
  }
}

spec fn is_split_from(by_cell: Map<Cell, List<Shard>>, before: Map<Cell, List<Shard>>) -> Bool {
  every cell, inside in by_cell {
    before.has(cell) and every shard in inside {
      any whole in before[cell] { shard.is_within(whole) }
    }
  }
}

// A step can only enter the cells that its bounding box reaches.
proof fn out_of_reach(shard: Shard, from: Point, to: Point) {
  spec column = shard.cell.column
  spec row = shard.cell.row
  claim shard.is_clear_of(from, to)
    or (min(from.x, to.x) < (column + 1) * cell_units
      and column * cell_units < max(from.x, to.x)
      and min(from.y, to.y) < (row + 1) * cell_units
      and row * cell_units < max(from.y, to.y))
}

// `half` has gone around `whole` as far as corner `at`, and `sides` is what it has kept.
spec fn is_traced_to(sides: [Side], at: Int, whole: [Side], line: Line, kept: HalfPlane) -> Bool {
  if not (0 < at <= whole.size) { return sides.is_empty() }
  coming = whole[if at == whole.size { 0 } else { at }].corner

  // Each side is on an old line or the new one, and leads to the next.
  is_chain = every k, side in sides {
    (side.line == line or any other in whole { other.line == side.line })
      and side.line.has(side.corner)
      and (k + 1 == sides.size or side.line.has(sides[k + 1].corner))
  }

  // The last leads to the coming corner if that's kept, and otherwise runs along the new line.
  leads_on = sides.is_empty()
    or if kept.depth(coming) >= 0 {
      sides[sides.size - 1].line.has(coming)
    } else {
      sides[sides.size - 1].line == line
    }

  // The first starts where the last will end.
  will_close = if kept.depth(whole[0].corner) >= 0 {
    sides.size > 0 and sides[0].corner == whole[0].corner
  } else if sides.size > 0 {
    line.has(sides[0].corner)
  } else {
    kept.depth(coming) <= 0
  }

  is_chain and leads_on and will_close
}
