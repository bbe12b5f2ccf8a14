// Why the extents along each line give just the seams that the shards and the cuts have.
part of seams

// The extents, as the proof thinks of them.

spec fn Extent.is_on_line(self) -> Bool { @line.has(@from) and @line.has(@to) }

spec fn side_extent(shards: [Shard], number: Size, i: Int) -> Extent {
  require number < shards.size, 0 <= i < shards[number].sides.size

  sides = shards[number].sides
  (line, from, to) = (sides[i].line, sides[i].corner, sides[next(i, sides.size)].corner)
  if line.position(from) < line.position(to) {
    Extent { line, from, to, occupant: :right(number) }
  } else {
    Extent { line, from: to, to: from, occupant: :left(number) }
  }
}

spec fn cut_extent(segment: Segment) -> Extent {
  (line, from, to) = (segment.line, Corner.at(segment.from), Corner.at(segment.to))
  if line.position(from) < line.position(to) {
    Extent { line, from, to, occupant: :cut }
  } else {
    Extent { line, from: to, to: from, occupant: :cut }
  }
}

spec fn Extent.is_a_side_of(self, shards: [Shard]) -> Bool {
  any number, shard in shards {
    any i in 0..shard.sides.size { self == side_extent(shards, number, i) }
  }
}

spec fn Extent.is_one_of(self, segments: [Segment]) -> Bool {
  any segment in segments { self == cut_extent(segment) }
}

spec fn has_sides(extents: [Extent], shards: [Shard], number: Size, count: Int) -> Bool {
  number < shards.size and every i in 0..min(count, shards[number].sides.size) {
    extents.has(side_extent(shards, number, i))
  }
}

spec fn are_extents_of(extents: [Extent], shards: [Shard], segments: [Segment]) -> Bool {
  (every extent in extents {
    extent.is_on_line() and (extent.is_a_side_of(shards) or extent.is_one_of(segments))
  })
    and (every number, shard in shards { has_sides(extents, shards, number, shard.sides.size) })
    and every segment in segments { extents.has(cut_extent(segment)) }
}

// What makes a seam, in terms of extents.

spec fn Extent.covers(self, line: Line, from: Corner, to: Corner) -> Bool {
  line.position(@from) <= line.position(from) and line.position(to) <= line.position(@to)
}

spec fn Seam.is_covered(self, occupant: Occupant, extents: [Extent]) -> Bool {
  any extent in extents {
    extent.line == @line and extent.occupant == occupant and extent.covers(@line, @from, @to)
  }
}

spec fn Seam.is_severed(self, extents: [Extent]) -> Bool {
  any extent in extents {
    extent.line == @line
      and extent.occupant == :cut
      and max(@line.position(extent.from), @line.position(@from))
        < min(@line.position(extent.to), @line.position(@to))
  }
}

spec fn Seam.is_held_by(self, extents: [Extent]) -> Bool {
  @has_length()
    and @is_covered(:left(@first), extents)
    and @is_covered(:right(@second), extents)
    and not @is_severed(extents)
}

proof fn extents_say_what_is_whole(extents: [Extent], shards: [Shard], segments: [Segment]) {
  require are_extents_of(extents, shards, segments)
  claim every seam: Seam { seam.is_held_by(extents) == seam.is_whole(shards, segments) } by {
    if seam.has_length() {
      covered_by_side(seam, seam.first, extents, shards, segments)
      covered_by_side(seam, seam.second, extents, shards, segments)
      severed_by_segment(seam, extents, shards, segments)
    }
  }
}

proof fn covered_by_side(
  seam: Seam,
  number: Size,
  extents: [Extent],
  shards: [Shard],
  segments: [Segment],
) {
  require are_extents_of(extents, shards, segments), seam.has_length()
  claim seam.is_covered(:left(number), extents)
    == (number < shards.size and seam.has_on_left(shards[number]))
  claim seam.is_covered(:right(number), extents)
    == (number < shards.size and seam.has_on_right(shards[number]))

  if number < shards.size {
    sides = shards[number].sides
    prove every i, side in sides {
      end = sides[next(i, sides.size)].corner
      if seam.lies_within(end, side.corner) or seam.lies_within(side.corner, end) {
        side.line == seam.line and extents.has(side_extent(shards, number, i))
      }
    } by {
      lines.same_line(seam.line, side.line, side.corner, sides[next(i, sides.size)].corner)
    }
  }
}

proof fn severed_by_segment(seam: Seam, extents: [Extent], shards: [Shard], segments: [Segment]) {
  require are_extents_of(extents, shards, segments), seam.has_length()
  claim seam.is_severed(extents)
    == any segment in segments { seam.is_cut_by(segment.from, segment.to) }

  prove every segment in segments {
    if seam.is_cut_by(segment.from, segment.to) {
      segment.line == seam.line and extents.has(cut_extent(segment))
    }
  } by {
    lines.same_line(seam.line, segment.line, Corner.at(segment.from), Corner.at(segment.to))
  }
}

// The stops along one line, and the stretches between them.

spec fn are_in_order(stops: [Corner], line: Line) -> Bool {
  every later in 0..stops.size {
    every earlier in 0..later { line.position(stops[earlier]) < line.position(stops[later]) }
  }
}

spec fn has_stop(stops: [Corner], line: Line, corner: Corner) -> Bool {
  any stop in stops { line.position(stop) == line.position(corner) }
}

spec fn are_stops_of(stops: [Corner], line: Line, extents: [Extent]) -> Bool {
  are_in_order(stops, line)
    and (every stop in stops { line.has(stop) })
    and every extent in extents {
      extent.line == line
        and has_stop(stops, line, extent.from)
        and has_stop(stops, line, extent.to)
    }
}

spec fn Stretch.has(self, occupant: Occupant) -> Bool {
  match occupant {
    :left(shard) => @left == some(shard)
    :right(shard) => @right == some(shard)
    :cut => @is_cut
  }
}

// It has just the occupants of the extents that cover it.
spec fn Stretch.lists(self, extents: [Extent], line: Line, from: Corner, to: Corner) -> Bool {
  every occupant: Occupant {
    @has(occupant) == any extent in extents {
      extent.occupant == occupant and extent.covers(line, from, to)
    }
  }
}

spec fn Stretch.is_linked_in(self, seams: [Seam]) -> Bool {
  @is_cut
    or @left is none
    or @right is none
    or any seam in seams { @left == some(seam.first) and @right == some(seam.second) }
}

// A cut starts and ends at stops, so if it reaches into a stretch then it covers all of it.
proof fn stretch_is_held(seam: Seam, i: Int, stretch: Stretch, stops: [Corner], extents: [Extent]) {
  require are_stops_of(stops, seam.line, extents), 0 <= i < stops.size - 1
  require seam.from == stops[i], seam.to == stops[i + 1]
  require stretch.lists(extents, seam.line, stops[i], stops[i + 1])
  require stretch.has(:left(seam.first)), stretch.has(:right(seam.second)), not stretch.has(:cut)
  claim seam.is_held_by(extents)
}

// Uncut paper between two shards starts in some stretch, which has the same two and no cut.
proof fn held_has_stretch(seam: Seam, stretches: [Stretch], stops: [Corner], extents: [Extent]) {
  require seam.is_held_by(extents), are_stops_of(stops, seam.line, extents)
  require stretches.size == stops.size - 1
  require every i, stretch in stretches {
    stretch.lists(extents, seam.line, stops[i], stops[i + 1])
  }

  claim any stretch in stretches {
    stretch.has(:left(seam.first)) and stretch.has(:right(seam.second)) and not stretch.has(:cut)
  }

  line = seam.line
  after = stops.find_where(stop => line.position(stop) > line.position(seam.from)) else stops.size
  prove line.position(stops[after - 1]) <= line.position(seam.from) < line.position(stops[after])
  stretch = stretches[after - 1]
  prove stretch.lists(extents, line, stops[after - 1], stops[after])
  prove stretch.has(:left(seam.first))
  prove stretch.has(:right(seam.second))
  prove not stretch.has(:cut)
}
