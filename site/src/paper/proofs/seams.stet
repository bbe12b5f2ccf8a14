// Why the spans along each line give just the seams that the shards and the cuts have.
part of seams

// The spans, as the proof thinks of them.

spec fn Span.is_on_line(self) -> Bool { @line.has(@from) and @line.has(@to) }

spec fn side_span(shards: [Shard], number: Size, i: Int) -> Span {
  require number < shards.size, 0 <= i < shards[number].sides.size

  sides = shards[number].sides
  (line, from, to) = (sides[i].line, sides[i].corner, sides[next(i, sides.size)].corner)
  if line.position(from) < line.position(to) {
    Span { line, from, to, occupant: :right(number) }
  } else {
    Span { line, from: to, to: from, occupant: :left(number) }
  }
}

spec fn cut_span(segment: Segment) -> Span {
  (line, from, to) = (segment.line, Corner.at(segment.from), Corner.at(segment.to))
  if line.position(from) < line.position(to) {
    Span { line, from, to, occupant: :cut }
  } else {
    Span { line, from: to, to: from, occupant: :cut }
  }
}

spec fn Span.is_a_side_of(self, shards: [Shard]) -> Bool {
  any number, shard in shards {
    any i in 0..shard.sides.size { self == side_span(shards, number, i) }
  }
}

spec fn Span.is_one_of(self, segments: [Segment]) -> Bool {
  any segment in segments { self == cut_span(segment) }
}

spec fn has_sides(spans: [Span], shards: [Shard], number: Size, count: Int) -> Bool {
  number < shards.size and every i in 0..min(count, shards[number].sides.size) {
    spans.has(side_span(shards, number, i))
  }
}

spec fn are_spans_of(spans: [Span], shards: [Shard], segments: [Segment]) -> Bool {
  (every span in spans {
    span.is_on_line() and (span.is_a_side_of(shards) or span.is_one_of(segments))
  })
    and (every number, shard in shards { has_sides(spans, shards, number, shard.sides.size) })
    and every segment in segments { spans.has(cut_span(segment)) }
}

// What makes a seam, in terms of spans.

spec fn Span.covers(self, line: Line, from: Corner, to: Corner) -> Bool {
  line.position(@from) <= line.position(from) and line.position(to) <= line.position(@to)
}

spec fn Seam.is_covered(self, occupant: Occupant, spans: [Span]) -> Bool {
  any span in spans {
    span.line == @line and span.occupant == occupant and span.covers(@line, @from, @to)
  }
}

spec fn Seam.is_severed(self, spans: [Span]) -> Bool {
  any span in spans {
    span.line == @line
      and span.occupant == :cut
      and max(@line.position(span.from), @line.position(@from))
        < min(@line.position(span.to), @line.position(@to))
  }
}

spec fn Seam.is_held_by(self, spans: [Span]) -> Bool {
  @has_length()
    and @is_covered(:left(@first), spans)
    and @is_covered(:right(@second), spans)
    and not @is_severed(spans)
}

proof fn spans_say_what_is_whole(spans: [Span], shards: [Shard], segments: [Segment]) {
  require are_spans_of(spans, shards, segments)
  claim every seam: Seam { seam.is_held_by(spans) == seam.is_whole(shards, segments) } by {
    if seam.has_length() {
      covered_by_side(seam, seam.first, spans, shards, segments)
      covered_by_side(seam, seam.second, spans, shards, segments)
      severed_by_segment(seam, spans, shards, segments)
    }
  }
}

proof fn covered_by_side(
  seam: Seam,
  number: Size,
  spans: [Span],
  shards: [Shard],
  segments: [Segment],
) {
  require are_spans_of(spans, shards, segments), seam.has_length()
  claim seam.is_covered(:left(number), spans)
    == (number < shards.size and seam.has_on_left(shards[number]))
  claim seam.is_covered(:right(number), spans)
    == (number < shards.size and seam.has_on_right(shards[number]))

  if number < shards.size {
    sides = shards[number].sides
    prove every i, side in sides {
      end = sides[next(i, sides.size)].corner
      if seam.lies_within(end, side.corner) or seam.lies_within(side.corner, end) {
        side.line == seam.line and spans.has(side_span(shards, number, i))
      }
    } by {
      lines.same_line(seam.line, side.line, side.corner, sides[next(i, sides.size)].corner)
    }
  }
}

proof fn severed_by_segment(seam: Seam, spans: [Span], shards: [Shard], segments: [Segment]) {
  require are_spans_of(spans, shards, segments), seam.has_length()
  claim seam.is_severed(spans)
    == any segment in segments { seam.is_cut_by(segment.from, segment.to) }

  prove every segment in segments {
    if seam.is_cut_by(segment.from, segment.to) {
      segment.line == seam.line and spans.has(cut_span(segment))
    }
  } by {
    lines.same_line(seam.line, segment.line, Corner.at(segment.from), Corner.at(segment.to))
  }
}

// The stops along one line, and the stretches between them.

spec fn are_in_order(stops: [Corner], line: Line) -> Bool {
  every later in 0..stops.size {
    every earlier in 0..later { line.position(stops[earlier]) < line.position(stops[later]) }
  }
}

spec fn has_stop(stops: [Corner], line: Line, corner: Corner) -> Bool {
  any stop in stops { line.position(stop) == line.position(corner) }
}

spec fn are_stops_of(stops: [Corner], line: Line, spans: [Span]) -> Bool {
  are_in_order(stops, line) and (every stop in stops { line.has(stop) }) and every span in spans {
    span.line == line and has_stop(stops, line, span.from) and has_stop(stops, line, span.to)
  }
}

spec fn Stretch.has(self, occupant: Occupant) -> Bool {
  match occupant {
    :left(shard) => @left == some(shard)
    :right(shard) => @right == some(shard)
    :cut => @is_cut
  }
}

// It has just the occupants of the spans that cover it.
spec fn Stretch.lists(self, spans: [Span], line: Line, from: Corner, to: Corner) -> Bool {
  every occupant: Occupant {
    @has(occupant)
      == any span in spans { span.occupant == occupant and span.covers(line, from, to) }
  }
}

spec fn Stretch.is_linked_in(self, seams: [Seam]) -> Bool {
  @is_cut
    or @left is none
    or @right is none
    or any seam in seams { @left == some(seam.first) and @right == some(seam.second) }
}

// A cut starts and ends at stops, so if it reaches into a stretch then it covers all of it.
proof fn stretch_is_held(seam: Seam, i: Int, stretch: Stretch, stops: [Corner], spans: [Span]) {
  require are_stops_of(stops, seam.line, spans), 0 <= i < stops.size - 1
  require seam.from == stops[i], seam.to == stops[i + 1]
  require stretch.lists(spans, seam.line, stops[i], stops[i + 1])
  require stretch.has(:left(seam.first)), stretch.has(:right(seam.second)), not stretch.has(:cut)
  claim seam.is_held_by(spans)
}

// Uncut paper between two shards starts in some stretch, which has the same two and no cut.
proof fn held_has_stretch(seam: Seam, stretches: [Stretch], stops: [Corner], spans: [Span]) {
  require seam.is_held_by(spans), are_stops_of(stops, seam.line, spans)
  require stretches.size == stops.size - 1
  require every i, stretch in stretches { stretch.lists(spans, seam.line, stops[i], stops[i + 1]) }
  claim any stretch in stretches {
    stretch.has(:left(seam.first)) and stretch.has(:right(seam.second)) and not stretch.has(:cut)
  }

  line = seam.line
  after = stops.find_where(stop => line.position(stop) > line.position(seam.from)) else stops.size
  prove line.position(stops[after - 1]) <= line.position(seam.from) < line.position(stops[after])
  stretch = stretches[after - 1]
  prove stretch.lists(spans, line, stops[after - 1], stops[after])
  prove stretch.has(:left(seam.first))
  prove stretch.has(:right(seam.second))
  prove not stretch.has(:cut)
}
