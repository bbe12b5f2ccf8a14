// Finds where shards are still joined by uncut paper, and where they have a free edge.
import vectors { Vec2 }
import ./groups { Link }
import ./lines { Corner, Line }
import ./pattern { Point }
import ./shards { Segment, Shard, next }

part proofs/seams

// Uncut paper between two shards. It runs forward along its line, with the first on its left.
pub data Seam { first: Size, second: Size, line: Line, from: Corner, to: Corner }

pub fn Seam.link(self) -> Link { Link { first: @first, second: @second } }

// In millimeters.
pub fn Seam.length(self) -> F64 { (@to.mm() - @from.mm()).length() }

// Both shards have a side along all of it. It has some length, since a single point holds nothing.
pub spec fn Seam.is_between(self, shards: [Shard]) -> Bool {
  @has_length()
    and @first < shards.size
    and @second < shards.size
    and @has_on_left(shards[@first])
    and @has_on_right(shards[@second])
}

spec fn Seam.has_length(self) -> Bool {
  @line.has(@from) and @line.has(@to) and @line.position(@from) < @line.position(@to)
}

// The sides go clockwise, so a shard is on the left of one that runs backward.
spec fn Seam.has_on_left(self, shard: Shard) -> Bool {
  any i, side in shard.sides {
    @lies_within(shard.sides[next(i, shard.sides.size)].corner, side.corner)
  }
}

spec fn Seam.has_on_right(self, shard: Shard) -> Bool {
  any i, side in shard.sides {
    @lies_within(side.corner, shard.sides[next(i, shard.sides.size)].corner)
  }
}

spec fn Seam.lies_within(self, start: Corner, end: Corner) -> Bool {
  @line.has(start)
    and @line.has(end)
    and @line.position(start) <= @line.position(@from)
    and @line.position(@to) <= @line.position(end)
}

// A blade that goes from one point to the other runs along some length of it.
pub spec fn Seam.is_cut_by(self, start: Point, end: Point) -> Bool {
  (one, other) = (@line.position(Corner.at(start)), @line.position(Corner.at(end)))
  @line.has(Corner.at(start))
    and @line.has(Corner.at(end))
    and max(min(one, other), @line.position(@from)) < min(max(one, other), @line.position(@to))
}

// It's paper between its two shards, and none of it is cut.
pub spec fn Seam.is_whole(self, shards: [Shard], segments: [Segment]) -> Bool {
  @is_between(shards) and every segment in segments { not @is_cut_by(segment.from, segment.to) }
}

pub spec fn Seam.is_linked_in(self, seams: [Seam]) -> Bool {
  any seam in seams { seam.first == @first and seam.second == @second }
}

// A free edge of a shard, which is either a cut or part of the fish's outline. `beyond` is the
// shard across the cut, and the outline has none.
pub data Rim { shard: Size, beyond: Size?, from: Vec2<F64>, to: Vec2<F64> }

pub data Borders { seams: List<Seam> = [], rims: List<Rim> = [] }

// What may lie along a line: a shard on its left, a shard on its right, or a cut.
type Occupant = left(Size) | right(Size) | cut

// A span runs forward along its line.
data Span { line: Line, from: Corner, to: Corner, occupant: Occupant }

// All that lies along a line between one corner and the next.
data Stretch { left: Size? = none, right: Size? = none, is_cut: Bool = false }

// The shards have to have been split along these segments.
pub fn find(shards: [Shard], segments: [Segment]) -> Borders {
  // Every seam is uncut paper between its shards, and all shards with such paper have a seam.
  claim every seam in result.seams { seam.is_whole(shards, segments) }
  claim every seam: Seam {
    if seam.is_whole(shards, segments) { seam.is_linked_in(result.seams) }
  }

  all = spans_of(shards, segments)
  by_line = all.group_by(span => span.line)
  var borders = Borders {}
  for line, spans in by_line {
    invariant every seam in borders.seams { seam.is_held_by(all) }
    invariant every seam: Seam {
      if seam.is_held_by(all) and not _rest.has(seam.line) { seam.is_linked_in(borders.seams) }
    }

    prove every seam: Seam {
      seam.is_held_by(spans) == (seam.line == line and seam.is_held_by(all))
    }

    found = borders_along(line, spans)
    borders.seams.extend(found.seams)
    borders.rims.extend(found.rims)
  }

  proof spans_say_what_is_whole(all, shards, segments)
  borders
}

fn borders_along(line: Line, spans: [Span]) -> Borders {
  proved require every span in spans { span.line == line and span.is_on_line() }
  claim every seam in result.seams { seam.is_held_by(spans) }
  claim every seam: Seam {
    if seam.is_held_by(spans) { seam.is_linked_in(result.seams) }
  }

  stops = stops_along(line, spans)
  stretches = stretches_between(line, stops, spans)
  var borders = Borders {}
  for i, stretch in stretches {
    invariant every k in 0..i { stretches[k].is_linked_in(borders.seams) }

    (from, to) = (stops[i], stops[i + 1])
    if not stretch.is_cut and stretch.left is some(first) and stretch.right is some(second) {
      seam = Seam { first, second, line, from, to }
      proof stretch_is_held(seam, i, stretch, stops, spans)
      borders.seams.push(seam)
      continue
    }

    if stretch.left is some(shard) {
      borders.rims.push(Rim { shard, beyond: stretch.right, from: from.mm(), to: to.mm() })
    }

    if stretch.right is some(shard) {
      borders.rims.push(Rim { shard, beyond: stretch.left, from: from.mm(), to: to.mm() })
    }
  }

  prove every seam: Seam {
    if seam.is_held_by(spans) { seam.is_linked_in(borders.seams) }
  } by {
    held_has_stretch(seam, stretches, stops, spans)
  }

  borders
}

fn spans_of(shards: [Shard], segments: [Segment]) -> List<Span> {
  claim are_spans_of(result, shards, segments)

  var spans = List<Span>()
  for number, shard in shards {
    invariant every span in spans { span.is_a_side_of(shards) }

    for i, side in shard.sides {
      invariant every done in 0..number { has_sides(spans, shards, done, shards[done].sides.size) }
      invariant has_sides(spans, shards, number, i)

      // The sides go clockwise, so a shard is on the right of one that runs forward.
      (from, to) = (side.corner, shard.end_of(i))
      occupant: Occupant = if side.line.is_before(from, to) {
        :right(number)
      } else {
        :left(number)
      }

      span = forward_span(side.line, from, to, occupant)
      prove span == side_span(shards, number, i)
      spans.push(span)
    }
  }

  for segment in segments {
    invariant every done in 0..shards.size {
      has_sides(spans, shards, done, shards[done].sides.size)
    }

    spans.push(forward_span(segment.line, Corner.at(segment.from), Corner.at(segment.to), :cut))
  }

  spans
}

fn forward_span(line: Line, one: Corner, other: Corner, occupant: Occupant) -> Span {
  (from, to) = if line.is_before(one, other) { (one, other) } else { (other, one) }
  Span { line, from, to, occupant }
}

// Each place where a span starts or ends, once and in order.
fn stops_along(line: Line, spans: [Span]) -> List<Corner> {
  proved require every span in spans { span.line == line and span.is_on_line() }
  claim are_stops_of(result, line, spans)

  var ends = spans.map(span => span.from) + spans.map(span => span.to)
  prove every i, span in spans { ends[i] == span.from and ends[spans.size + i] == span.to }
  ends.sort_with((first, second) => line.is_before(first, second))

  var stops = List<Corner>()
  for at, end in ends {
    invariant every stop in stops {
      line.has(stop)
        and every later in at..ends.size { line.position(stop) <= line.position(ends[later]) }
    }

    invariant every done in ends[..at] { has_stop(stops, line, done) }

    if stops.last() is some(last) and not line.is_before(last, end) { continue }
    stops.push(end)
  }

  stops
}

fn stretches_between(line: Line, stops: [Corner], spans: [Span]) -> List<Stretch> {
  proved require are_stops_of(stops, line, spans)
  claim result.size == stops.size - 1
  claim every i, stretch in result { stretch.lists(spans, line, stops[i], stops[i + 1]) }

  var stretches = List.filled(stops.size - 1, Stretch {})
  for span in spans {
    invariant stretches.size == stops.size - 1

    start = stop_at(span.from, line, stops)
    end = stop_at(span.to, line, stops)
    spec before = stretches
    for i in start..end {
      invariant every k, stretch in stretches {
        every occupant: Occupant {
          stretch.has(occupant)
            == (before[k].has(occupant) or (start <= k < i and occupant == span.occupant))
        }
      }

      stretches[i].add(span.occupant)
    }
  }

  stretches
}

fn stop_at(corner: Corner, line: Line, stops: [Corner]) -> Size {
  proved require are_in_order(stops, line) and has_stop(stops, line, corner)
  claim result < stops.size and line.position(stops[result]) == line.position(corner)

  stops.partition_point(stop => line.is_before(stop, corner))
}

fn Stretch.add(edit self, occupant: Occupant) {
  claim every other: Occupant { @has(other) == ((old self).has(other) or other == occupant) }

  match occupant {
    :left(shard) if @left is none => @left = shard
    :right(shard) if @right is none => @right = shard
    :cut => @is_cut = true
    else => panic("shards never overlap")
  }
}
