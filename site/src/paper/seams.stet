// Finds where shards are still joined by uncut paper, and where they have a free edge.
import vectors { Vec2 }
import ./groups { Link }
import ./lines { Corner, Line }
import ./shards { Segment, Shard }

// Uncut paper between two shards. It always has some length, since a single point holds nothing.
pub data Seam { first: Size, second: Size, length: F64 }

pub fn Seam.link(self) -> Link { Link { first: @first, second: @second } }

// A free edge of a shard, which is either a cut or part of the fish's outline.
pub data Rim { shard: Size, from: Vec2<F64>, to: Vec2<F64> }

pub data Borders { seams: List<Seam> = [], rims: List<Rim> = [] }

// What may lie along a line: a shard on its left, a shard on its right, or a cut.
type Occupant = left(Size) | right(Size) | cut

data Span { from: Corner, to: Corner, occupant: Occupant }

// All that lies along a line between one corner and the next.
data Stretch { left: Size? = none, right: Size? = none, is_cut: Bool = false }

// The shards have to have been split along these segments.
pub fn find(shards: [Shard], segments: [Segment]) -> Borders {
  var borders = Borders {}
  for line, spans in spans_by_line(shards, segments) {
    stops = stops_along(line, spans)
    for i, stretch in stretches_between(line, stops, spans) {
      borders.add(stretch, stops[i].mm(), stops[i + 1].mm())
    }
  }

  borders
}

fn Borders.add(edit self, stretch: Stretch, from: Vec2<F64>, to: Vec2<F64>) {
  if not stretch.is_cut and stretch.left is some(first) and stretch.right is some(second) {
    @seams.push(Seam { first, second, length: (to - from).length() })
    return
  }

  if stretch.left is some(shard) { @rims.push(Rim { shard, from, to }) }
  if stretch.right is some(shard) { @rims.push(Rim { shard, from, to }) }
}

fn spans_by_line(shards: [Shard], segments: [Segment]) -> Map<Line, List<Span>> {
  var spans = Map<Line, List<Span>>()
  for number, shard in shards {
    for i, side in shard.sides {
      // The sides go clockwise, so a shard is on the right of one that runs forward.
      (from, to) = (side.corner, shard.end_of(i))
      occupant: Occupant = if side.line.is_before(from, to) {
        :right(number)
      } else {
        :left(number)
      }

      spans.get_or_insert(side.line, []).push(forward_span(side.line, from, to, occupant))
    }
  }

  for segment in segments {
    span = forward_span(segment.line, Corner.at(segment.from), Corner.at(segment.to), :cut)
    spans.get_or_insert(segment.line, []).push(span)
  }

  spans
}

fn forward_span(line: Line, one: Corner, other: Corner, occupant: Occupant) -> Span {
  (from, to) = if line.is_before(one, other) { (one, other) } else { (other, one) }
  Span { from, to, occupant }
}

// Each place where a span starts or ends, once and in order.
fn stops_along(line: Line, spans: [Span]) -> List<Corner> {
  var ends = spans.map(span => span.from) + spans.map(span => span.to)
  ends.sort_with((first, second) => line.is_before(first, second))

  var stops = List<Corner>()
  for end in ends {
    if stops.last() is some(last) and not line.is_before(last, end) { continue }
    stops.push(end)
  }

  stops
}

fn stretches_between(line: Line, stops: [Corner], spans: [Span]) -> List<Stretch> {
  var stretches = List.filled(stops.size - 1, Stretch {})
  for span in spans {
    start = stops.partition_point(stop => line.is_before(stop, span.from))
    end = stops.partition_point(stop => line.is_before(stop, span.to))
    for edit stretch in stretches[start..end] {
      match span.occupant {
        :left(shard) => stretch.left = shard
        :right(shard) => stretch.right = shard
        :cut => stretch.is_cut = true
      }
    }
  }

  stretches
}
