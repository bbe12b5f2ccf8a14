// Finds where shards are still joined by uncut paper, and where they have a free edge.
import vectors { Vec2 }
import ./groups { Link }
import ./lines { Corner, Line }
import ./pattern { Point }
import ./shards { Segment, Shard, next }

part proofs/seams

// Uncut paper between two shards. It runs forward along its line, with the first on its left.
pub data Seam { first: Size, second: Size, line: Line, from: Corner, to: Corner }

pub fn Seam.link(self) -> Link { Link { first: @first, second: @second } }

// In millimeters.
pub fn Seam.length(self) -> F64 { (@to.mm() - @from.mm()).length() }

// Both shards have a side along all of it. It has some length, since a single point holds nothing.
pub spec fn Seam.is_between(self, shards: [Shard]) -> Bool {
  @has_length()
    and @first < shards.size
    and @second < shards.size
    and @has_on_left(shards[@first])
    and @has_on_right(shards[@second])
}

spec fn Seam.has_length(self) -> Bool {
  @line.has(@from) and @line.has(@to) and @line.position(@from) < @line.position(@to)
}

// The sides go clockwise, so a shard is on the left of one that runs backward.
spec fn Seam.has_on_left(self, shard: Shard) -> Bool {
  any i, side in shard.sides {
    @lies_within(shard.sides[next(i, shard.sides.size)].corner, side.corner)
  }
}

spec fn Seam.has_on_right(self, shard: Shard) -> Bool {
  any i, side in shard.sides {
    @lies_within(side.corner, shard.sides[next(i, shard.sides.size)].corner)
  }
}

spec fn Seam.lies_within(self, start: Corner, end: Corner) -> Bool {
  @line.has(start)
    and @line.has(end)
    and @line.position(start) <= @line.position(@from)
    and @line.position(@to) <= @line.position(end)
}

// A blade that goes from one point to the other runs along some length of it.
pub spec fn Seam.is_cut_by(self, start: Point, end: Point) -> Bool {
  (one, other) = (@line.position(Corner.at(start)), @line.position(Corner.at(end)))
  @line.has(Corner.at(start))
    and @line.has(Corner.at(end))
    and max(min(one, other), @line.position(@from)) < min(max(one, other), @line.position(@to))
}

// It's paper between its two shards, and none of it is cut.
pub spec fn Seam.is_whole(self, shards: [Shard], segments: [Segment]) -> Bool {
  @is_between(shards) and every segment in segments { not @is_cut_by(segment.from, segment.to) }
}

pub spec fn Seam.is_linked_in(self, seams: [Seam]) -> Bool {
  any seam in seams { seam.first == @first and seam.second == @second }
}

// A free edge of a shard, which is either a cut or part of the fish's outline. `beyond` is the
// shard across the cut, and the outline has none.
pub data Rim { shard: Size, beyond: Size?, from: Vec2<F64>, to: Vec2<F64> }

pub data SeamsAndRims { seams: List<Seam> = [], rims: List<Rim> = [] }

// What may lie along a line: a shard on its left, a shard on its right, or a cut.
type Occupant = left(Size) | right(Size) | cut

// The part of a line that one occupant takes up. It runs forward along the line.
data Extent { line: Line, from: Corner, to: Corner, occupant: Occupant }

// All that lies along a line between one corner and the next.
data Stretch { left: Size? = none, right: Size? = none, is_cut: Bool = false }

// The shards have to have been split along these segments.
pub fn find(shards: [Shard], segments: [Segment]) -> SeamsAndRims {
  // Every seam is uncut paper between its shards, and all shards with such paper have a seam.
  claim every seam in result.seams { seam.is_whole(shards, segments) }
  claim every seam: Seam {
    if seam.is_whole(shards, segments) { seam.is_linked_in(result.seams) }
  }

  all = extents_of(shards, segments)
  by_line = all.group_by(extent => extent.line)
  var found = SeamsAndRims {}
  for line, extents in by_line {
    invariant every seam in found.seams { seam.is_held_by(all) }
    invariant every seam: Seam {
      if seam.is_held_by(all) and not _rest.has(seam.line) { seam.is_linked_in(found.seams) }
    }

    prove every seam: Seam {
      seam.is_held_by(extents) == (seam.line == line and seam.is_held_by(all))
    }

    on_line = find_along(line, extents)
    found.seams.extend(on_line.seams)
    found.rims.extend(on_line.rims)
  }

  proof extents_say_what_is_whole(all, shards, segments)
  found
}

fn find_along(line: Line, extents: [Extent]) -> SeamsAndRims {
  proved require every extent in extents { extent.line == line and extent.is_on_line() }
  claim every seam in result.seams { seam.is_held_by(extents) }
  claim every seam: Seam {
    if seam.is_held_by(extents) { seam.is_linked_in(result.seams) }
  }

  stops = stops_along(line, extents)
  stretches = stretches_between(line, stops, extents)
  var found = SeamsAndRims {}
  for i, stretch in stretches {
    invariant every k in 0..i { stretches[k].is_linked_in(found.seams) }

    (from, to) = (stops[i], stops[i + 1])
    if not stretch.is_cut and stretch.left is some(first) and stretch.right is some(second) {
      seam = Seam { first, second, line, from, to }
      proof stretch_is_held(seam, i, stretch, stops, extents)
      found.seams.push(seam)
      continue
    }

    if stretch.left is some(shard) {
      found.rims.push(Rim { shard, beyond: stretch.right, from: from.mm(), to: to.mm() })
    }

    if stretch.right is some(shard) {
      found.rims.push(Rim { shard, beyond: stretch.left, from: from.mm(), to: to.mm() })
    }
  }

  prove every seam: Seam {
    if seam.is_held_by(extents) { seam.is_linked_in(found.seams) }
  } by {
    held_has_stretch(seam, stretches, stops, extents)
  }

  found
}

fn extents_of(shards: [Shard], segments: [Segment]) -> List<Extent> {
  claim are_extents_of(result, shards, segments)

  var extents = List<Extent>()
  for number, shard in shards {
    invariant every extent in extents { extent.is_a_side_of(shards) }

    for i, side in shard.sides {
      invariant every done in 0..number {
        has_sides(extents, shards, done, shards[done].sides.size)
      }

      invariant has_sides(extents, shards, number, i)

      // The sides go clockwise, so a shard is on the right of one that runs forward.
      (from, to) = (side.corner, shard.end_of(i))
      occupant: Occupant = if side.line.is_before(from, to) {
        :right(number)
      } else {
        :left(number)
      }

      extent = forward_extent(side.line, from, to, occupant)
      prove extent == side_extent(shards, number, i)
      extents.push(extent)
    }
  }

  for segment in segments {
    invariant every done in 0..shards.size {
      has_sides(extents, shards, done, shards[done].sides.size)
    }

    extents.push(forward_extent(segment.line, Corner.at(segment.from), Corner.at(segment.to), :cut))
  }

  extents
}

fn forward_extent(line: Line, one: Corner, other: Corner, occupant: Occupant) -> Extent {
  (from, to) = if line.is_before(one, other) { (one, other) } else { (other, one) }
  Extent { line, from, to, occupant }
}

// Each place where an extent starts or ends, once and in order.
fn stops_along(line: Line, extents: [Extent]) -> List<Corner> {
  proved require every extent in extents { extent.line == line and extent.is_on_line() }
  claim are_stops_of(result, line, extents)

  var ends = extents.map(extent => extent.from) + extents.map(extent => extent.to)
  prove every i, extent in extents {
    ends[i] == extent.from and ends[extents.size + i] == extent.to
  }

  ends.sort_with((first, second) => line.is_before(first, second))

  var stops = List<Corner>()
  for at, end in ends {
    invariant every stop in stops {
      line.has(stop)
        and every later in at..ends.size { line.position(stop) <= line.position(ends[later]) }
    }

    invariant every done in ends[..at] { has_stop(stops, line, done) }

    if stops.last() is some(last) and not line.is_before(last, end) { continue }
    stops.push(end)
  }

  stops
}

fn stretches_between(line: Line, stops: [Corner], extents: [Extent]) -> List<Stretch> {
  proved require are_stops_of(stops, line, extents)
  claim result.size == stops.size - 1
  claim every i, stretch in result { stretch.lists(extents, line, stops[i], stops[i + 1]) }

  var stretches = List.filled(stops.size - 1, Stretch {})
  for extent in extents {
    invariant stretches.size == stops.size - 1

    start = stop_at(extent.from, line, stops)
    end = stop_at(extent.to, line, stops)
    spec before = stretches
    for i in start..end {
      invariant every k, stretch in stretches {
        every occupant: Occupant {
          stretch.has(occupant)
            == (before[k].has(occupant) or (start <= k < i and occupant == extent.occupant))
        }
      }

      stretches[i].add(extent.occupant)
    }
  }

  stretches
}

fn stop_at(corner: Corner, line: Line, stops: [Corner]) -> Size {
  proved require are_in_order(stops, line) and has_stop(stops, line, corner)
  claim result < stops.size and line.position(stops[result]) == line.position(corner)

  stops.partition_point(stop => line.is_before(stop, corner))
}

fn Stretch.add(edit self, occupant: Occupant) {
  claim every other: Occupant { @has(other) == ((old self).has(other) or other == occupant) }

  match occupant {
    :left(shard) if @left is none => @left = shard
    :right(shard) if @right is none => @right = shard
    :cut => @is_cut = true
    else => panic("shards never overlap")
  }
}
