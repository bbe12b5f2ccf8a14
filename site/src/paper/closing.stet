// Closes a stretch of a track. What's left has to end on whole tenths of a millimeter, which swings
// a slanting step by a hair. That could open a loop or close one, far from the stretch, so this
// looks for a rounding that still meets just what the step met. It only tries points that are near
// to where the step was first cut, so the swings of many closings don't add up.
import ./bridges { sound_gap, sound_mm }
import ./fish
import ./origins { Origins }
import ./pattern { Point }
import ./sizes { PrintSize }
import ./steps { Step, hair }
import ./tracks { Track, Tracks }

// How well a rounding stands in for the real thing, from best to worst. One that's `nearer` meets
// the same tracks in the same order, but comes too near one that the step was clear of, at
// the size that it's printed.
pub type Fit = faithful | nearer | reordered | broken

pub fn Fit.keeps_pieces(self) -> Bool { self is :faithful | :nearer }

// The steps that a track has left.
pub data Rest { steps: List<Step>, fit: Fit = :faithful }

// Rounding leaves a step under this many tenths of a millimeter from its track.
pub const most_swing = 1

// This many of the points that are nearest to a track are tried as bends.
const bends_tried = 8

// What would be left of a track, once it's closed between two stops. Returns none if cuts that
// have been swung onto it were first made so far apart that no new end is near to them all.
pub fn without(low: Int, high: Int, track: Size, tracks: Tracks, size: PrintSize) -> Rest? {
  Track { whole, origins, .. } = tracks.all[track]
  var rest = Rest { steps: [] }
  for step in tracks.all[track].steps {
    (start, end) = (whole.stop_of(step.from), whole.stop_of(step.to))
    if end <= low or high <= start {
      rest.steps.push(step)
      continue
    }

    for (first, last) in [(start, low), (high, end)] {
      if first >= last { continue }
      part = try Part { whole, origins, step, first, last }.rounded(track, tracks, size)
      rest.steps.extend(part.steps)
      if Int(part.fit) > Int(rest.fit) { rest.fit = part.fit }
    }
  }

  rest
}

// The point that's nearest to a track at one of its stops, and then any on its other side.
pub fn points_at(stop: Int, whole: Step) -> List<Point> {
  (run, rise) = if whole.is_steep() {
    (whole.down(), whole.across())
  } else {
    (whole.across(), whole.down())
  }

  offsets = offsets_at(stop - whole.stop_of(whole.from), run, rise)
  offsets.map(offset => if whole.is_steep() {
    Point { x: whole.from.x + offset, y: stop }
  } else {
    Point { x: stop, y: whole.from.y + offset }
  })
}

fn offsets_at(distance: Int, run: Int, rise: Int) -> List<Int> {
  require run > 0

  // Each is less than a tenth of a millimeter from the line, and the first is at most half that.
  claim every offset in result { (offset * run - distance * rise).abs() < run }
  claim result.size > 0 and (result[0] * run - distance * rise).abs() * 2 <= run

  (below, beyond) = ((distance * rise).floor_div(run), (distance * rise).floor_mod(run))
  if beyond == 0 {
    [below]
  } else if beyond * 2 < run {
    [below, below + 1]
  } else {
    [below + 1, below]
  }
}

// The part of one of a track's steps that's between two stops.
data Part { whole: Step, origins: read Origins, step: Step, first: Int, last: Int }

fn Part.ends_at(self, stop: Int, end: Point) -> List<Point> {
  if stop == @whole.stop_of(end) { [end] } else { @choices_at(stop) }
}

// The points that may be an end at this stop, from the nearest to where it was first cut.
fn Part.choices_at(self, stop: Int) -> List<Point> {
  points_at(stop, @whole)
    .filter(point => @origins.allow(point))
    .sorted_by(point => @origins.distance_to(point).ordered_bits())
}

fn Part.rounded(self, track: Size, tracks: Tracks, size: PrintSize) -> Rest? {
  (starts, ends) = (@ends_at(@first, @step.from), @ends_at(@last, @step.to))
  var best = Rest { steps: [Step { from: try starts.first(), to: try ends.first() }] }
  if @step.turn_to(starts[0]) == 0 and @step.turn_to(ends[0]) == 0 { return best }

  around = @surroundings(track, tracks, size)

  // A step along the edge cuts nothing, and would shave off a sliver if it swung onto the paper.
  if around.others.any(it => tracks.all[it.0].is_edge() and @runs_along(it.1)) {
    return Rest { steps: [Step { from: outermost(starts), to: outermost(ends) }] }
  }

  best.fit = :broken
  for is_bent in [false, true] {
    for bends in if is_bent { @bends() } else { [[]] } {
      for (start, end) in starts.flat_map(start => ends.map(end => (start, end))) {
        path = steps.along([start][..] + bends + [end])
        fit = around.fit_of(path)
        if Int(fit) < Int(best.fit) { best = Rest { steps: path, fit } }
        if fit == :faithful { return best }
      }
    }
  }

  best
}

fn Part.runs_along(self, other: Step) -> Bool {
  stops_met(@step, other, @whole) is [low, high] and low < high
}

fn outermost(points: [Point]) -> Point {
  points.first_where(it => not fish.covers(it.mm())) else points[0]
}

// Ways to bend the part, so that more of it stays on its line. Points that are right on the line
// are best, since they keep any cut that ends on it or crosses there.
fn Part.bends(self) -> List<List<Point>> {
  between = List
    .filled_by(@last - @first - 1, i => points_at(@first + 1 + i, @whole)[0])
    .filter(point => @origins.allow(point))
  exact = between.filter(point => @whole.turn_to(point) == 0)
  var ways = List<List<Point>>()
  if exact.last() is some(last) { ways = [[last], [exact[0]], [exact[0], last]] }

  close = between.filter(it => @whole.turn_to(it) != 0).sorted_by(it => @whole.turn_to(it).abs())
  ways + close.first_items(bends_tried).map(point => [point])
}

// Where a path meets another track. The stop is in `ordered_bits`.
type Meeting = (u64, Size)

// The other tracks' steps around a part: those that it's clear of, and how it meets the others.
data Surroundings {
  whole: Step,
  size: PrintSize,
  others: List<(Size, Step)>,
  clear: List<Step>,
  order: List<(Size, Bool)>,
}

fn Part.surroundings(self, track: Size, tracks: Tracks, size: PrintSize) -> Surroundings {
  // The step may have been swung one way before, and be swung the other way now.
  reach = sound_gap(size) + 2 * most_swing
  var others = List<(Size, Step)>()
  for other in tracks.within(reach, @step) {
    for step in tracks.all[other].steps {
      if other != track and step.may_be_within(reach, @step) { others.push((other, step)) }
    }
  }

  (low, high) = (F64(@first).ordered_bits(), F64(@last).ordered_bits())
  Surroundings {
    whole: @whole,
    size,
    clear: others
      .map(it => it.1)
      .filter(it => not is_too_near(it, @step, size) and stops_met(@step, it, @whole).is_empty()),
    order: order_of(meetings([@step], others, @whole).filter(it => low <= it.0 <= high)),
    others,
  }
}

fn Surroundings.fit_of(self, path: [Step]) -> Fit {
  order = order_of(meetings(path, @others, @whole))
  if order == @order {
    if path.any(step => @clear.any(other => is_too_near(step, other, @size))) {
      :nearer
    } else {
      :faithful
    }
  } else if order.map(it => it.0).sorted() == @order.map(it => it.0).sorted() {
    :reordered
  } else {
    :broken
  }
}

// The hair lets a gap that's exactly wide enough pass, however it's rounded.
fn is_too_near(one: Step, other: Step, size: PrintSize) -> Bool {
  [(one.from, other), (one.to, other), (other.from, one), (other.to, one)].any(((end, step)) => {
    step.distance_to(end.mm()) * size.scale() < sound_mm - hair
  })
}

fn meetings(path: [Step], others: [(Size, Step)], whole: Step) -> List<Meeting> {
  var found = List<Meeting>()
  for step in path {
    for (track, other) in others {
      for stop in stops_met(step, other, whole) { found.push((stop.ordered_bits(), track)) }
    }
  }

  found.sort()
  found.dedup()
  found
}

// Each track that's met, and whether that's at the same place as the one before.
fn order_of(found: [Meeting]) -> List<(Size, Bool)> {
  List.filled_by(found.size, i => (found[i].1, i > 0 and found[i].0 == found[i - 1].0))
}

// The stop at which another step meets one of a track's, or those between which it runs along it.
// Each is one division of whole numbers, so it comes out the same for all that meet at one place.
pub fn stops_met(step: Step, other: Step, whole: Step) -> List<F64> {
  (start, end) = (whole.stop_of(step.from), whole.stop_of(step.to))
  (before, after) = (other.turn_to(step.from), other.turn_to(step.to))
  if before * after > 0 or step.turn_to(other.from) * step.turn_to(other.to) > 0 { return [] }
  if before != after {
    return [F64(start * after.abs() + end * before.abs()) / F64((after - before).abs())]
  }

  (one, two) = (whole.stop_of(other.from), whole.stop_of(other.to))
  (low, high) = (max(start, min(one, two)), min(end, max(one, two)))
  if low <= high { [F64(low), F64(high)] } else { [] }
}
