// The edge and the cuts as straight tracks. Where cuts run over each other they share one track, so
// a stroke that's repeated a thousand times is only looked at once.
import vectors { Vec2 }
import ./fish
import ./grid { Grid }
import ./lines { Line }
import ./pattern { Cut, Point, units_per_mm }
import ./steps { Step }

// `whole` runs toward higher stops, and so do `steps`, which are the parts of it that are still
// cut. `cuts` has the numbers of those that run along it, and a track of the edge has none.
// `origins` has the steps that were first cut, for any of those that have been swung onto it.
pub data Track { whole: Step, steps: List<Step>, cuts: List<Size>, origins: List<Step> = [] }

pub fn Track.is_edge(self) -> Bool { @cuts.is_empty() }

// A cut's way along one track. It follows either a point of the cut's own, or a joint with another.
// It's what is left of `origin`.
data Leg { track: Size, is_backward: Bool, follows_own_point: Bool, origin: Step }

// The edge's tracks come first, and then the others in the order that they were first cut.
pub type Tracks { pub readonly all: List<Track>, routes: List<List<Leg>>, grid: Grid }

pub fn Tracks.new(cuts: [Cut]) -> Tracks {
  joints = joints_of(cuts)
  var all = fish.edge.map(step => track_along(step))
  var numbers = Map<Step, Size>(), routes = List.filled(cuts.size, List<Leg>())
  for cut_number, cut in cuts {
    for i, from in cut.points[..cut.points.size - 1] {
      step = Step { from, to: cut.points[i + 1] }
      if step.from == step.to { continue }

      origin = (cut.origins.get(i) else none) else step
      for part in parts_of(step, joints) {
        track = numbers.get_or_insert(forward(part), all.size)
        if track == all.size { all.push(track_along(part)) }
        if all[track].cuts.last() != some(Size(cut_number)) { all[track].cuts.push(cut_number) }
        if origin != step { all[track].origins.push_unique(origin) }
        routes[cut_number].push(Leg {
          track,
          is_backward: part != forward(part),
          follows_own_point: part.from == step.from,
          origin,
        })
      }
    }
  }

  Tracks { grid: Grid(all.map(track => track.whole)), all, routes }
}

fn track_along(step: Step) -> Track {
  Track { whole: forward(step), steps: [forward(step)], cuts: [] }
}

fn forward(step: Step) -> Step {
  if step.stop_of(step.from) < step.stop_of(step.to) { step } else { step.reversed() }
}

// For each line, the points at which a step along it starts or ends, once each and in order.
fn joints_of(cuts: [Cut]) -> Map<Line, List<Point>> {
  var joints = Map<Line, List<Point>>()
  for cut in cuts {
    for step in steps.along(cut.points) {
      joints.get_or_insert(Line.through(step.from, step.to), []).extend([step.from, step.to])
    }
  }

  for _, edit points in joints {
    points.sort_by(point => (point.x, point.y))
    points.dedup()
  }

  joints
}

// A step, broken at each joint that it passes.
fn parts_of(step: Step, joints: Map<Line, List<Point>>) -> List<Step> {
  points = joints[Line.through(step.from, step.to)]
  start = points.partition_point(it => (it.x, it.y) < (step.from.x, step.from.y))
  end = points.partition_point(it => (it.x, it.y) < (step.to.x, step.to.y))
  steps.along(
    if start < end { points[start..end + 1].list() } else { points[end..start + 1].reversed() }
  )
}

// The tracks within `reach` millimeters of the way from one place to another, and some others.
pub fn Tracks.near(self, from: Vec2<F64>, to: Vec2<F64>, reach: F64 = 0.0) -> List<Size> {
  @grid.near(from, to, reach)
}

// The tracks that are still cut somewhere that may be under `gap` tenths from a step.
pub fn Tracks.within(self, gap: Int, step: Step) -> List<Size> {
  @near(step.from.mm(), step.to.mm(), reach: F64(gap) / units_per_mm)
    .filter(track => { @all[track].steps.any(it => it.may_be_within(gap, step)) })
}

// Each two tracks that may be under `gap` apart, with the earlier first.
pub fn Tracks.pairs(self, gap: Int) -> List<(Size, Size)> {
  var pairs = List<(Size, Size)>()
  for later in 0..@all.size {
    for earlier in @within(gap, @all[later].whole) {
      if earlier <= later { pairs.push((earlier, later)) }
    }
  }

  pairs
}

pub fn Tracks.set_steps(edit self, track: Size, take left: List<Step>) { @all[track].steps = left }

// A part of a cut that's still open, and each of its steps as its track has it.
pub data Leftover { points: List<Point>, origins: List<Step?> = [], steps: List<(Size, Step)> }

// A leftover that's shorter than this, in tenths of a millimeter, isn't worth cutting.
const least_leftover = 10.0

pub fn Leftover.is_short(self) -> Bool {
  var length = 0.0
  for (_, step) in @steps {
    length += F64(step.across().pow(2) + step.down().pow(2)).sqrt()
  }

  length < least_leftover
}

// In order, as the cut runs.
pub fn Tracks.leftovers_of(self, cut: Size) -> List<Leftover> {
  var found = List<Leftover>(), is_unbroken = false
  for leg in @routes[cut] {
    track = @all[leg.track]
    whole = leg.directed(track.whole)
    var end: Point? = if is_unbroken { whole.from } else { none }
    for kept in if leg.is_backward { track.steps.reversed() } else { track.steps } {
      step = leg.directed(kept)
      if end != step.from { found.push(Leftover { points: [step.from], steps: [] }) }
      edit leftover = found[found.size - 1]
      leftover.go_on(step, keeps_point: leg.follows_own_point and step.from == whole.from)
      if leg.origin.turn_to(step.from) != 0 or leg.origin.turn_to(step.to) != 0 {
        leftover.note_origin(leg.origin)
      }

      leftover.steps.push((leg.track, kept))
      end = step.to
    }

    is_unbroken = end == whole.to
  }

  found
}

fn Leg.directed(self, step: Step) -> Step {
  if @is_backward { step.reversed() } else { step }
}

fn Leftover.go_on(edit self, step: Step, keeps_point: Bool = true) {
  if not keeps_point and @points.size > 1 and step.turn_to(@points[@points.size - 2]) == 0 {
    @points.pop()
  }

  @points.push(step.to)
}

// Its last step has been swung from this one.
fn Leftover.note_origin(edit self, origin: Step) {
  @origins.grow_by(@points.size - 1 - @origins.size, none)
  @origins[@points.size - 2] = origin
}

// The cuts that these tracks were made from, with each that has been closed somewhere replaced by
// those of its leftovers that are on the paper and worth keeping.
pub fn Tracks.remains_of(self, cuts: [Cut], is_kept: fn(Leftover) -> Bool) -> List<Cut> {
  var remains = List<Cut>()
  for number, cut in cuts {
    if @routes[number].all(leg => @all[leg.track].steps == [@all[leg.track].whole]) {
      remains.push(cut)
      continue
    }

    for leftover in @leftovers_of(number) {
      part = Cut { points: leftover.points, origins: leftover.origins }
      if is_kept(leftover) and fish.is_touched_by(part) { remains.push(part) }
    }
  }

  remains
}
