// The edge and the cuts as straight tracks. Where cuts run over each other they share one track, so
// a stroke that's repeated a thousand times is only looked at once.
import vectors { Vec2 }
import ./fish
import ./grid { Grid }
import ./lines { Line }
import ./origins { CutStep, Origins }
import ./pattern { Cut, Point, units_per_mm }
import ./steps { Step, hair }

// `whole` runs toward higher stops, and so do `steps`, which are the parts of it that are still
// cut. `cuts` has the numbers of those that run along it, and a track of the edge has none.
pub data Track { whole: Step, steps: List<Step>, cuts: List<Size>, origins: Origins }

pub fn Track.is_edge(self) -> Bool { @cuts.is_empty() }

// A cut's way along one track. It's all of `source`, or the part between two joints with others.
data Leg { track: Size, is_backward: Bool, source: CutStep }

// The edge's tracks come first, and then the others in the order that they were first cut.
pub type Tracks { pub readonly all: List<Track>, routes: List<List<Leg>>, grid: Grid }

pub fn Tracks.new(cuts: [Cut]) -> Tracks {
  joints = joints_of(cuts)
  var all = fish.edge.map(step => track_along(step))
  var numbers = Map<Step, Size>(), routes = List.filled(cuts.size, List<Leg>())
  for cut_number, cut in cuts {
    for source in origins.steps_of(cut) {
      for part in parts_of(source.step, joints) {
        track = numbers.get_or_insert(forward(part), all.size)
        if track == all.size { all.push(track_along(part)) }
        all[track].carry(cut_number, source)
        routes[cut_number].push(Leg { track, is_backward: part != forward(part), source })
      }
    }
  }

  Tracks { grid: Grid(all.map(track => track.whole)), all, routes }
}

fn track_along(step: Step) -> Track {
  Track { whole: forward(step), steps: [forward(step)], cuts: [], origins: Origins() }
}

fn Track.carry(edit self, cut: Size, source: CutStep) {
  if @cuts.last() != some(cut) { @cuts.push(cut) }
  @origins.add(source)
}

fn forward(step: Step) -> Step {
  if step.stop_of(step.from) < step.stop_of(step.to) { step } else { step.reversed() }
}

// For each line, the points at which a step along it starts or ends, once each and in order.
fn joints_of(cuts: [Cut]) -> Map<Line, List<Point>> {
  var joints = Map<Line, List<Point>>()
  for cut in cuts {
    for step in steps.along(cut.points) {
      joints.get_or_insert(Line.through(step.from, step.to), []).extend([step.from, step.to])
    }
  }

  for _, edit points in joints {
    points.sort_by(point => (point.x, point.y))
    points.dedup()
  }

  joints
}

// A step, broken at each joint that it passes.
fn parts_of(step: Step, joints: Map<Line, List<Point>>) -> List<Step> {
  points = joints[Line.through(step.from, step.to)]
  start = points.partition_point(it => (it.x, it.y) < (step.from.x, step.from.y))
  end = points.partition_point(it => (it.x, it.y) < (step.to.x, step.to.y))
  steps.along(
    if start < end { points[start..end + 1].list() } else { points[end..start + 1].reversed() }
  )
}

// The tracks within `reach` millimeters of the way from one place to another, and some others.
pub fn Tracks.near(self, from: Vec2<F64>, to: Vec2<F64>, reach: F64 = 0.0) -> List<Size> {
  @grid.near(from, to, reach)
}

// In order, the tracks that are still cut at a place.
pub fn Tracks.cut_at(self, place: Vec2<F64>) -> List<Size> {
  @near(place, place).filter(track => @all[track].steps.any(step => step.distance_to(place) < hair))
}

// The tracks that are still cut somewhere that may be under `gap` tenths from a step.
pub fn Tracks.within(self, gap: Int, step: Step) -> List<Size> {
  @near(step.from.mm(), step.to.mm(), reach: F64(gap) / units_per_mm)
    .filter(track => { @all[track].steps.any(it => it.may_be_within(gap, step)) })
}

// Each two tracks that may be under `gap` apart, with the earlier first.
pub fn Tracks.pairs(self, gap: Int) -> List<(Size, Size)> {
  var pairs = List<(Size, Size)>()
  for later in 0..@all.size {
    for earlier in @within(gap, @all[later].whole) {
      if earlier <= later { pairs.push((earlier, later)) }
    }
  }

  pairs
}

pub fn Tracks.set_steps(edit self, track: Size, take left: List<Step>) { @all[track].steps = left }

// A step that's still open on one of a cut's legs. It runs as its track does.
pub type Remnant { pub readonly step: Step, leg: Leg }

pub fn Remnant.track(self) -> Size { @leg.track }

// An unbroken part of a cut that's still open. Its remnants are in order, as the cut runs.
pub data Leftover { remnants: List<Remnant> }

// A leftover that's shorter than this, in tenths of a millimeter, isn't worth cutting.
const least_leftover = 10.0

pub fn Leftover.is_short(self) -> Bool {
  var length = 0.0
  for Remnant { step, .. } in @remnants {
    length += F64(step.across().pow(2) + step.down().pow(2)).sqrt()
  }

  length < least_leftover
}

// In order, as the cut runs.
pub fn Tracks.leftovers_of(self, cut: Size) -> List<Leftover> {
  var found = List<Leftover>(), is_unbroken = false
  for leg in @routes[cut] {
    track = @all[leg.track]
    whole = leg.directed(track.whole)
    var end: Point? = if is_unbroken { whole.from } else { none }
    for step in if leg.is_backward { track.steps.reversed() } else { track.steps } {
      if end != leg.directed(step).from { found.push(Leftover { remnants: [] }) }
      found[found.size - 1].remnants.push(Remnant { step, leg })
      end = leg.directed(step).to
    }

    is_unbroken = end == whole.to
  }

  found
}

fn Leg.directed(self, step: Step) -> Step {
  if @is_backward { step.reversed() } else { step }
}

// It keeps the cut's own points, and gains none where it runs straight on through a joint.
fn Leftover.as_cut(self) -> Cut {
  var path = List<CutStep>()
  for Remnant { step, leg } in @remnants {
    var left = leg.directed(step)
    is_own_point = left.from == leg.source.step.from
    if not is_own_point and path.last() is some(last) and left.turn_to(last.step.from) == 0 {
      left.from = last.step.from
      path.pop()
    }

    path.push(leg.source.reduced_to(left))
  }

  origins.cut_along(path)
}

// The cuts that these tracks were made from, with each that has been closed somewhere replaced by
// those of its leftovers that are on the paper and worth keeping.
pub fn Tracks.remains_of(self, cuts: [Cut], is_kept: fn(Leftover) -> Bool) -> List<Cut> {
  var remains = List<Cut>()
  for number, cut in cuts {
    if @routes[number].all(leg => @all[leg.track].steps == [@all[leg.track].whole]) {
      remains.push(cut)
      continue
    }

    for leftover in @leftovers_of(number) {
      part = leftover.as_cut()
      if is_kept(leftover) and fish.is_touched_by(part) { remains.push(part) }
    }
  }

  remains
}
