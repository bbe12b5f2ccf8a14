// The edge and the cuts as straight tracks. Where cuts run over each other they share one track, so
// a stroke that's repeated a thousand times is only looked at once.
import vectors { Vec2 }
import ./fish
import ./lines { Line }
import ./pattern { Cut, Point }
import ./steps { Grid, Step }

// A track finds any other that's within this many millimeters. That's the width of a sound bridge,
// and some more for how far both may have moved.
const reach = 2.3

// Its step runs toward higher stops. `cuts` has the numbers of those that run along it, and a track
// of the edge has none.
pub data Track { step: Step, cuts: List<Size> }

// The edge's tracks come first, and then the others in the order that they were first cut.
pub type Tracks { pub readonly all: List<Track>, grid: Grid }

pub fn Tracks.new(cuts: [Cut]) -> Tracks {
  joints = joints_of(cuts)
  var cut_by = Map<Step, List<Size>>()
  for number, cut in cuts {
    for step in steps.along(cut.points) {
      for part in parts_of(step, joints) {
        edit numbers = cut_by.get_or_insert(forward(part), [])
        if numbers.last() != some(Size(number)) { numbers.push(number) }
      }
    }
  }

  all = steps.along(fish.outline).map(step => Track { step: forward(step), cuts: [] })
    + cut_by.map((step, numbers) => Track { step, cuts: numbers })
  Tracks { grid: Grid(all.map(track => track.step), reach), all }
}

fn forward(step: Step) -> Step {
  if step.stop_of(step.from) < step.stop_of(step.to) { step } else { step.reversed() }
}

// For each line, the points at which a step along it starts or ends, once each and in order.
fn joints_of(cuts: [Cut]) -> Map<Line, List<Point>> {
  var joints = Map<Line, List<Point>>()
  for cut in cuts {
    for step in steps.along(cut.points) {
      joints.get_or_insert(Line.through(step.from, step.to), []).extend([step.from, step.to])
    }
  }

  for _, edit points in joints {
    points.sort_by(point => (point.x, point.y))
    points.dedup()
  }

  joints
}

// A step, broken at each joint that it passes.
fn parts_of(step: Step, joints: Map<Line, List<Point>>) -> List<Step> {
  points = joints[Line.through(step.from, step.to)]
  start = points.partition_point(it => (it.x, it.y) < (step.from.x, step.from.y))
  end = points.partition_point(it => (it.x, it.y) < (step.to.x, step.to.y))
  steps.along(
    if start < end { points[start..end + 1].list() } else { points[end..start + 1].reversed() }
  )
}

// The tracks that are near the way from one place to another, and some that aren't.
pub fn Tracks.near(self, from: Vec2<F64>, to: Vec2<F64>) -> List<Size> { @grid.near(from, to) }

pub fn Tracks.neighbors_of(self, track: Size) -> List<Size> {
  @near(@all[track].step.from.mm(), @all[track].step.to.mm())
}

// Each two tracks that may be near each other, with the earlier first.
pub fn Tracks.pairs(self) -> List<(Size, Size)> {
  var pairs = List<(Size, Size)>()
  for later in 0..@all.size {
    for earlier in @neighbors_of(later) {
      if earlier <= later { pairs.push((earlier, later)) }
    }
  }

  pairs
}
