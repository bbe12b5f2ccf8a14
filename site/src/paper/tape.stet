// Tape closes every part of a cut that's near the pointer's path.
import vectors { Vec2 }
import ./closing
import ./fish
import ./pattern { Cut }
import ./pieces { Paper }
import ./steps { Step }
import ./tracks { Tracks }

// In millimeters.
pub const half_width = 2.5

// The cuts that a stroke of tape leaves. Returns none in the rare case that they can't be rounded
// without setting a speck loose, or moving one from where it was first cut.
pub fn apply(cuts: [Cut], path: [Vec2<F64>]) -> List<Cut>? {
  claim if result is some(left) { Paper(left).pieces.count() <= Paper(cuts).pieces.count() }

  left = try leftovers(cuts, path)
  if left != cuts and Paper(left).pieces.count() > Paper(cuts).pieces.count() { none } else { left }
}

pub fn leftovers(cuts: [Cut], path: [Vec2<F64>]) -> List<Cut>? {
  var tracks = Tracks(cuts), closes_paper = false
  for number in 0..tracks.all.size {
    if tracks.all[number].is_edge() { continue }
    whole = copy tracks.all[number].whole
    for (low, high) in covered_stops(whole, path) {
      // Tape leaves the same cuts, whatever size they'll be printed at.
      rest = try closing.without(low, high, number, tracks, :full)
      tracks.set_steps(number, rest.steps)
      ends = [low, high].map(stop => closing.points_at(stop, whole)[0])
      closes_paper = closes_paper or fish.is_touched_by(Cut { points: ends })
    }
  }

  // A stroke that runs on past the edge cuts nothing there, so there's nothing to close.
  if not closes_paper { return cuts.list() }
  tracks.remains_of(cuts, leftover => not leftover.is_short())
}

// The stretches of a track that are under the tape, in order and apart.
fn covered_stops(whole: Step, path: [Vec2<F64>]) -> List<(Int, Int)> {
  (from, to) = (whole.from.mm(), whole.to.mm())
  (first, last) = (F64(whole.stop_of(whole.from)), F64(whole.stop_of(whole.to)))
  var found = List<(Int, Int)>()
  for i, end in path {
    start = path[max(i - 1, 0)]
    apart = (start.min(end) - from.max(to)).max(from.min(to) - start.max(end))
    if max(apart.x, apart.y) > half_width { continue }

    for shares in [within_disc(from - end, to - from), within_band(from, to, start, end)] {
      (low, high) = (max(shares.0, 0.0), min(shares.1, 1.0))
      stops = [low, high].map(it => (first + (last - first) * it).round().to_int_clamped())
      if low < high and stops[0] < stops[1] { found.push((stops[0], stops[1])) }
    }
  }

  merged(found)
}

// The shares of a way that lie between these two. There are none if the first is the greater.
type Shares = (F64, F64)

const no_shares: Shares = (1.0, 0.0)

// Where a way that starts at `offset` from the middle of a disc of tape is under it.
fn within_disc(offset: Vec2<F64>, way: Vec2<F64>) -> Shares {
  spare = half_width * half_width * way.length_squared() - offset.cross(way) * offset.cross(way)
  if spare <= 0.0 { return no_shares }
  middle = -offset.dot(way)
  ((middle - spare.sqrt()) / way.length_squared(), (middle + spare.sqrt()) / way.length_squared())
}

// Where a way is under a straight length of tape, between the discs at its ends.
fn within_band(from: Vec2<F64>, to: Vec2<F64>, start: Vec2<F64>, end: Vec2<F64>) -> Shares {
  heading = (end - start).normalize() else return no_shares
  along = within(heading.dot(from - start), heading.dot(to - start), 0.0, (end - start).length())
  across = within(heading.cross(from - start), heading.cross(to - start), -half_width, half_width)
  (max(along.0, across.0), min(along.1, across.1))
}

// Where a number that goes evenly from `first` to `last` is between `low` and `high`.
fn within(first: F64, last: F64, low: F64, high: F64) -> Shares {
  if first == last {
    return if low <= first <= high { (0.0, 1.0) } else { no_shares }
  }

  (one, other) = ((low - first) / (last - first), (high - first) / (last - first))
  (min(one, other), max(one, other))
}

fn merged(take stretches: List<(Int, Int)>) -> List<(Int, Int)> {
  var joined = List<(Int, Int)>()
  for (low, high) in stretches.sorted() {
    if edit joined.last() is some(last) and low <= last.1 {
      last.1 = max(last.1, high)
    } else {
      joined.push((low, high))
    }
  }

  joined
}
