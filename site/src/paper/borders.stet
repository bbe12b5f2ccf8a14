// The stretches of tracks that part one piece from another. Closing any of one would join them.
import vectors { Vec2 }
import ./closing
import ./pieces { Paper }
import ./steps { Step, hair }
import ./tracks { Tracks }

// Each stretch is between two stops.
pub type Borders { by_track: List<List<(Int, Int)>> }

// `paper` is what these tracks leave.
pub fn Borders.new(tracks: Tracks, paper: Paper) -> Borders {
  var by_track = List.filled(tracks.all.size, List<(Int, Int)>())
  for rim in paper.rims {
    beyond = rim.beyond else continue
    if paper.pieces.group_of[rim.shard] >= paper.pieces.group_of[beyond] { continue }
    for track in tracks.near(rim.from, rim.to) {
      whole = tracks.all[track].whole
      if whole.distance_to(rim.from) < hair and whole.distance_to(rim.to) < hair {
        by_track[track].push(whole.stops_around(rim.from, rim.to))
      }
    }
  }

  Borders { by_track }
}

// The stops between which a track can be closed around a place, or none if that's on a border.
pub fn Borders.room_at(self, place: Vec2<F64>, track: Size, whole: Step) -> (Int, Int)? {
  (below, above) = whole.stops_around(place, place)
  var lowest = whole.stop_of(whole.from), highest = whole.stop_of(whole.to)
  for (low, high) in @by_track[track] {
    if low <= below and above <= high { return none }
    if high <= below { lowest = max(lowest, high) } else { highest = min(highest, low) }
  }

  (lowest, highest)
}

pub fn Borders.run_along(self, step: Step, track: Size, whole: Step) -> Bool {
  @by_track[track].any(
    ((low, high)) => low < whole.stop_of(step.to) and whole.stop_of(step.from) < high
  )
}

// Call this once a track's steps have changed from `before`. Swinging a step by a hair can move a
// shallow crossing by millimeters, and a border that ends there grows to reach it.
pub fn Borders.follow(edit self, track: Size, before: [Step], tracks: Tracks) {
  swung = tracks.all[track]

  // Two tracks that have both been swung can cross from this far apart.
  for number in tracks.within(2 * closing.most_swing, swung.whole) {
    if number == track or (@by_track[track].is_empty() and @by_track[number].is_empty()) {
      continue
    }

    other = tracks.all[number]
    @grow(
      track,
      stops_met(before, other.steps, swung.whole),
      stops_met(swung.steps, other.steps, swung.whole),
    )
    @grow(
      number,
      stops_met(other.steps, before, other.whole),
      stops_met(other.steps, swung.steps, other.whole),
    )
  }
}

fn stops_met(own: [Step], others: [Step], whole: Step) -> List<F64> {
  own.flat_map(step => others.flat_map(other => closing.stops_met(step, other, whole)))
}

fn Borders.grow(edit self, track: Size, old_stops: [F64], new_stops: [F64]) {
  for stop in old_stops {
    moved = new_stops.min_by(it => (it - stop).abs().ordered_bits()) else return
    if moved != stop and @by_track[track].any(((low, high)) => F64(low) <= stop <= F64(high)) {
      (low, high) = (min(stop, moved).floor(), max(stop, moved).ceil())
      @by_track[track].push_unique((low.to_int_clamped(), high.to_int_clamped()))
    }
  }
}
