// The stretches of tracks that part one piece from another. Closing any of one would join them.
import vectors { Vec2 }
import ./pieces { Paper }
import ./steps { Step, hair }
import ./tracks { Tracks }

// Each stretch is between two stops.
pub type Borders { by_track: List<List<(Int, Int)>> }

// `paper` is what these tracks leave.
pub fn Borders.new(tracks: Tracks, paper: Paper) -> Borders {
  var by_track = List.filled(tracks.all.size, List<(Int, Int)>())
  for rim in paper.rims {
    beyond = rim.beyond else continue
    if paper.pieces.group_of[rim.shard] >= paper.pieces.group_of[beyond] { continue }
    for track in tracks.near(rim.from, rim.to) {
      whole = tracks.all[track].whole
      if whole.distance_to(rim.from) < hair and whole.distance_to(rim.to) < hair {
        by_track[track].push(whole.stops_around(rim.from, rim.to))
      }
    }
  }

  Borders { by_track }
}

// The stops between which a track can be closed around a place, or none if that's on a border.
pub fn Borders.room_at(self, place: Vec2<F64>, track: Size, whole: Step) -> (Int, Int)? {
  (below, above) = whole.stops_around(place, place)
  var lowest = whole.stop_of(whole.from), highest = whole.stop_of(whole.to)
  for (low, high) in @by_track[track] {
    if low <= below and above <= high { return none }
    if high <= below { lowest = max(lowest, high) } else { highest = min(highest, low) }
  }

  (lowest, highest)
}

pub fn Borders.run_along(self, step: Step, track: Size, whole: Step) -> Bool {
  @by_track[track].any(((low, high)) => low < whole.stop_of(step.to) and whole.stop_of(step.from) < high)
}
