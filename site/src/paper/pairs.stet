// Keeps track of which tracks have to be searched for thin bridges between them.
import ./bridges { sound_gap }
import ./closing { most_swing }
import ./sizes { PrintSize }
import ./steps { Step }
import ./tracks { Tracks }

// Two tracks, with the earlier first. They're the same if a track may be too near itself.
pub type Pair = (Size, Size)

// The cuts give way in the order that they were made, so that few do for one that then goes itself.
pub fn in_order(pairs: Set<Pair>) -> List<Pair> { pairs.keys().sorted_by(it => (it.1, it.0)) }

// Adds each pair whose bridges may have changed, now that part of a track has been closed.
pub fn add_affected(
  edit pairs: Set<Pair>,
  track: Size,
  closed: Step,
  tracks: Tracks,
  size: PrintSize,
) {
  // A way between any two tracks nearby may have crossed what's closed, and be a bridge now.
  // `closed` is rounded, and the cut itself may have been swung the other way, which is two swings.
  around = tracks.within(sound_gap(size) + 2 * most_swing, closed)
  for i, later in around {
    for earlier in around[..i + 1] { pairs.add((earlier, later)) }
  }

  // What's left may have swung nearer to a neighbor, anywhere along the track. The track itself
  // never moves, so that's just one swing.
  for other in tracks.within(sound_gap(size) + most_swing, tracks.all[track].whole) {
    pairs.add((min(track, other), max(track, other)))
  }
}
