// The cuts as they're being widened, and the bites that close a little of them at a time.
import ./backlog { Backlog }
import ./borders { Borders }
import ./bridges { Bank, Body, Bridge, Width, sound_mm, sound_width }
import ./changes { Changes }
import ./closing
import ./pairs { Pair }
import ./pattern { Cut, Point }
import ./pieces { Paper }
import ./sizes { PrintSize }
import ./steps { Step, hair }
import ./tracks { Remnant, Tracks }

pub type Workpiece {
  pub readonly tracks: Tracks,
  size: PrintSize,
  body: Body,
  borders: Borders,

  // For each track, whether the backlog lets it be closed.
  may_close: List<Bool>,
}

// `paper` is what these cuts leave.
pub fn prepare(cuts: [Cut], paper: Paper, size: PrintSize) -> (Workpiece, Backlog) {
  (tracks, body) = (Tracks(cuts), Body(paper))
  thin = Backlog(tracks, body, size)
  may_close = tracks.all.map(track => thin.may_close(track))
  (Workpiece { borders: Borders(tracks, paper), tracks, size, body, may_close }, thin)
}

pub fn Workpiece.bridges_of(self, pair: Pair) -> List<Bridge> {
  bridges.between(pair.0, pair.1, @tracks, @body, @size)
}

// Whether a bank is on the fish's edge or on a border, where no bite can be taken.
pub fn Workpiece.is_pinned(self, bank: Bank) -> Bool {
  @tracks.cut_at(bank.center()).any(number => {
    track = @tracks.all[number]
    track.is_edge() or @borders.room_at(bank.center(), number, track.whole) is none
  })
}

// A bite is `on_border` if it would join a loose piece back on. It's `refused` if it would close
// a cut that had no thin bridge, or if no rounding of what's left will do.
pub type Bite = taken | on_border | refused

// Closes a little of all that's cut at one bank of a bridge this wide, or else closes none of it.
pub fn Workpiece.bite(edit self, bank: Bank, width: Width, edit changes: Changes) -> Bite {
  here = @tracks.cut_at(bank.center())
  if not here.all(track => @may_close[track]) { return :refused }

  before = here.map(track => copy @tracks.all[track].steps)
  for track in here {
    bite = @bite_track(track, bank, usual_length(width, @size), edit changes)
    if bite == :taken { continue }
    for i, bitten in here { @tracks.set_steps(bitten, before[i]) }
    return bite
  }

  :taken
}

// In tenths of a millimeter as printed. Small bites close no more than they have to, but one that
// can finish the job may be a little longer, and leaves some width to spare for rounding.
const small_bite = 4
const longest_last_bite = 6
const spare_width = 1

// A bite's length is how many stops it closes on each side of its bank.
fn usual_length(width: Width, size: PrintSize) -> Int {
  wanted = sound_width + spare_width - width
  size.on_fish(if wanted <= longest_last_bite { wanted } else { small_bite })
}

// If no rounding fits at the usual length, one often does a stop or two away. Longer goes first,
// since that still does the job. Then comes the least bite that gets anywhere.
//
// Beside a cut that it crosses at a shallow angle, no rounding may fit until the two have parted.
// So the rest reach up to 4 mm, each about √2 times the last, to get there in a few tries.
fn lengths_to_try(usual: Int) -> [Int; 10] {
  [usual, usual + 1, usual + 2, usual - 1, 1, 10, 14, 20, 28, 40]
}

fn Workpiece.bite_track(
  edit self,
  track: Size,
  bank: Bank,
  usual: Int,
  edit changes: Changes,
) -> Bite {
  whole = copy @tracks.all[track].whole
  room = @borders.room_at(bank.center(), track, whole) else return :on_border
  here = @tracks.all[track].steps.filter(step => step.distance_to(bank.center()) < hair)
  lowest = max(room.0, whole.stop_of(here[0].from))
  highest = min(room.1, whole.stop_of(here[here.size - 1].to))

  (start, end) = whole.stops_around(bank.from, bank.to)
  for length in lengths_to_try(usual) {
    (low, high) = (max(start - length, lowest), min(end + length, highest))
    (from, to) = (closing.points_at(low, whole)[0], closing.points_at(high, whole)[0])

    // A long bite is only worth it while both of its ends are still too near another track.
    is_long = length > usual + 2
    if is_long and not (@is_crowded(from, track) and @is_crowded(to, track)) { break }

    rest = closing.without(low, high, track, @tracks, @size) else continue
    if rest.fit.keeps_pieces() {
      @close(track, Step { from, to }, rest.steps, edit changes)
      return :taken
    }
  }

  :refused
}

// Whether a point on a track is too near any other.
fn Workpiece.is_crowded(self, point: Point, track: Size) -> Bool {
  reach = sound_mm / @size.scale()
  @tracks.near(point.mm(), point.mm(), reach: reach).any(other => {
    other != track and @tracks.all[other].steps.any(step => step.distance_to(point.mm()) <= reach)
  })
}

// Closes what's too short to keep of each cut that has been changed.
pub fn Workpiece.drop_short_leftovers(edit self, edit changes: Changes) {
  for cut in Set.of(changes.before.keys().flat_map(track => @tracks.all[track].cuts)) {
    for leftover in @tracks.leftovers_of(cut) {
      if not leftover.is_short() or leftover.remnants.any(it => @is_needed(it)) { continue }
      for remnant in leftover.remnants {
        left = @tracks.all[remnant.track()].steps.filter(it => it != remnant.step)
        @close(remnant.track(), remnant.step, left, edit changes)
      }
    }
  }
}

// Whether it's part of a sound cut too, or holds a loose piece apart.
fn Workpiece.is_needed(self, remnant: Remnant) -> Bool {
  track = remnant.track()
  not @may_close[track] or @borders.run_along(remnant.step, track, @tracks.all[track].whole)
}

// Leaves a track with the steps that are `left`, now that it's `closed` between two points.
fn Workpiece.close(
  edit self,
  track: Size,
  closed: Step,
  take left: List<Step>,
  edit changes: Changes,
) {
  before = copy @tracks.all[track].steps
  changes.record(track, before, left)
  @tracks.set_steps(track, left)
  @borders.follow(track, before, @tracks)
  pairs.add_affected(edit changes.unchecked, track, closed, @tracks, @size)
}

// Borders that have grown stay so, which can only make later bites more careful.
pub fn Workpiece.undo(edit self, changes: Changes) {
  for track, before in changes.before { @tracks.set_steps(track, before) }
}
