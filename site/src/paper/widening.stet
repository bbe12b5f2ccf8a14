// Widen bridges. This picks the order in which thin bridges are mended, and which mends to keep.
// mends.stet makes one try at one bridge, out of the small closings in bites.stet.
import ./backlog { Backlog }
import ./bites { Workpiece }
import ./bridges { Bridge }
import ./mends
import ./pattern { Cut }
import ./pieces { Paper }
import ./sizes { PrintSize }

// What would have to be done to mend a bridge that's left.
pub table Hindrance    | cost: Str {
  joining_a_piece      | "join a loose piece back on"
  changing_another_cut | "disturb another cut"
}

pub data Widened { cuts: List<Cut>, hindrances: List<Hindrance> }

pub fn widen(cuts: [Cut], size: PrintSize) -> Widened {
  // No piece is joined back on, or set loose.
  claim Paper(result.cuts).pieces.count() == Paper(cuts).pieces.count()

  var now = cuts.list(), paper = Paper(cuts)
  count = paper.pieces.count()

  // It only ends when a fresh start changes nothing, as a second press would be.
  loop {
    invariant Paper(now).pieces.count() == count

    var widened = Pass(now, paper, size).mend_all()
    if widened.cuts == now { return widened }

    // Roundings can add up to opening a loop. That's rare, and counting after each mend is slow.
    var after = Paper(widened.cuts)
    if after.pieces.count() != count {
      widened = Pass(now, paper, size, pieces_to_keep: count).mend_all()
      if widened.cuts == now { return widened }
      after = Paper(widened.cuts)
      if after.pieces.count() != count { panic("the pieces were counted after the last mend") }
    }

    (now, paper) = (widened.cuts, after)
  }
}

// In a dense crowd, much the same long mend can be tried and undone for one bridge after another,
// which takes minutes. So once this many tracks have been put back, mends may spread at once.
const most_undone = 20_000

// One pass over the thin bridges that some cuts have.
type Pass {
  cuts: List<Cut>,
  work: Workpiece,
  backlog: Backlog,

  // If this is given, the pieces are counted after each mend, which is undone unless they match.
  pieces_to_keep: Size?,
  tracks_undone: Int = 0,
}

fn Pass.new(
  take cuts: List<Cut>,
  paper: Paper,
  size: PrintSize,
  pieces_to_keep: Size? = none,
) -> Pass {
  (work, thin) = bites.prepare(cuts, paper, size)
  Pass { cuts, work, backlog: thin, pieces_to_keep }
}

type Outcome = mended | hindered(Hindrance)

// One mend can make way for another, so those that fail are tried again.
fn Pass.mend_all(take self) -> Widened {
  loop {
    var hindrances = List<Hindrance>(), has_mended = false
    for pair in @backlog.in_order() {
      // A bridge that's left stays in the pair's list, so it's passed over.
      var bridges_left = 0
      while @work.bridges_of(pair).get(bridges_left) is some(bridge) {
        match @mend(copy bridge) {
          :mended => has_mended = true
          :hindered(hindrance) => {
            hindrances.push_unique(hindrance)
            bridges_left += 1
          }
        }
      }

      if bridges_left == 0 { @backlog.cross_off(pair) }
    }

    if not has_mended { return Widened { cuts: @remains(), hindrances } }
  }
}

// Keeps the first way to mend a bridge that works. If none does, no cut changes.
fn Pass.mend(edit self, bridge: Bridge) -> Outcome {
  var ways = mends.ways_to_mend(bridge, @work.tracks)
  for edit way in ways {
    if not way.may_spread and @tracks_undone > most_undone { continue }
    if way.carry_out(edit @work, @backlog) and @has_kept_pieces() { return :mended }
    @work.undo(way.changes)
    @tracks_undone += way.changes.before.size
  }

  :hindered(
    if ways.any(it => it.has_met_border) { :joining_a_piece } else { :changing_another_cut }
  )
}

fn Pass.has_kept_pieces(self) -> Bool {
  @pieces_to_keep is none or Paper(@remains()).pieces.count() == @pieces_to_keep
}

// A short leftover has gone already, unless it's holding a piece apart.
fn Pass.remains(self) -> List<Cut> { @work.tracks.remains_of(@cuts, _ => true) }
