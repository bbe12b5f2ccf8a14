// One try at mending a thin bridge. Its first bite leaves new ends, and may uncover bridges that
// the cut was hiding, so it goes on biting until none of those is thin.
import ./backlog { Backlog }
import ./bites { Workpiece }
import ./bridges { Bank, Bridge }
import ./changes { Changes }
import ./pairs { Pair }
import ./pattern { Point }
import ./steps
import ./tracks { Tracks }

pub type Mend {
  target: Bridge,
  first_bank: Bank,

  // Whether it may go on to part two cuts that had no thin bridge between them.
  pub readonly may_spread: Bool,
  pub readonly changes: Changes = Changes {},
  pub readonly has_met_border: Bool = false,
}

// From best to worst. Backing away from a third cut as well can close a long stretch, so spreading
// is the last resort.
pub fn ways_to_mend(target: Bridge, tracks: Tracks) -> List<Mend> {
  banks = banks_in_turn(target, tracks, Changes {})
  [false, true].flat_map(may_spread => {
    banks.map(first_bank => Mend { target, first_bank, may_spread })
  })
}

// A cut that's already giving way goes on doing so, and two ends of it take turns. Otherwise the
// later goes first.
fn banks_in_turn(bridge: Bridge, tracks: Tracks, changes: Changes) -> List<Bank> {
  [bridge.one, bridge.other].sorted_by(bank => {
    here = tracks.cut_at(bank.center())
    made_at = if here.size == 1 { changes.ends.position(Point.nearest(bank.from)) } else { none }
    (made_at is none, made_at else 0, -Int(here[0]))
  })
}

// Returns false if it gets stuck, and the caller then has to undo its changes.
pub fn Mend.carry_out(edit self, edit work: Workpiece, backlog: Backlog) -> Bool {
  if not @bite(copy @first_bank, copy @target, edit work) { return false }

  while not @changes.unchecked.is_empty() {
    for pair in pairs.in_order(@changes.unchecked) {
      if not @clear(pair, edit work, backlog) { return false }
      @changes.unchecked.swap_remove(pair)
    }

    // That can uncover bridges too, and so give the loop more to check.
    if @changes.unchecked.is_empty() { work.drop_short_leftovers(edit @changes) }
  }

  true
}

// Bites at the bridges between two tracks, until none is left that this mend has to see to.
fn Mend.clear(edit self, pair: Pair, edit work: Workpiece, backlog: Backlog) -> Bool {
  loop {
    bridge = work.bridges_of(pair).first_where(it => @must_clear(it, backlog.has(pair), work))
      else return true
    if not @may_spread
        and not backlog.are_partners(work.tracks.all[pair.0], work.tracks.all[pair.1]) {
      return false
    }

    banks = banks_in_turn(bridge, work.tracks, @changes)
    if not @bite(banks[0], bridge, edit work) and not @bite(banks[1], bridge, edit work) {
      return false
    }
  }
}

fn Mend.bite(edit self, bank: Bank, bridge: Bridge, edit work: Workpiece) -> Bool {
  bite = work.bite(bank, bridge.width, edit @changes)
  if bite == :on_border { @has_met_border = true }
  bite == :taken
}

// A mend has to clear the bridges that it has made, and what's left of its target. Others that were
// there before have their own turn, if their pair is in the backlog.
fn Mend.must_clear(self, bridge: Bridge, is_in_backlog: Bool, work: Workpiece) -> Bool {
  if @may_stop_at(bridge, is_in_backlog, work) { return false }
  not is_in_backlog or @starts_at_own_end(bridge) or @lies_along_target(bridge)
}

// In millimeters between their centers. A bridge that's this near to the target is just the target
// again, moved back by a bite or two.
const same_place_mm = 1.0

// A mend may stop at a bridge that no bite can reach, as where a strip leads on between two loose
// pieces. But it has to have got somewhere, and mustn't have made a thinner bridge than it mended.
fn Mend.may_stop_at(self, bridge: Bridge, is_in_backlog: Bool, work: Workpiece) -> Bool {
  is_elsewhere = (bridge.middle().center() - @target.middle().center()).length() > same_place_mm
  is_no_worse = is_in_backlog or bridge.width >= @target.width
  is_elsewhere and is_no_worse and work.is_pinned(bridge.one) and work.is_pinned(bridge.other)
}

fn Mend.starts_at_own_end(self, bridge: Bridge) -> Bool {
  [bridge.one, bridge.other].any(bank => @changes.ends.has(Point.nearest(bank.from)))
}

// In millimeters. Rounding can swing a strip's banks by a tenth, and this allows twice that.
const same_line_mm = 0.2

// If the target is a strip, the rest of it is still on the line down its middle.
fn Mend.lies_along_target(self, bridge: Bridge) -> Bool {
  line = @target.middle()
  steps.distance(bridge.middle().center(), line.from, line.to) < same_line_mm
}
