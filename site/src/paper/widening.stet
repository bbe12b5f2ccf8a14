// Mends thin bridges by closing cuts, a bite at a time. A bite leaves new ends, and may uncover
// bridges that the cut was hiding. A mend goes on until none of those is thin, or else is undone.
import vectors { Vec2 }
import ./borders { Borders }
import ./bridges { Bank, Body, Bridge, Width, sound_gap, sound_mm, sound_width }
import ./closing
import ./pattern { Cut, Point }
import ./pieces { Paper }
import ./sizes { PrintSize }
import ./steps { Step, hair }
import ./tracks { Tracks }

// What would have to be done to mend a bridge that's left.
pub table Hindrance    | cost: Str {
  joining_a_piece      | "join a loose piece back on"
  changing_another_cut | "disturb another cut"
}

pub data Widened { cuts: List<Cut>, hindrances: List<Hindrance> }

pub fn widen(cuts: [Cut], size: PrintSize) -> Widened {
  // No piece is joined back on, or set loose.
  claim Paper(result.cuts).pieces.count() == Paper(cuts).pieces.count()

  var now = cuts.list(), paper = Paper(cuts)
  count = paper.pieces.count()

  // It only ends when a fresh start changes nothing, as a second press would be.
  loop {
    invariant Paper(now).pieces.count() == count

    var widened = Mender(now, paper, size).mend_all(now)
    if widened.cuts == now { return widened }

    // Roundings can add up to opening a loop. That's rare, and counting after each mend is slow.
    var after = Paper(widened.cuts)
    if after.pieces.count() != count {
      widened = Mender(now, paper, size).mend_all(now, pieces_to_check: count)
      if widened.cuts == now { return widened }
      after = Paper(widened.cuts)
      if after.pieces.count() != count { panic("the pieces were counted after the last mend") }
    }

    (now, paper) = (widened.cuts, after)
  }
}

// How many stops past a bridge to close. Small bites close no more than they have to, and the last
// leaves a tenth of a millimeter to spare, as printed.
fn bite_size(width: Width, size: PrintSize) -> Int {
  wanted = sound_width + 1 - width
  size.on_fish(if wanted <= 6 { wanted } else { 4 })
}

// In a dense crowd, much the same long mend can be tried and undone for one bridge after another,
// which takes minutes. So once this many tracks have been put back, mends may spread at once.
const most_undone = 20_000

// Two tracks, with the earlier first.
type Pair = (Size, Size)

// The cuts give way in the order that they were made, so that few do for one that then goes itself.
fn in_order(pairs: Set<Pair>) -> List<Pair> { pairs.keys().sorted_by(it => (it.1, it.0)) }

type Mender {
  tracks: Tracks,
  body: Body,
  size: PrintSize,

  // The pairs that had a thin bridge to begin with, and may still have one.
  thin_pairs: Set<Pair>,

  // Each two cuts that met at one of those bridges, both ways round.
  partners: Set<(Int, Int)>,

  // A track may only be closed if every cut along it had a thin bridge.
  may_close: List<Bool>,
  borders: Borders,

  mend: Mend = Mend {},
  tracks_undone: Int = 0,
}

// The mend that's under way.
data Mend {
  // What each track that it has changed had before.
  before: Map<Size, List<Step>> = Map(),

  // The ends that it has made or uncovered, from the oldest.
  ends: Set<Point> = Set(),

  // The pairs whose bridges may have changed since they were looked at.
  unchecked: Set<Pair> = Set(),
  has_met_border: Bool = false,
}

fn Mender.new(cuts: [Cut], paper: Paper, size: PrintSize) -> Mender {
  (tracks, body) = (Tracks(cuts), Body(paper))
  var thin_pairs = Set<Pair>(), thin_cuts = Set<Size>(), partners = Set<(Int, Int)>()
  for pair in tracks.pairs(sound_gap(size)) {
    for bridge in bridges.between(pair.0, pair.1, tracks, body, size) {
      thin_pairs.add(pair)
      here = tracks_at(bridge.one, tracks) + tracks_at(bridge.other, tracks)
      for track in here {
        thin_cuts.extend(tracks.all[track].cuts)
        for other in here {
          partners.add((first_cut_of(track, tracks), first_cut_of(other, tracks)))
        }
      }
    }
  }

  may_close = tracks.all.map(it => not it.is_edge() and it.cuts.all(cut => thin_cuts.has(cut)))
  Mender { borders: Borders(tracks, paper), tracks, body, size, thin_pairs, partners, may_close }
}

// The edge counts as cut -1.
fn first_cut_of(track: Size, tracks: Tracks) -> Int {
  tracks.all[track].cuts.first().map(it => Int(it)) else -1
}

fn middle_of(bank: Bank) -> Vec2<F64> { bank.from.mix(bank.to, 0.5) }

// In order, the tracks that are cut at the middle of a bank.
fn tracks_at(bank: Bank, tracks: Tracks) -> List<Size> {
  place = middle_of(bank)
  tracks.near(place, place).filter(track => {
    tracks.all[track].steps.any(step => step.distance_to(place) < hair)
  })
}

// One mend can make way for another, so those that fail are tried again.
fn Mender.mend_all(take self, cuts: [Cut], pieces_to_check: Size? = none) -> Widened {
  loop {
    var hindrances = List<Hindrance>(), has_mended = false
    for pair in in_order(@thin_pairs) {
      var failures = 0
      while @bridges_of(pair).get(failures) is some(bridge) {
        if @try_to_mend(copy bridge, cuts, pieces_to_check) is some(hindrance) {
          hindrances.push_unique(hindrance)
          failures += 1
        } else {
          has_mended = true
        }
      }

      if failures == 0 { @thin_pairs.swap_remove(pair) }
    }

    if not has_mended { return Widened { cuts: @remains_of(cuts), hindrances } }
  }
}

// A short leftover has gone already, unless it's holding a piece apart.
fn Mender.remains_of(self, cuts: [Cut]) -> List<Cut> { @tracks.remains_of(cuts, _ => true) }

fn Mender.bridges_of(self, pair: Pair) -> List<Bridge> {
  bridges.between(pair.0, pair.1, @tracks, @body, @size)
}

// Returns none if it's mended, and otherwise changes nothing.
fn Mender.try_to_mend(
  edit self,
  bridge: Bridge,
  cuts: [Cut],
  pieces_to_check: Size?,
) -> Hindrance? {
  @mend = Mend {}
  banks = @in_turn(bridge)

  // Backing away from a third cut as well can close a long stretch, so that's the last resort.
  for (bank, may_spread) in banks.map(it => (it, false)) + banks.map(it => (it, true)) {
    if not may_spread and @tracks_undone > most_undone { continue }
    if @bite(bank, bridge) and @follow_up(bridge, may_spread) {
      count = try pieces_to_check
      if Paper(@remains_of(cuts)).pieces.count() == count { return none }
    }

    for track, before in @mend.before { @tracks.set_steps(track, before) }
    @tracks_undone += @mend.before.size
    @mend = Mend { has_met_border: @mend.has_met_border }
  }

  if @mend.has_met_border { :joining_a_piece } else { :changing_another_cut }
}

// A cut that's already giving way goes on doing so, and two ends of it take turns. Otherwise the
// later goes first.
fn Mender.in_turn(self, bridge: Bridge) -> List<Bank> {
  [bridge.one, bridge.other].sorted_by(bank => {
    here = tracks_at(bank, @tracks)
    age = if here.size == 1 { @mend.ends.position(Point.nearest(bank.from)) } else { none }
    (age is none, age else 0, -Int(here[0]))
  })
}

// Mends each bridge that this mend has made, and what's left of the one that it began with.
fn Mender.follow_up(edit self, first: Bridge, may_spread: Bool) -> Bool {
  while not @mend.unchecked.is_empty() {
    for pair in in_order(@mend.unchecked) {
      while @bridges_of(pair).first_where(it => @is_own(it, pair, first)) is some(bridge) {
        cut_pair = (first_cut_of(pair.0, @tracks), first_cut_of(pair.1, @tracks))
        if not may_spread and not @partners.has(cut_pair) { return false }

        banks = @in_turn(bridge)
        if not @bite(banks[0], bridge) and not @bite(banks[1], bridge) { return false }
      }

      @mend.unchecked.swap_remove(pair)
    }

    if @mend.unchecked.is_empty() { @drop_short_leftovers() }
  }

  true
}

// Other bridges that were there before have their own turn, and needn't hold this mend up. Nor does
// one that no bite can reach, unless it's just the first one again, moved back a little.
fn Mender.is_own(self, bridge: Bridge, pair: Pair, first: Bridge) -> Bool {
  (place, banks) = (middle_of(bridge.middle()), [bridge.one, bridge.other])
  if (place - middle_of(first.middle())).length() > 1.0
      and (bridge.width >= first.width or @thin_pairs.has(pair))
      and banks.all(bank => @is_pinned(bank)) {
    return false
  }

  not @thin_pairs.has(pair)
    or banks.any(bank => @mend.ends.has(Point.nearest(bank.from)))
    or steps.distance(place, first.middle().from, first.middle().to) < 0.2
}

// Whether a bank is on the edge or on a border.
fn Mender.is_pinned(self, bank: Bank) -> Bool {
  tracks_at(bank, @tracks).any(number => {
    track = @tracks.all[number]
    track.is_edge() or @borders.room_at(middle_of(bank), number, track.whole) is none
  })
}

// Closes a little of all that's cut at one bank of a bridge, or returns false and closes none.
fn Mender.bite(edit self, bank: Bank, bridge: Bridge) -> Bool {
  here = tracks_at(bank, @tracks)
  if not here.all(track => @may_close[track]) { return false }

  before = here.map(track => copy @tracks.all[track].steps)
  for track in here {
    if @bite_track(track, bank, bite_size(bridge.width, @size)) { continue }
    for i, bitten in here { @tracks.set_steps(bitten, before[i]) }
    return false
  }

  true
}

fn Mender.bite_track(edit self, track: Size, bank: Bank, stops: Int) -> Bool {
  (whole, place) = (copy @tracks.all[track].whole, middle_of(bank))
  room = @borders.room_at(place, track, whole) else {
    @mend.has_met_border = true
    return false
  }

  here = @tracks.all[track].steps.filter(step => step.distance_to(place) < hair)
  lowest = max(room.0, whole.stop_of(here[0].from))
  highest = min(room.1, whole.stop_of(here[here.size - 1].to))

  // If no rounding fits at one length of bite, it often does at another. Beside a cut that it
  // crosses at a shallow angle, that can take a long one.
  (start, end) = whole.stops_around(bank.from, bank.to)
  for extra in [stops, stops + 1, stops + 2, stops - 1, 1, 10, 14, 20, 28, 40] {
    (low, high) = (max(start - extra, lowest), min(end + extra, highest))
    (from, to) = (closing.points_at(low, whole)[0], closing.points_at(high, whole)[0])
    if extra > stops + 2 and not (@is_crowded(from, track) and @is_crowded(to, track)) { break }
    rest = closing.without(low, high, track, @tracks, @size) else continue
    if rest.fit.keeps_pieces() {
      @close(track, rest.steps, from, to)
      return true
    }
  }

  false
}

// Whether a point on a track is too near any other.
fn Mender.is_crowded(self, point: Point, track: Size) -> Bool {
  reach = sound_mm / @size.scale()
  @tracks.near(point.mm(), point.mm(), reach: reach).any(other => {
    other != track and @tracks.all[other].steps.any(step => step.distance_to(point.mm()) <= reach)
  })
}

fn Mender.drop_short_leftovers(edit self) {
  for cut in Set.of(@mend.before.keys().flat_map(track => @tracks.all[track].cuts)) {
    for leftover in @tracks.leftovers_of(cut) {
      if not leftover.is_short() { continue }
      if leftover.remnants.any(it => @is_needed(it.track(), it.step)) { continue }
      for remnant in leftover.remnants {
        (track, step) = (remnant.track(), remnant.step)
        @close(track, @tracks.all[track].steps.filter(it => it != step), step.from, step.to)
      }
    }
  }
}

fn Mender.is_needed(self, track: Size, step: Step) -> Bool {
  not @may_close[track] or @borders.run_along(step, track, @tracks.all[track].whole)
}

// Leaves a track with these steps, now that it's closed between two points.
fn Mender.close(edit self, track: Size, take left: List<Step>, from: Point, to: Point) {
  before = copy @tracks.all[track].steps
  if not @mend.before.has(track) { @mend.before[track] = before }
  (old_ends, new_ends) = (ends_of(before), ends_of(left))
  @mend.ends.extend(old_ends.filter(it => not new_ends.has(it)))
  @mend.ends.extend(new_ends.filter(it => not old_ends.has(it)))
  @tracks.set_steps(track, left)
  @borders.follow(track, before, @tracks)

  // Ways across what's closed are no longer cut, and what's left may have swung a little.
  reach = sound_gap(@size)
  around = @tracks.within(reach + 2, Step { from, to })
  for i, later in around {
    for earlier in around[..i + 1] { @mend.unchecked.add((earlier, later)) }
  }

  for other in @tracks.within(reach + 1, @tracks.all[track].whole) {
    @mend.unchecked.add((min(track, other), max(track, other)))
  }
}

fn ends_of(all: [Step]) -> List<Point> { all.flat_map(step => [step.from, step.to]) }
