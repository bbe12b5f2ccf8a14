import random
import vectors { Vec2, vec2 }
import ./bridges { bridges_of, reading_of }
import ./designs { Design }
import ./faces { count_by_faces }
import ./fish
import ./measures {
  distance_to_path, expect_only_closed, lost_places, path_of, places_along, scale_of,
}
import ./pattern { cut }
import ./samples {
  FewCuts, any_strip_width, awkward_cuts, crowded_cuts, layered_cuts, old_carp, restamped_cuts,
  square,
}
import ./stamps { Settings, Stamp }

fn comes_within(gap: F64, place: Vec2<F64>, one: Cut) -> Bool {
  distance_to_path(place, path_of(one)) < gap
}

// The rules that hold for any cuts. Returns the widened ones.
pub fn checked_widening(cuts: [Cut], size: PrintSize = :full) -> List<Cut> {
  Widened { cuts: left, hindrances } = widen(cuts, size)
  (before, after) = (bridges_of(cuts, size: size), bridges_of(left, size: size))
  expect_only_closed(cuts, left)
  expect count_by_faces(left) == count_by_faces(cuts)
  expect widen(left, size) == Widened { cuts: left, hindrances }
  expect hindrances.is_empty() == after.is_empty()
  if count_by_faces(cuts) == 1 { expect not hindrances.has(:joining_a_piece) }

  banks = before.flat_map(it => [it.one, it.other]).map(bank => bank.from.mix(bank.to, 0.5))
  sound = cuts.filter(one => not banks.any(place => comes_within(1e-6, place, one)))
  expect sound.all(one => left.has(one))
  left
}

// Everything that's closed was within 3 millimeters of `obstacle`, as printed.
fn expect_mended_near(obstacle: Cut, cuts: [Cut], size: PrintSize = :full) -> List<Cut> {
  (left, reach) = (checked_widening(cuts, size: size), 3.0 / scale_of(size))
  expect reading_of(left, size: size) == "OK"
  expect lost_places(cuts, left, place => comes_within(reach, place, obstacle)).is_empty()
  left
}

test "the later of two cuts gives way, by a little" {
  (upper, lower) = (cut([(620, -400), (620, 0)]), cut([(620, 15), (620, 400)]))
  expect checked_widening([upper, lower]) == [upper, cut([(620, 21), (620, 400)])]
  expect checked_widening([lower, upper]) == [lower, cut([(620, -400), (620, -6)])]
}

test "a bridge is widened to what's sound at the size that it's printed, and little more" {
  (upper, lower) = (cut([(620, -400), (620, 0)]), cut([(620, 25), (620, 400)]))
  (size, start) = each((PrintSize.full, 25), (PrintSize.three_quarters, 29), (PrintSize.half, 43))
  expect checked_widening([upper, lower], size: size) == [upper, cut([(620, start), (620, 400)])]
}

test "one widening makes any design sound at any size" {
  set_time_limit(240s)
  size = each(PrintSize.all)
  left = checked_widening(each(Design.all).pattern().cuts, size: size)
  expect reading_of(left, size: size) == "OK"
}

test "a cut that passes a notch in the edge becomes two" {
  left = expect_mended_near(Cut { points: fish.outline }, [cut([(350, 200), (350, 550)])])
  [upper, lower] = left else panic("two cuts")
  expect upper.points[0].y == 200 and upper.points[1].y >= 340
  expect lower.points[0].y <= 450 and lower.points[1].y == 550
}

test "a later cut that's split leaves a sound bridge between its own halves" {
  tip = cut([(-200, 0), (-each(1, 10, 19), 0)])
  left = expect_mended_near(tip, [tip, cut([(-each(0, 70), -200), (0, 0), (0, 200)])])
  expect left.size == 3 and left[0] == tip
}

test "a thin strip is closed all along, and no farther" {
  long = cut([(0, -200), (0, 200)])
  short = cut([(12, -100), (each(12, 13), 100)])
  expect checked_widening([long, short]) == [long]
  expect expect_mended_near(short, [short, long]).size == 3
}

test "of many close cuts, one stays if those that it was too near have gone" {
  hatch = List.filled_by(5, i => cut([(i * 12, -100), (i * 12, 100)]))
  expect checked_widening(hatch) == [hatch[0], hatch[2], hatch[4]]
}

test "a cut that's too near itself gives way at its later end" {
  corners = [(-400, 0), (0, 0), (0, 200), (-200, 200)]
  expect checked_widening([cut(corners[..] + [(-200, 8)])]) == [cut(corners[..] + [(-200, 21)])]
}

test "a bridge between two loose pieces stays, and so do the tails of their cuts" {
  other = square(-190, -100, 200)
  cuts = [each(square(-400, -100, 200), cut([(-195, 0), (-400, 0), (-300, 50), (-205, 0)])), other]
  expect widen(cuts, :full) == Widened { cuts: cuts.list(), hindrances: [:joining_a_piece] }
}

test "a strip is mended as far as the two loose pieces that it leads between" {
  left_piece = cut([(0, -300), (0, 100), (-100, 100), (-100, 0), (0, 0)])
  right_piece = cut([(10, -300), (10, 100), (110, 100), (110, 0), (10, 0)])
  left = checked_widening([left_piece, right_piece])
  expect not bridges_of(left).is_empty()
  expect bridges_of(left).all(it => min(it.one.from.y, it.one.to.y) >= 0.0)
}

test "the earlier cut gives way to a loose piece" {
  loop_cut = square(-400, -100, 200)
  expect checked_widening([cut([(-600, 0), (-410, 0)]), loop_cut])
    == [cut([(-600, 0), (-421, 0)]), loop_cut]
}

test "a tail is shortened right up to its loose piece, if that's enough" {
  fixed = square(0, -100, 200)
  left =
    expect_mended_near(fixed, [fixed, cut([(-5, 0), (-300, 0), (-21, 0), (-100, 80), (-300, 0)])])
  expect left[0] == fixed and left[1].points[0].x == -21
}

test "a cut that was made twice gives way both times" {
  (tip, slope) = (cut([(-200, 0), (-10, 0)]), cut([(-31, -200), (30, 200)]))
  expect expect_mended_near(tip, [tip, slope, slope]).size == 5
  expect expect_mended_near(slope, [slope, tip, slope]).size == 3
}

test "the later cut only backs away past a third if the earlier can't give way" {
  (later, sound) = (cut([(5, 15), (150, 15)]), cut([(-100, -100), (100, 100)]))
  piece = cut([(0, -200), (0, 200), (-300, 200), (-300, -200), (0, -200)])
  expect checked_widening([piece, later, sound]) == [piece, cut([(45, 15), (150, 15)]), sound]

  (earlier, slant) = (cut([(0, -200), (0, 200)]), cut([(-100, -400), (40, 100)]))
  left = expect_mended_near(later, [earlier, later, slant])
  expect left.ends_with([later, slant])
}

test "after too much has been undone, the later cut backs away past a third at once" {
  cuts = [cut([(0, -200), (0, 200)]), cut([(5, 15), (150, 15)]), cut([(-100, -400), (40, 100)])]
  var pass = Pass(cuts, Paper(cuts), :full)
  pass.tracks_undone = most_undone + 1
  left = pass.mend_all().cuts
  expect reading_of(left) == "OK" and count_by_faces(left) == count_by_faces(cuts)
  expect left.size == 3 and left[0] == cuts[0] and left[2] == cuts[2]
}

test "a bridge stays if mending it would change a cut that has none" {
  cuts = [cut([(620, 0), (620, 235)]), cut([(620, 0), (620, 230)])]
  expect widen(cuts, :full) == Widened { cuts: cuts.list(), hindrances: [:changing_another_cut] }
}

test "one widening mends the old carp, close to its edge" {
  expect count_by_faces(expect_mended_near(Cut { points: fish.outline }, old_carp())) == 1
}

test "of any two straight cuts the later gives way, and only near the earlier" (seed: u64) {
  set_time_limit(240s)
  var dice = random.new(seed)
  reach = [20, 60, 200][dice.below(3)]
  cuts = List.filled_by(2, _ => {
    cut(List.filled_by(2, _ => (dice.below(2 * reach) - reach, dice.below(80) - 40)))
  })

  expect expect_mended_near(cuts[0], cuts, size: each(PrintSize.all))[0] == cuts[0]
}

test "one widening mends any one stamp, and only near the edge or its other cuts" {
  set_time_limit(240s)
  var dice = random.new(u64(each(0..24)))
  (from, to) = (vec2(-80.0, dice.float() * 40.0 - 20.0), vec2(dice.float() * 60.0, 0.0))
  cuts = Stamp.all[dice.below(3)].cuts(from, to, any_strip_width(edit dice))
  size = each(PrintSize.all)
  (left, reach) = (checked_widening(cuts, size: size), 3.0 / scale_of(size))
  expect reading_of(left, size: size) == "OK"
  for one in cuts {
    others = cuts.filter(it => it != one) + [Cut { points: fish.outline }]
    expect lost_places([one], left, place => others.any(it => comes_within(reach, place, it)))
      .is_empty()
  }
}

test "a mend that's counted is kept only if it leaves as many pieces as there were" {
  cuts = old_carp()
  expect Pass(cuts, Paper(cuts), :full, pieces_to_keep: 1).mend_all() == widen(cuts, :full)
  expect Pass(cuts, Paper(cuts), :full, pieces_to_keep: 2).mend_all().cuts == cuts
}

test "widening keeps its rules for crowded cuts" (seed: u64) {
  set_time_limit(240s)
  _ = checked_widening(each(crowded_cuts(seed), awkward_cuts(seed)), size: each(PrintSize.all))
}

test "widening keeps its rules for any few cuts" (cuts: FewCuts) {
  set_time_limit(240s)
  _ = checked_widening(cuts, size: each(PrintSize.all))
}

test "widening keeps its rules for stamps on top of each other" {
  set_time_limit(240s)
  _ = checked_widening(layered_cuts(u64(each(0..8))), size: each(PrintSize.all))
}

// What one pass gives, with no count of the pieces to fall back on.
fn once(cuts: [Cut]) -> Widened { Pass(cuts, Paper(cuts), :full).mend_all() }

test "borders follow the shallow crossings of a stamp that's made again, so one pass joins nothing" {
  set_time_limit(240s)
  cuts = restamped_cuts(u64(each(15, 39, 63, 91)))
  expect Paper(once(cuts).cuts).pieces.count() == Paper(cuts).pieces.count()
}

test "a cut gives way even where it hugs one that it crosses" {
  set_time_limit(240s)
  expect not widen(restamped_cuts(u64(each(57, 101, 201))), :full).hindrances
    .has(:changing_another_cut)
}
