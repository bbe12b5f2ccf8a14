import vectors { vec2 }
import ./bridges { reading_of }
import ./faces { count_by_faces }
import ./measures {
  distance_to_path, expect_only_closed, is_on_paper, length_of, lost_places, places_along,
}
import ./pattern { cut }
import ./samples { FewCuts, any_stroke, awkward_cuts, crowded_cuts, layered_cuts, square, star }

fn taped(cuts: [Cut], path: [(F64, F64)]) -> List<Cut> {
  apply(cuts, path.map(((x, y)) => vec2(x, y))) else panic("the tape was refused")
}

test "a click splits a cut in its place in the order, and joins the tail back on" {
  cuts = [cut([(620, -400), (620, 400)]), cut([(630, 0), (900, 0)])]
  left = taped(cuts, [(62.0, 15.0)])
  expect left == [cut([(620, -400), (620, 125)]), cut([(620, 175), (620, 400)]), cuts[1]]
  expect count_by_faces(left) == 1 and reading_of(left) == "1.0 mm"
}

test "a quick drag closes all that it passes over, between its stops too" {
  cuts = [cut([(0, -200), (0, 200)]), square(100, -50, 100)]
  expect taped(cuts, [(-30.0, 0.0), (15.0, 0.0)]) == [
    cut([(0, -200), (0, -25)]),
    cut([(0, 25), (0, 200)]),
    cut([(100, -50), (200, -50), (200, 50), (100, 50), (100, 25)]),
    cut([(100, -25), (100, -50)]),
  ]
}

test "a leftover goes if it's under a millimeter long, or off the paper" {
  slit = [cut([(0, 0), (0, 100)])]
  expect taped(slit, [(0.0, 3.5)]) == [cut([(0, 0), (0, 10)]), cut([(0, 60), (0, 100)])]
  expect taped(slit, [(0.0, 3.4)]) == [cut([(0, 59), (0, 100)])]
  expect taped([cut([(620, -400), (620, 0)])], [(62.0, -25.0), (62.0, 0.0)]).is_empty()
}

test "cuts that the tape misses stay as they were, even if they're short or off the paper" {
  others = [cut([(300, 0), (300, 3)]), cut([(620, -400), (620, -300)]), cut([(26, -50), (26, 50)])]
  expect taped(others[..] + [cut([(0, -20), (0, 20)])], [(0.0, 0.0)]) == others
}

test "tape that only covers a cut beyond the edge closes nothing" {
  cuts = [cut([(620, -400), (620, 0)])]
  expect taped(cuts, [(0.0, 0.0)]) == cuts and taped(cuts, [(62.0, -33.0)]) == cuts
}

test "tape closes a slanting cut however often it was made, and sets no sliver loose" {
  slope = cut([(0, 0), (301, 100)])
  crossing = [cut([(50, -100), (50, 100)]), cut([(100, -100), (100, 100)])]
  cuts = [slope, Cut { points: slope.points.reversed() }, slope][..] + crossing
  expect_taped(cuts, [vec2(20.0, 6.0)])
}

test "twenty clicks along a slanting cut leave the rest of it on its line" {
  (rise, start) = each((18, 6), (50, 17))
  ruled = [cut([(-1000, 0), (500, rise)])]
  var left = ruled.list()
  for click in 0..20 {
    left = taped(left, [(-100.0 + F64(click) * 2.5, F64(click * rise) / 600.0)])
    expect_only_closed(ruled, left)
  }

  expect left.map(it => it.points) == [cut([(-500, start), (500, rise)]).points]
}

// How far a new end may lie under the tape's edge, in millimeters. It can be rounded by 0.05 one
// way and 0.15 the other, which is under 0.16 in all. That's rare, so fixed inputs get less.
const usual_overlap = 0.12
const most_overlap = 0.16

fn expect_taped(cuts: [Cut], path: [Vec2<F64>], overlap: F64 = usual_overlap) {
  left = apply(cuts, path) else panic("the tape was refused")
  stroke = [path[0]][..] + path
  expect_only_closed(cuts, left)
  expect count_by_faces(left) <= count_by_faces(cuts)
  expect lost_places(cuts, left, place => distance_to_path(place, stroke) < 2.62).is_empty()
  for one in left {
    places = places_along(one)
    if length_of(places) == 0.0 { continue }
    expect places.all(it => distance_to_path(it, stroke) > 2.5 - overlap or not is_on_paper(it))
    expect cuts.has(one) or (length_of(places) > 0.9999 and fish.is_touched_by(one))
  }
}

test "tape closes just what it covers of crowded cuts, and sets nothing loose" (seed: u64) {
  set_time_limit(120s)
  cuts = each(crowded_cuts(seed), awkward_cuts(seed))
  expect_taped(cuts, any_stroke(cuts, seed), overlap: most_overlap)
}

// It's refused just when what's left would have a new piece.
fn expect_taped_or_refused(cuts: [Cut], stroke: [Vec2<F64>]) {
  left = leftovers(cuts, stroke) else panic("no new end was near enough")
  if count_by_faces(left) > count_by_faces(cuts) {
    expect apply(cuts, stroke) is none
  } else {
    expect_taped(cuts, stroke, overlap: most_overlap)
  }
}

test "tape closes just what it covers of any few cuts" (cuts: FewCuts, seed: u64) {
  set_time_limit(120s)
  expect_taped_or_refused(cuts, any_stroke(cuts, seed))
}

test "tape closes just what it covers of stamps on top of each other" {
  set_time_limit(120s)
  seed = u64(each(0..8))
  expect_taped(layered_cuts(seed), any_stroke(layered_cuts(seed), seed))
}

test "a cut along the edge is taped without shaving a sliver off" {
  seed = u64(each(627, 659, 945, 3999))
  expect_taped(awkward_cuts(seed), any_stroke(awkward_cuts(seed), seed))
}

test "two cuts that have been rounded onto one line both keep to where they were first cut" {
  (upper, lower) = (cut([(0, 0), (1000, 9)]), cut([(0, 0), (1000, 10)]))
  var left = [upper, lower].list()
  for click in 0..30 {
    left = taped(left, [(100.0 - F64(click) * 2.5, 1.0)])
    expect_only_closed([upper], left[..1])
    expect_only_closed([lower], left[1..])
  }

  expect left[0].points == left[1].points
}

test "tape is refused if no new end would be near to both of them" {
  points = cut([(0, 0), (100, 1)]).points
  cuts = [cut([(-100, 0), (900, 9)]), cut([(-900, -9), (200, 1)])].map(first => {
    Cut { points, origins: [Step { from: first.points[0], to: first.points[1] }] }
  })

  // At 5 mm along, those lie at 0.135 and -0.036 mm.
  expect apply(cuts, [vec2(2.5, 0.0)]) is none
  expect taped(cuts, [(0.0, 0.0), (10.0, 0.0)]).is_empty()
}

test "tape is refused if three cuts cross between the tenths, where any rounding frees a speck" {
  expect apply(star, [vec2(10.0, 3.0)]) is none
  expect_taped(star, [vec2(0.0, 0.0)])
}

test "tape is refused if a cut doubles back by a hair, where rounding closes off the sliver" {
  cuts = [cut([(0, 0), (0, 0)]), cut([(1, 1), (39, 1), (1291, 0), (0, 1)])]
  expect apply(cuts, any_stroke(cuts, 2)) is none
  expect_taped_or_refused(cuts, any_stroke(cuts, 2))
}

test "a diagonal cut's new end may take the farther rounding, to keep clear of its own way back" {
  cuts = [cut([(4, 1), (-743, 734), (4, 2)])]
  expect_taped(cuts, any_stroke(cuts, 2), overlap: most_overlap)
}
