import ./pattern { Cut, cut }
import ./samples { old_carp, square }

pub fn bridges_of(cuts: [Cut], size: PrintSize = :full) -> List<Bridge> {
  find(Tracks(cuts), Paper(cuts), size)
}

pub fn reading_of(cuts: [Cut], size: PrintSize = :full) -> Text {
  thinnest(bridges_of(cuts, size: size)).map(width => width_text(width)) else "OK"
}

fn expect_middle(bridge: Bridge, one: Vec2<F64>, other: Vec2<F64>) {
  middle = bridge.middle()
  expect (middle.from.min(middle.to) - one).length() < 1e-9
  expect (middle.from.max(middle.to) - other).length() < 1e-9
}

test "the gap between two cuts is a thin bridge from 0.1 to 1.9 millimeters" {
  upper = cut([(620, -400), (620, 0)])
  [bridge] = bridges_of([upper, cut([(620, 15), (620, 400)])]) else panic("one bridge")
  expect_middle(bridge, vec2(62.0, 0.75), vec2(62.0, 0.75))
  expect [0, 1, 15, 19, 20].map(y => reading_of([upper, cut([(620, y), (620, 400)])]))
    == ["OK", "0.1 mm", "1.5 mm", "1.9 mm", "OK"]
}

test "wedges, overshoots and nicks aren't bridges" {
  expect reading_of([]) == "OK"
  expect reading_of([cut([(-400, -20), (0, 20)]), cut([(-400, 20), (0, -20)])]) == "OK"
  expect reading_of([cut([(0, -200), (0, 200)]), cut([(-200, 0), (5, 0)])]) == "OK"
  expect reading_of([cut([(620, -400), (620, -233)])]) == "OK"
}

test "a width is exact, and is rounded down" {
  upright = cut([(0, -200), (0, 0)])
  expect reading_of([upright, cut([(12, 16), (200, 200)])]) == "OK"
  expect reading_of([upright, cut([(14, 14), (200, 200)])]) == "1.9 mm"

  // These ends are 2, 1.98 and 0.02 millimeters from the slope.
  slope = cut([(-400, -300), (400, 300)])
  expect [(-12, 16), (-13, 15), (1, 1)].map(end => reading_of([slope, cut([end, (-120, 160)])]))
    == ["OK", "1.9 mm", "<0.1 mm"]
}

test "a bridge is measured as it's printed, and exactly" {
  (end, readings) = each(
    ((0, 1), ["0.1 mm", "<0.1 mm", "<0.1 mm"]),
    ((0, 20), ["OK", "1.5 mm", "1.0 mm"]),
    ((0, 30), ["OK", "OK", "1.5 mm"]),
    ((0, 39), ["OK", "OK", "1.9 mm"]),
    ((24, 32), ["OK", "OK", "OK"]),

    // These are 2.663 and 2.668 millimeters, on either side of what 75% prints as 2.
    ((15, 22), ["OK", "1.9 mm", "1.3 mm"]),
    ((6, 26), ["OK", "OK", "1.3 mm"]),

    // This is 1.487 millimeters. If it were rounded first, 75% of it would read as 1.0.
    ((10, 11), ["1.4 mm", "1.1 mm", "0.7 mm"]),
  )

  cuts = [cut([(0, -200), (0, 0)]), cut([end, (200, 200)])]
  expect PrintSize.all.map(size => reading_of(cuts, size: size)) == readings.map(it => Text(it))
}

test "an uncut fish has no thin bridge at any size" {
  expect reading_of([], size: each(PrintSize.all)) == "OK"
}

test "the strip between parallel cuts is a bridge all along, but for where it's cut" {
  pair = [cut([(0, -200), (0, 200)]), cut([(12, -100), (12, 100)])]
  [strip] = bridges_of(pair) else panic("one bridge")
  expect strip.width == 12
  expect_middle(strip, vec2(0.6, -10.0), vec2(0.6, 10.0))

  // Between these two crossings it's a loose piece.
  crossed = pair[..] + [cut([(-120, -70), (120, -30)]), cut([(-100, 40), (100, 40)])]
  [upper, lower] =
    bridges_of(crossed).sorted_by(it => it.one.from.y.ordered_bits()) else panic("two bridges")
  expect_middle(upper, vec2(0.6, -10.0), vec2(0.6, -5.0))
  expect_middle(lower, vec2(0.6, 4.0), vec2(0.6, 10.0))
}

test "a cut can come too near itself, or the edge" {
  expect reading_of([cut([(-400, 0), (0, 0), (0, 200), (-200, 200), (-200, 8)])]) == "0.8 mm"
  expect reading_of([cut([(350, 200), (350, 550)])]) == "1.0 mm"
  expect reading_of([cut([(620, -400), (620, 235)])]) == "0.5 mm"
}

test "a gap that's off the paper or in a loose piece doesn't count, but one between two does" {
  expect reading_of([cut([(620, -400), (620, -245)]), cut([(630, -400), (630, -100)])]) == "OK"
  expect reading_of([cut([(620, -400), (620, 400)]), cut([(630, 0), (900, 0)])]) == "OK"
  expect reading_of([cut([(620, -400), (620, 400)]), cut([(610, 0), (300, 0)])]) == "1.0 mm"
  expect reading_of([square(-400, -100, 200), square(-190, -100, 200)]) == "1.0 mm"
}

test "the old carp has six thin bridges" {
  expect bridges_of(old_carp()).size == 6 and reading_of(old_carp()) == "0.1 mm"
}
