import ./pattern { Point, cut }
import ./pieces { Paper }

test "rows of slits lie across the drag, staggered, and end at the stamp's breadth" {
  cuts = Stamp.slits.cuts(vec2(-40.0, 0.0), vec2(-25.0, 0.0), Settings { spacing: 10, breadth: 80 })
  expect cuts == [
    cut([(-400, -275), (-400, 275)]),
    cut([(-300, -400), (-300, -40)]),
    cut([(-300, 40), (-300, 400)]),
  ]
}

test "scales bow the way that the stamp was dragged" {
  settings = Settings { spacing: 10, breadth: 60 }
  [right] = Stamp.scales.cuts(vec2(0.0, 0.0), vec2(5.0, 0.0), settings) else panic("one scale")
  expect right.points[7] == Point { x: 80, y: 0 }
  [up] = Stamp.scales.cuts(vec2(0.0, 0.0), vec2(0.0, -5.0), settings) else panic("one scale")
  expect up.points[7] == Point { x: 0, y: -80 }
}

test "a slit that leaves by a corner of the outline, or reaches across to a fin, is kept" {
  corner = fish.outline.first_where(it => it.y > 500 and -200 < it.x < 0) else panic("no belly")
  expect not fish.may_be_severed_by(cut([(corner.x, 400), (corner.x, 600)]))
  expect not fish.may_be_severed_by(cut([(-280, 400), (-280, 780)]))
  expect fish.may_be_severed_by(cut([(-280, 400), (-280, 900)]))
  expect fish.may_be_severed_by(cut([(620, -240), (620, 240)]))
}

test "a click stamps something too" {
  here = vec2(-30.0, 0.0)
  expect each(Stamp.slits, Stamp.scales, Stamp.rings, Stamp.spiral)
      .cuts(here, here, Settings {}).size
    > 0
}

test "a stamp that misses the fish makes no cuts" {
  stamp = each(Stamp.slits, Stamp.scales, Stamp.rings, Stamp.spiral)
  expect stamp.cuts(vec2(200.0, 0.0), vec2(240.0, 0.0), Settings {}).is_empty()
}

type Millimeters = Int where -150 <= it <= 150

fn place(at: (Millimeters, Millimeters)) -> Vec2<F64> { vec2(F64(at.0), F64(at.1) / 2.0) }

test "one stamp of slits, scales or rings leaves a fresh fish in one piece" (
  stamp: Stamp,
  from: (Millimeters, Millimeters),
  to: (Millimeters, Millimeters),
  settings: Settings,
) {
  if stamp == :spiral { return }
  expect Paper(stamp.cuts(place(from), place(to), settings)).pieces.count() == 1
}
