// An uncut fish stretches by less than half a percent, wherever and however it's pulled.
import random
import vectors { Vec2, vec2 }
import ../paper/fish
import ../paper/pieces { Paper }
import ../paper/ways
import ../picture/light
import ./hands { Finger }
import ./rig { Rig }
import ./sheet { Grip, Sheet, hold_on, whereabouts }

// The most that the page's reading showed, and the most that the paper itself grew between a hand
// and its thread. Both are fractions.
data Strain { reading: F64 = 0.0, paper: F64 = 0.0 }

// The fingers jump to their places at once, which is the hardest that a player can pull.
fn yank(fingers: [Finger]) -> Strain {
  var rig = Rig([]), strain = Strain {}
  grips = rig.follow(fingers).map(pull => pull.grip())
  expect grips.size >= 2
  way = way_between(grips[0], grips[1], rig.sheet)
  for _ in 0..15 {
    _ = rig.play(1.0 / 30.0, fingers)
    strain.reading = max(strain.reading, rig.sheet.stretch())
    strain.paper = max(strain.paper, traced_length(way, rig.sheet) / ways.length_of(way) - 1.0)
  }

  strain
}

fn way_between(one: Grip, other: Grip, sheet: Sheet) -> List<Vec2<F64>> {
  ways.shortest(sheet.mesh.place_of(one.anchor), sheet.mesh.place_of(other.anchor))
}

// How long a line has become that was drawn on the flat sheet, following it over every bend.
fn traced_length(way: [Vec2<F64>], sheet: Sheet) -> F64 {
  var total = 0.0, last = whereabouts(sheet, way[0])
  for i in 1..way.size {
    steps = ((way[i] - way[i - 1]).length() / 3.0).to_int_clamped() + 1
    for step in 1..=steps {
      place = whereabouts(sheet, way[i - 1].mix(way[i], F64(step) / F64(steps)))
      total += (place - last).length()
      last = place
    }
  }

  total
}

fn outward(start: Vec2<F64>, distance: F64) -> Finger {
  Finger { id: 1, start, at: start + start.normalize_or_zero() * distance }
}

test "it doesn't stretch when it's pulled by the tip of a fin, a lip or the tail" {
  (x, y) = each(
    (-18.0, 82.0),
    (3.0, -75.0),
    (4.0, -81.0),
    (49.0, 62.0),
    (127.0, 67.0),
    (127.0, -67.0),
    (-128.0, -6.0),
  )

  strain = yank([outward(vec2(x, y), each(35.0, 300.0))])
  expect strain.reading < 0.005 and strain.paper < 0.005
}

test "it doesn't stretch when it's pulled outward, all the way around its edge" {
  set_time_limit(120s)
  strain = yank([outward(fish.outline[each(0..fish.outline.size / 4) * 4].mm(), 200.0)])
  expect strain.reading < 0.005 and strain.paper < 0.005
}

fn any_finger(id: Int, edit dice: random.Rng) -> Finger {
  start = fish.outline[dice.below(fish.outline.size)].mm()
  Finger { id, start, at: start + vec2(dice.float() - 0.5, dice.float() - 0.5) * 500.0 }
}

test "it doesn't stretch when any edge is pulled any way" (seed: u64) {
  set_time_limit(120s)
  var dice = random.new(seed)
  strain = yank([any_finger(1, edit dice)])
  expect strain.reading < 0.005 and strain.paper < 0.005
}

test "it doesn't stretch between several fingers, however near together" (seed: u64) {
  set_time_limit(120s)
  var dice = random.new(seed), fingers = List<Finger>()
  for id in 0..2 + dice.below(3) { fingers.push(any_finger(id, edit dice)) }
  expect yank(fingers).reading < 0.005
}

test "it doesn't stretch when its middle is drawn out from the glass" {
  strain =
    yank([Finger { id: 1, start: vec2(each(-80.0, -20.0, 20.0), 0.0), at: vec2(0.0, 150.0) }])
  expect strain.reading < 0.005 and strain.paper < 0.005
}

// Two fingers land side by side, and are 160 millimeters apart a tenth of a second later.
fn pinch_apart(center: Vec2<F64>, gap: F64, frame: Int) -> List<Finger> {
  apart = gap + (160.0 - gap) * min(F64(frame) / 6.0, 1.0)
  [-1, 1].map(side => Finger {
    id: side,
    start: center + vec2(F64(side) * gap / 2.0, 0.0),
    at: center + vec2(F64(side) * apart / 2.0, 0.0),
  })
}

test "it doesn't stretch between close fingers, whether or not it's been pulled before" {
  set_time_limit(120s)
  center = each(vec2(-80.0, -10.0), vec2(-60.0, 20.0), vec2(-20.0, 0.0))
  gap = each(1.0, 2.0, 3.0, 5.0, 10.0)
  var rig = Rig([])
  for _ in 0..2 {
    _ = rig.play(1.5, [])
    for frame in 0..15 {
      grips = rig.play(1.0 / 60.0, pinch_apart(center, gap, frame))
      expect grips.size == 2 and rig.sheet.stretch() < 0.005
    }
  }
}

// A finger that lands after this many steps of the simulation, and is dragged at once.
data Landing { step: Int, finger: Finger }

// Looks after every step, at where the held spots really are as well as at the reading.
fn expect_no_stretch(landings: [Landing], edit rig: Rig) {
  // Fingers of an earlier bunch are lifted first, since these may have the same ids.
  _ = rig.follow([])
  for step in 0..100 {
    grips = rig.play(1.0 / 480.0, landings.filter(it => it.step <= step).map(it => it.finger))
    sheet = rig.sheet
    expect sheet.stretch() < 0.005
    for i, one in grips {
      for other in grips[..i] {
        apart = one.anchor.blend(sheet.positions) - other.anchor.blend(sheet.positions)
        expect apart.length() <= ways.length_of(way_between(one, other, sheet)) * 1.005
      }
    }
  }
}

fn any_offset(spread: F64, edit dice: random.Rng) -> Vec2<F64> {
  vec2(dice.float() - 0.5, dice.float() - 0.5) * spread
}

fn expect_no_stretch_under_bunches(seed: u64) {
  var dice = random.new(seed), rig = Rig([])

  // The second bunch lands on paper that's still in motion from the first.
  for _ in 0..2 {
    spread = [2.0, 6.0, 12.0, 40.0][dice.below(4)]
    is_at_edge = dice.below(2) == 0
    sheet = rig.sheet
    patches = sheet.mesh.patches.filter(patch => (patch.weight < 0.99) == is_at_edge)
    center = light.project(hold_on(sheet, patches[dice.below(patches.size)]).blend(sheet.positions))
    landings = List.filled_by(2 + dice.below(9), id => {
      start = center + any_offset(spread, edit dice)
      finger = Finger { id, start, at: start + any_offset(500.0, edit dice) }
      Landing { step: if id < 2 { 0 } else { dice.below(60) }, finger }
    })

    expect_no_stretch(landings, edit rig)
  }
}

test "it doesn't stretch under a bunch of fingers, wherever and whenever they land" (seed: u64) {
  set_time_limit(120s)
  expect_no_stretch_under_bunches(seed)
}

test "it doesn't stretch under tight bunches that take dozens of corrections in one step" {
  expect_no_stretch_under_bunches(each(1102, 301_650, 301_733))
}

test "it doesn't stretch between any two spots that are under a millimeter apart" {
  set_time_limit(120s)
  spots = Paper([]).shards.map(shard => shard.middle())
  var pairs = 0
  for i, one in spots {
    for other in spots[..i] {
      if (one - other).length() >= 1.0 { continue }
      var rig = Rig([])
      away = (one - other).normalize_or_zero() * 80.0
      fingers = [
        Finger { id: 1, start: one, at: one + away },
        Finger { id: 2, start: other, at: other - away },
      ]
      expect_no_stretch(fingers.map(finger => Landing { step: 0, finger }), edit rig)
      pairs += 1
    }
  }

  expect pairs > 10
}
