// An uncut fish stretches by less than half a percent, wherever and however it's pulled.
import random
import vectors { Vec2, vec2 }
import ../paper/fish
import ../paper/pieces { Paper }
import ../paper/ways
import ./hands { Finger, Hands }
import ./sheet { Room, Sheet, hang, whereabouts }

// The most that the page's reading showed, and the most that the paper itself grew between a hand
// and its thread. Both are fractions.
data Strain { reading: F64 = 0.0, paper: F64 = 0.0 }

// The fingers jump to their places at once, which is the hardest that a player can pull.
fn yank(fingers: [Finger]) -> Strain {
  var sheet = hang([]), strain = Strain {}
  var hands = Hands(Paper([]), sheet.mesh, sheet.hanging_piece)
  grips = hands.follow(fingers, sheet).map(pull => pull.grip())
  expect grips.size >= 2
  way = ways.shortest(sheet.mesh.place_of(grips[0].anchor), sheet.mesh.place_of(grips[1].anchor))
  for _ in 0..15 {
    sheet.advance(1.0 / 30.0, grips, Room { breeze: 1.0 })
    strain.reading = max(strain.reading, sheet.stretch())
    strain.paper = max(strain.paper, traced_length(way, sheet) / ways.length_of(way) - 1.0)
  }

  strain
}

// How long a line has become that was drawn on the flat sheet, following it over every bend.
fn traced_length(way: [Vec2<F64>], sheet: Sheet) -> F64 {
  var total = 0.0, last = whereabouts(sheet, way[0])
  for i in 1..way.size {
    steps = ((way[i] - way[i - 1]).length() / 3.0).to_int_clamped() + 1
    for step in 1..=steps {
      place = whereabouts(sheet, way[i - 1].mix(way[i], F64(step) / F64(steps)))
      total += (place - last).length()
      last = place
    }
  }

  total
}

fn outward(start: Vec2<F64>, distance: F64) -> Finger {
  Finger { id: 1, start, at: start + start.normalize_or_zero() * distance }
}

test "it doesn't stretch when it's pulled by the tip of a fin, a lip or the tail" {
  (x, y) = each(
    (-18.0, 82.0),
    (3.0, -75.0),
    (4.0, -81.0),
    (49.0, 62.0),
    (127.0, 67.0),
    (127.0, -67.0),
    (-128.0, -6.0),
  )

  strain = yank([outward(vec2(x, y), each(35.0, 300.0))])
  expect strain.reading < 0.005 and strain.paper < 0.005
}

test "it doesn't stretch when it's pulled outward, all the way around its edge" {
  set_time_limit(120s)
  strain = yank([outward(fish.outline[each(0..fish.outline.size / 4) * 4].mm(), 200.0)])
  expect strain.reading < 0.005 and strain.paper < 0.005
}

fn any_finger(id: Int, edit dice: random.Rng) -> Finger {
  start = fish.outline[dice.below(fish.outline.size)].mm()
  Finger { id, start, at: start + vec2(dice.float() - 0.5, dice.float() - 0.5) * 500.0 }
}

test "it doesn't stretch when any edge is pulled any way" (seed: u64) {
  set_time_limit(120s)
  var dice = random.new(seed)
  strain = yank([any_finger(1, edit dice)])
  expect strain.reading < 0.005 and strain.paper < 0.005
}

test "it doesn't stretch between several fingers, however near together" (seed: u64) {
  set_time_limit(120s)
  var dice = random.new(seed), fingers = List<Finger>()
  for id in 0..2 + dice.below(3) { fingers.push(any_finger(id, edit dice)) }
  expect yank(fingers).reading < 0.005
}

test "it doesn't stretch when its middle is drawn out from the glass" {
  strain =
    yank([Finger { id: 1, start: vec2(each(-80.0, -20.0, 20.0), 0.0), at: vec2(0.0, 150.0) }])
  expect strain.reading < 0.005 and strain.paper < 0.005
}

// Two fingers land side by side, and are 160 millimeters apart a tenth of a second later.
fn pinch_apart(center: Vec2<F64>, gap: F64, frame: Int) -> List<Finger> {
  apart = gap + (160.0 - gap) * min(F64(frame) / 6.0, 1.0)
  [-1, 1].map(side => Finger {
    id: side,
    start: center + vec2(F64(side) * gap / 2.0, 0.0),
    at: center + vec2(F64(side) * apart / 2.0, 0.0),
  })
}

test "it doesn't stretch between close fingers, whether or not it's been pulled before" {
  set_time_limit(120s)
  center = each(vec2(-80.0, -10.0), vec2(-60.0, 20.0), vec2(-20.0, 0.0))
  gap = each(1.0, 2.0, 3.0, 5.0, 10.0)
  var sheet = hang([])
  var hands = Hands(Paper([]), sheet.mesh, sheet.hanging_piece)
  for _ in 0..2 {
    sheet.advance(1.5, hands.follow([], sheet).map(pull => pull.grip()), Room { breeze: 1.0 })
    for frame in 0..15 {
      grips = hands.follow(pinch_apart(center, gap, frame), sheet).map(pull => pull.grip())
      sheet.advance(1.0 / 60.0, grips, Room { breeze: 1.0 })
      expect grips.size == 2 and sheet.stretch() < 0.005
    }
  }
}
