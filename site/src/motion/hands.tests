import math
import random
import ../paper/designs { Design }
import ../paper/fish
import ../paper/pattern { Cut, cut }
import ../paper/samples { any_strip_width }
import ../paper/stamps { Settings, Stamp }
import ./elastic
import ./rig { Rig }
import ./sheet { Room, arrange, throw_at_glass }

fn drag(id: Int, x: F64, y: F64, across: F64, down: F64) -> Finger {
  Finger { id, start: vec2(x, y), at: vec2(x + across, y + down) }
}

test "a pull on the tail is answered at the nose, by as much" {
  var it = Rig([])
  [hand, thread] = it.follow([drag(1, 125.0, 0.0, 30.0, 0.0)]) else panic("two pulls")
  expect (hand.toward - hand.spot.home - vec2(30.0, 0.0)).length() < 0.01
  expect thread.spot.home.x < -115.0
  expect (thread.toward - thread.spot.home - vec2(-30.0, 0.0)).length() < 2.0
}

test "a pull on the back is answered at the belly" {
  var it = Rig([])
  [_, thread] = it.follow([drag(1, 0.0, -80.0, 0.0, -20.0)]) else panic("two pulls")
  expect thread.spot.home.y > 50.0 and thread.toward.y > thread.spot.home.y + 15.0
}

test "the middle of the fish is drawn out from the glass, and an edge along it" {
  var it = Rig([])
  [hand, nose, tail] = it.follow([drag(1, -20.0, 0.0, 30.0, -40.0)]) else panic("three pulls")
  expect hand.height == lift + 75.0
  expect nose.toward == nose.spot.home and tail.toward == tail.spot.home
  expect it.follow([drag(2, 125.0, 0.0, 30.0, -40.0)])[0].height == lift
}

test "the cut edge of half a fish is an edge too" {
  var it = Rig([cut([(0, -900), (0, 900)])])
  [hand, thread] = it.follow([drag(1, -2.0, 0.0, 30.0, 0.0)]) else panic("two pulls")
  expect hand.height == lift and thread.spot.home.x < -115.0
}

test "a slanting cut leaves an edge too, and its thread is across the fish from it" {
  var it = Rig([cut([(-600, -900), (600, 900)])])
  pulls = it.follow([drag(1, -2.0, 2.0, 25.0, -17.0)])
  expect pulls.size == 2 and pulls[0].height == lift
  thread = pulls[1]
  expect thread.spot.home.x < -50.0 and (thread.toward - thread.spot.home).length() > 25.0
}

// A place in the body, and one on each side of it that's beyond the fish. The cut through them may
// be straight, or as sharp as a right angle.
fn any_bite(edit dice: random.Rng) -> List<Vec2<F64>> {
  bend = vec2(dice.float() * 110.0 - 80.0, dice.float() * 50.0 - 25.0)
  heading = dice.float() * math.tau
  ends = [heading, heading + math.pi * (0.5 + dice.float())].map(
    angle => bend + vec2(angle.cos(), angle.sin()) * 260.0
  )
  [ends[0], bend, ends[1]]
}

test "whatever is cut off, a pull on the new edge is answered from the other side" (seed: u64) {
  set_time_limit(120s)
  var dice = random.new(seed)
  bite = any_bite(edit dice)
  cuts = [Cut.through(bite) else panic("a bite has some length")]
  paper = Paper(cuts)
  var it = Rig(cuts)
  end = bite[dice.below(2) * 2]
  across = (end - bite[1]).normalize_or_zero().perpendicular()
  for id in 1..=20 {
    // The edge has the fish on one side of it, and a loose piece on the other.
    place = bite[1].mix(end, F64(id) / 40.0)
    outward = [across, -across].first_where(way => {
      it.sheet.mesh.anchor_at(place - way * 3.0, it.sheet.hanging_piece, paper) is not none
        and it.sheet.mesh.anchor_at(place + way * 3.0, it.sheet.hanging_piece, paper) is none
    })

    way = outward else continue
    if fish.outline.any(point => (point.mm() - place).length() < 10.0) { continue }
    start = place - way * 3.0
    pulls = it.follow([Finger { id, start, at: start + way * 30.0 }])
    expect pulls.size == 2 and pulls[0].height == lift
    (hand, thread) = (pulls[0], pulls[1])
    expect (thread.spot.home - hand.spot.home).dot(way) < 0.0
    expect (thread.toward - thread.spot.home).dot(way) < -5.0
  }
}

test "a hole in the middle isn't an edge, so rings with no center are still drawn out" {
  var it = Rig([cut([(-230, -30), (-170, -30), (-170, 30), (-230, 30), (-230, -30)])])
  expect it.follow([drag(1, -26.0, 0.0, 30.0, -40.0)])[0].height == lift + 75.0
}

test "a finger that misses the paper holds nothing, even once it's dragged over it" {
  var it = Rig([])
  expect it.follow([drag(1, 160.0, 0.0, 0.0, 0.0)]).is_empty()
  expect it.follow([drag(1, 160.0, 0.0, -100.0, 0.0)]).is_empty()
}

test "a new press takes hold afresh, even with no frame since the last one" {
  var it = Rig([])
  expect it.follow([drag(1, 125.0, 0.0, 0.0, 0.0)])[0].spot.home.x > 120.0
  expect it.follow([drag(2, -120.0, -8.0, 0.0, 0.0)])[0].spot.home.x < -115.0
}

test "two fingers need no thread, and it comes back when one lets go" {
  var it = Rig([])
  (tail, nose) = (drag(1, 125.0, 0.0, 30.0, 0.0), drag(2, -120.0, -8.0, -10.0, 0.0))
  expect it.follow([tail]).map(pull => pull.away is none) == [true, false]
  expect it.follow([tail, nose]).map(pull => pull.away is none) == [true, true]
  expect it.follow([nose]).map(pull => pull.away is none) == [true, false]
  expect it.follow([]).is_empty()
}

test "a loose piece is carried, and not stretched" {
  var it = Rig([cut([(620, -900), (620, 900)])])
  [hand] = it.follow([drag(1, 100.0, 0.0, 30.0, 0.0)]) else panic("one pull")
  expect not hand.spot.is_hanging
}

test "the stretch compares the distance between the holds with that on the flat sheet" {
  var it = Rig([])
  grips = it.hands.hold_open(0.0, 0.0).map(pull => pull.grip())
  arrange(edit it.sheet, home => vectors.Vec3.of(home * 1.25, 0.0))
  it.sheet.advance(0.0, grips, Room {})
  expect it.sheet.stretch().is_near(0.25, 1e-9)
  it.sheet.advance(0.0, grips[..1], Room {})
  expect it.sheet.stretch() == 0.0
}

test "the threads hold a net open, and can't do so with an uncut fish" {
  (design, least, most) = each((Design.net, 0.3, 0.55), (Design.plain, 0.0, 0.005))
  var it = Rig(design.pattern().cuts)

  // The threads sway, but the air is still.
  for _ in 0..90 {
    pulls = it.hands.hold_open(1.0 / 60.0, 1.0)
    it.sheet.advance(1.0 / 60.0, pulls.map(pull => pull.grip()), Room {})
  }

  expect least <= it.sheet.stretch() < most
}

// Has the threads hold the fish open in the breeze, as the page does, and then let it go.
fn Rig.stretch_and_let_go(edit self, frames: Int, frames_after: Int = 180) {
  @hold_open(frames, 1.0 / 30.0)
  for _ in 0..frames_after { _ = @play(1.0 / 30.0, []) }
}

// How many patches are still on edge, or turned over.
fn Rig.folded_patches(self) -> Size {
  @sheet.mesh.patches.count(patch => elastic.shape_of(patch, @sheet.positions).normal().z < 0.5)
}

test "the carp's front fin comes back once it's let go" {
  set_time_limit(120s)
  var it = Rig(Design.carp.pattern().cuts)
  it.stretch_and_let_go(90)
  expect it.folded_patches() == 0
}

test "every design unfolds again, however long it was held open" {
  set_time_limit(240s)
  var it = Rig(Design.all[each(0..Design.all.size)].pattern().cuts)
  it.stretch_and_let_go(each(15, 45, 100, 160, 240))
  expect it.folded_patches() == 0
}

test "any rows that are stamped along the fish unfold again" {
  set_time_limit(240s)
  var dice = random.new(u64(each(0..16)))
  (from, to) = (vec2(-80.0, dice.float() * 40.0 - 20.0), vec2(dice.float() * 50.0, 0.0))
  stamp = [Stamp.slits, Stamp.scales][dice.below(2)]
  var it = Rig(stamp.cuts(from, to, any_strip_width(edit dice)))
  it.stretch_and_let_go(30 + dice.below(120))
  expect it.folded_patches() == 0
}

test "five seconds after it's let go, the glass stops the carp as if it had never been pulled" {
  set_time_limit(120s)
  var it = Rig(Design.carp.pattern().cuts)
  if each(false, true) { it.stretch_and_let_go(90, frames_after: 150) }
  expect it.sheet.positions.all(position => position.z >= 0.0)
  expect throw_at_glass(edit it.sheet) == 0.0
}
