import math
import random
import ../paper/designs { Design }
import ../paper/pattern { Cut, cut }
import ../paper/pieces { Paper }

pub fn hang(cuts: [Cut]) -> Sheet {
  paper = Paper(cuts)
  Sheet(paper, Mesh(paper), pieces.largest(paper.measure_pieces()))
}

fn Sheet.anchor_at(self, x: F64, y: F64) -> Anchor {
  cell = ((x / cell_mm).floor().to_int_clamped(), (y / cell_mm).floor().to_int_clamped())
  patch = @mesh.patches.first_where(it => (it.cell.column, it.cell.row) == cell)
    else panic("there's no paper there")
  patch.anchor(vec2(x, y))
}

fn Sheet.place_of(self, x: F64, y: F64) -> Vec3<F64> { @anchor_at(x, y).blend(@positions) }

pub fn whereabouts(sheet: Sheet, home: Vec2<F64>) -> Vec3<F64> { sheet.place_of(home.x, home.y) }

// The two ends are 230 millimeters apart while the fish lies flat.
fn Sheet.length(self) -> F64 { (@place_of(118.0, 0.0) - @place_of(-112.0, 0.0)).length() }

pub fn pull_ends(edit sheet: Sheet, distance: F64) {
  for frame in 0..60 {
    sheet.hold_ends(distance * min(F64(frame) / 30.0, 1.0), 1.0 / 60.0)
  }
}

fn Sheet.hold_ends(edit self, distance: F64, seconds: F64) {
  nose = Grip { anchor: @anchor_at(-112.0, 0.0), hand: vec3(-112.0 - distance / 2.0, 0.0, 20.0) }
  tail = Grip { anchor: @anchor_at(118.0, 0.0), hand: vec3(118.0 + distance / 2.0, 0.0, 20.0) }
  @advance(seconds, [nose, tail], Room {})
}

fn Sheet.wait(edit self, seconds: F64) { @advance(seconds, [], Room {}) }

// The mean tilt of the middle of the body.
fn Sheet.body_tilt(self) -> F64 {
  body = @mesh.patches.filter(it => -10 <= it.cell.column < 4 and -6 <= it.cell.row < 6)
  math.sum_of(body, patch => @tilt_of(patch)) / F64(body.size)
}

pub fn mean_strain(sheet: Sheet) -> F64 {
  total = math.sum_of(sheet.mesh.patches, patch => {
    shape = elastic.shape_of(patch, sheet.positions)
    max((shape.across.length() - cell_mm).abs(), (shape.down.length() - cell_mm).abs()) / cell_mm
  })

  total / F64(sheet.mesh.patches.size)
}

// Puts each node where `pose` says, given its place on the flat sheet.
pub fn arrange(edit sheet: Sheet, pose: fn(Vec2<F64>) -> Vec3<F64>) {
  sheet.positions = sheet.mesh.nodes.map(node => pose(node.home))
}

// A place on a patch's own paper, where a hand could hold it.
pub fn hold_on(sheet: Sheet, patch: mesh.Patch) -> Anchor {
  patch.anchor(sheet.paper.shards[patch.shards[0]].middle())
}

// Puts the paper where it comes to rest in still air.
pub fn float_flat(edit sheet: Sheet) { arrange(edit sheet, home => Vec3.of(home, hover)) }

// Sends the paper at the glass with no hand on it, and returns the least z that any of it reaches.
pub fn throw_at_glass(edit sheet: Sheet) -> F64 {
  sheet.velocities.fill(vec3(0.0, 0.0, -400.0))
  var lowest = F64.infinity()
  for _ in 0..240 {
    sheet.wait(step_seconds)
    for position in sheet.positions { lowest = min(lowest, position.z) }
  }

  lowest
}

test "the average tilt is the hanging piece's angle to the glass" {
  var sheet = hang([cut([(600, -900), (600, 900)])])
  arrange(edit sheet, home => vec3(home.x * 0.8, home.y, min(home.x, 60.0) * 0.6))
  expect sheet.mean_tilt().is_near(36.87, 0.01)
}

test "the stretch is measured around the hook of a fin, since straightening it stretches nothing" {
  var sheet = hang([])
  grips = [(-21.0, 81.0), (-21.0, 1.0)].map(((x, y)) => {
    Grip { anchor: sheet.anchor_at(x, y), hand: vec3(x, y, 0.0) }
  })

  // These are 80 millimeters apart, and 83.5 by way of the fin's root at (-32, 58). The curve of
  // its edge adds a little to that.
  sheet.advance(0.0, grips, Room {})
  arrange(edit sheet, home => Vec3.of(home * 1.04, 0.0))
  expect sheet.stretch() == 0.0
  arrange(edit sheet, home => Vec3.of(home * 1.5, 0.0))
  expect 120.0 / 84.0 < 1.0 + sheet.stretch() < 120.0 / 83.5
  _ = sheet.flatten(0.0)
  expect sheet.stretch() == 0.0
}

test "a hold on a loose piece doesn't count as stretching the fish" {
  var sheet = hang([cut([(620, -900), (620, 900)])])
  pull_ends(edit sheet, 120.0)
  expect sheet.length() > 300.0 and sheet.stretch() == 0.0
}

test "uncut paper hardly stretches, however far its ends are pulled, and stays flat" {
  distance = each(40.0, 400.0)
  var sheet = hang([])
  pull_ends(edit sheet, distance)
  expect 229.0 < sheet.length() < 231.0

  // It wobbles for a moment from being lifted off the glass.
  sheet.hold_ends(distance, 0.4)
  for _ in 0..10 {
    sheet.hold_ends(distance, 0.1)
    expect sheet.body_tilt() < 5.0
  }
}

test "a net opens because its strips tilt, and not because the paper stretches" {
  var sheet = hang(Design.net.pattern().cuts)
  pull_ends(edit sheet, 120.0)
  expect sheet.length() > 300.0
  expect sheet.body_tilt() > 40.0
  expect mean_strain(sheet) < 0.005
}

test "strips tilt further as the pull grows" {
  tilts = [0.0, 25.0, 60.0, 100.0].map(distance => {
    var sheet = hang(Design.net.pattern().cuts)
    pull_ends(edit sheet, distance)
    sheet.body_tilt()
  })

  for i in 1..tilts.size { expect tilts[i] > tilts[i - 1] + 3.0 }
}

test "slits that run along the pull don't open" {
  var sheet = hang([-140, -70, 0, 70, 140].map(y => cut([(-600, y), (200, y)])))
  pull_ends(edit sheet, 120.0)
  expect sheet.length() < 231.0
}

test "a net that's let go springs past its length, and then settles" {
  var sheet = hang(Design.net.pattern().cuts)
  pull_ends(edit sheet, 120.0)
  sheet.wait(0.4)
  expect sheet.length() < 220.0
  sheet.wait(4.0)
  expect sheet.length().is_near(230.0, 4.0)
  expect sheet.positions.all(position => position.z >= 0.0)
}

test "a loose piece falls to the sill, and the fish stays up" {
  var sheet = hang([cut([(620, -900), (620, 900)])])
  sheet.wait(3.0)
  expect sheet.place_of(-50.0, 0.0).y.abs() < 1.0
  expect sheet.place_of(100.0, 0.0).y > 45.0
  expect sheet.positions.all(position => position.y <= 120.0)
}

test "a scrap falls flat through still air, even while the fish is being pulled" {
  var sheet = hang([cut([(-400, -400), (-300, -400), (-300, -300), (-400, -300), (-400, -400)])])
  scrap = sheet.mesh.patches.first_where(it => it.piece != sheet.hanging_piece) else panic("none")
  grips = [-112.0, 118.0].map(x => {
    Grip { anchor: sheet.anchor_at(x, 0.0), hand: vec3(x * 1.2, 0.0, 20.0) }
  })

  sheet.advance(0.7, grips, Room {})
  expect sheet.positions[scrap.corners[0]].y > 10.0
  expect sheet.tilt_of(scrap) < 1.0
}

test "a scrap that's thrown stays in the window, and comes to rest facing the room" {
  var sheet = hang([cut([(0, 0), (60, 0), (60, 50), (0, 0)])])
  scrap = sheet.mesh.patches.first_where(it => it.piece != sheet.hanging_piece) else panic("none")
  grip = Grip { anchor: scrap.anchor(vec2(3.0, 1.0)), hand: vec3(600.0, -300.0, 20.0) }
  sheet.advance(0.2, [grip], Room {})
  sheet.wait(6.0)
  place = grip.anchor.blend(sheet.positions)
  expect place.x.abs() <= 220.0 and 108.0 < place.y <= 120.0
  expect sheet.tilt_of(scrap) < 15.0
}

test "flattening puts every piece back in its place" {
  var sheet = hang([cut([(620, -900), (620, 900)])])
  sheet.wait(1.0)
  expect not sheet.flatten(0.01)
  _ = sheet.flatten(1.0)
  expect sheet.flatten(0.01)
  expect (sheet.place_of(100.0, 0.0) - vec3(100.0, 0.0, 0.0)).length() < 0.05
}

test "a fish that was pulled, and then laid flat to be cut, ripples against the glass" {
  var sheet = hang(Design.net.pattern().cuts)
  pull_ends(edit sheet, 90.0)
  for _ in 0..300 { _ = sheet.flatten(1.0 / 60.0) }
  for _ in 0..120 {
    sheet.advance(1.0 / 60.0, [], Room { breeze: 1.0 })
    expect sheet.positions.all(position => position.z >= 0.0)
  }
}

test "however the five seconds after a pull are spent, the glass then stops the fish" {
  set_time_limit(120s)
  var dice = random.new(u64(each(0..8)))
  var sheet = hang(Design.all[dice.below(Design.all.size)].pattern().cuts)
  pull_ends(edit sheet, dice.float() * 120.0)
  for _ in 0..10 {
    if dice.below(2) == 0 { sheet.wait(0.5) } else { _ = sheet.flatten(0.5) }
  }

  expect throw_at_glass(edit sheet) == 0.0
}
