// A fish that's let go hangs upright and unfolded again, and gets there by moving as paper does.
import math
import random
import vectors { Vec2, vec2 }
import ../paper/designs { Design }
import ../paper/pattern { Cut }
import ../paper/pieces { Paper }
import ../paper/samples { any_path, any_strip_width, any_tool }
import ../paper/shards { cell_mm }
import ../paper/stamps { Settings }
import ../picture/light
import ./elastic { Shape }
import ./hands { Finger }
import ./rig { Rig }
import ./sheet { hold_on }

const frame_rate = 30
const frame_seconds = 1.0 / F64(frame_rate)

// Plays one frame, in which an uncut fish doesn't stretch.
fn Rig.play_frame(edit self, fingers: [Finger]) {
  _ = @play(frame_seconds, fingers)
  if @is_uncut { expect @sheet.stretch() < 0.005 }
}

// Each path has a finger, which goes along it in `frames`, and stays at its end for `frames_held`.
fn Rig.pull(edit self, paths: [List<Vec2<F64>>], frames: Int, frames_held: Int) {
  for frame in 0..frames + frames_held {
    @play_frame(List.filled_by(paths.size, id => {
      path = paths[id]
      (leg, rest) = (frame * (path.size - 1) / frames, frame * (path.size - 1) % frames)
      at = if frame < frames {
        path[leg].mix(path[leg + 1], F64(rest) / F64(frames))
      } else {
        path[path.size - 1]
      }

      Finger { id, start: path[0], at }
    }))
  }

  @play_frame([])
}

fn Rig.shapes(self) -> List<Shape> {
  @sheet.mesh.patches
    .filter(patch => patch.piece == @sheet.hanging_piece)
    .map(patch => elastic.shape_of(patch, @sheet.positions))
}

// The most that `measure` gives for any node of the hanging piece.
fn Rig.most(self, measure: fn(Size) -> F64) -> F64 {
  var most = 0.0
  for i, node in @sheet.mesh.nodes {
    if node.piece == @sheet.hanging_piece { most = max(most, measure(i)) }
  }

  most
}

// How much longer the patches have become, on average, as a fraction.
fn Rig.growth(self) -> F64 {
  shapes = @shapes()
  math.sum_of(shapes, it => max(max(it.across.length(), it.down.length()) / cell_mm - 1.0, 0.0))
    / F64(shapes.size)
}

// Leaves the fish alone for ten seconds, and looks at it after every frame.
fn Rig.expect_to_unfold(edit self) {
  var ripple = 0.0
  for frame in 0..10 * frame_rate {
    before = copy @sheet.positions
    @play_frame([])
    speed = @most(i => (@sheet.positions[i] - before[i]).length()) / frame_seconds
    if frame >= 9 * frame_rate { ripple = max(ripple, speed) }
    expect @growth() < 0.005

    // Once the first whip of the release is over, nothing moves fast enough to seem to jump.
    if frame >= frame_rate * 3 / 2 { expect speed < 600.0 }
  }

  // All of it faces the room, is whole, and is within a sway of its place.
  expect @shapes().all(it => it.normal().z > 0.5 and it.across.x > 0.0)
  expect @shapes().all(it => it.across.cross(it.down).length().is_near(cell_mm * cell_mm, 0.2))
  expect @most(i => (@sheet.positions[i].xy() - @sheet.mesh.nodes[i].home).length()) < 20.0
  if @room.breeze > 0.0 { expect ripple > 15.0 }
}

const tail_over_head: List<Vec2<F64>> = [vec2(111.0, 64.0), vec2(-140.0, -100.0)]

const fin_around_tail: List<Vec2<F64>> = [
  vec2(-20.0, -76.0), vec2(100.0, -80.0), vec2(150.0, 0.0), vec2(100.0, 90.0), vec2(0.0, 110.0),
]

test "an uncut fish comes back from a pull that turns it over, however quick it is" {
  set_time_limit(600s)
  var it = Rig([])
  it.pull([each(tail_over_head, fin_around_tail)], each(6, 45), each(9, 30, 60))
  it.expect_to_unfold()
}

test "so does each design, and the net then opens as wide as ever" {
  set_time_limit(600s)
  design = each(Design.net, Design.carp, Design.whirlpool)
  (frames, frames_held) = each((6, 60), (45, 9))
  var it = Rig(design.pattern().cuts)
  it.pull([each(tail_over_head, fin_around_tail)], frames, frames_held)
  it.expect_to_unfold()
  if design != :net { return }

  it.hold_open(3 * frame_rate, frame_seconds)
  expect 0.25 < it.sheet.stretch() < 0.33
}

// Up to three fingers catch the fish wherever it is, and wander all over the window.
fn Rig.tangle(edit self, edit dice: random.Rng) {
  hanging = @sheet.mesh.patches.filter(patch => patch.piece == @sheet.hanging_piece)
  paths = List.filled_by(1 + dice.below(3), _ => {
    caught = hold_on(@sheet, hanging[dice.below(hanging.size)]).blend(@sheet.positions)
    [light.project(caught)][..] + any_path(500.0, edit dice)
  })

  @pull(paths, 2 + dice.below(45), dice.below(20))
}

// The second pull may catch the fish at any stage of coming back from the first.
fn expect_to_outlast_two_pulls(cuts: [Cut], edit dice: random.Rng) {
  var it = Rig(cuts, breeze: if dice.below(4) == 0 { 0.0 } else { 1.0 })
  it.tangle(edit dice)
  for _ in 0..dice.below(5 * frame_rate) { it.play_frame([]) }
  it.tangle(edit dice)
  it.expect_to_unfold()
}

test "every design comes back from any pulls, in a breeze or in still air" {
  set_time_limit(600s)
  seed = each(0..12)
  var dice = random.new(u64(seed))
  expect_to_outlast_two_pulls(Design.all[seed % Design.all.size].pattern().cuts, edit dice)
}

test "so does a fish with any cuts" {
  set_time_limit(600s)
  var dice = random.new(u64(each(100..110))), cuts = List<Cut>()
  for _ in 0..=dice.below(3) {
    tool = any_tool(edit dice, may_be_pull: true)
    cuts += tool.cuts(any_path(280.0, edit dice), any_strip_width(edit dice))
  }

  expect_to_outlast_two_pulls(cuts, edit dice)
}
