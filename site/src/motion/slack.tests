// A piece that isn't pulled doesn't twist, however it's been cut.
import random
import vectors { vec2, vec3 }
import ../paper/pattern { Cut, cut }
import ../paper/samples { any_path, any_tool }
import ../paper/stamps { Settings }
import ./sheet { Grip, Room, Sheet, float_flat, hang, hold_on }

// The tail is cut off, so there's always a loose piece.
fn any_cuts(edit dice: random.Rng) -> List<Cut> {
  var cuts: List<Cut> = [cut([(620, -900), (620, 900)])]
  for _ in 0..2 {
    path = any_path(240.0, edit dice, size: 4)
    cuts += any_tool(edit dice, may_be_pull: true).cuts(path, Settings {})
  }

  cuts
}

// Holds the fish in two or three places. Each hand is up to `reach` from the paper that it holds.
fn any_grips(sheet: Sheet, reach: F64, edit dice: random.Rng) -> List<Grip> {
  hanging = sheet.mesh.patches.filter(patch => patch.piece == sheet.hanging_piece)
  List.filled_by(2 + dice.below(2), _ => {
    anchor = hold_on(sheet, hanging[dice.below(hanging.size)])
    drag = vec3(dice.float() - 0.5, dice.float() - 0.5, 0.0) * reach
    Grip { anchor, hand: anchor.blend(sheet.positions) + drag }
  })
}

test "a loose piece moves just the same, whether or not the fish is pulled" {
  set_time_limit(120s)
  var dice = random.new(u64(each(0..12)))
  cuts = any_cuts(edit dice)
  var left_alone = hang(cuts), pulled = hang(cuts)
  room = Room { breeze: 1.0 }
  left_alone.advance(0.4, [], room)
  pulled.advance(0.4, any_grips(pulled, 200.0, edit dice), room)
  for i, node in pulled.mesh.nodes {
    if node.piece == pulled.hanging_piece { continue }
    expect (pulled.positions[i] - left_alone.positions[i]).length() < 0.001
  }
}

test "paper that's held, but not pulled, stays flat" {
  set_time_limit(120s)
  var dice = random.new(u64(each(0..12)))
  var sheet = hang(any_cuts(edit dice))
  float_flat(edit sheet)
  sheet.advance(0.5, any_grips(sheet, 0.0, edit dice), Room {})
  expect sheet.mean_tilt() < 0.01
}
