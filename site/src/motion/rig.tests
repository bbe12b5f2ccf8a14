// A fish with hands on it, for the tests that pull one as the page would.
import ../paper/pattern { Cut }
import ../paper/pieces { Paper }
import ./hands { Finger, Hands, Pull }
import ./sheet { Grip, Room, Sheet, hang }

pub data Rig { sheet: Sheet, hands: Hands, room: Room, is_uncut: Bool }

pub fn Rig.new(cuts: [Cut], breeze: F64 = 1.0) -> Rig {
  sheet = hang(cuts)
  hands = Hands(Paper(cuts), sheet.mesh, sheet.hanging_piece)
  Rig { sheet, hands, room: Room { breeze }, is_uncut: cuts.is_empty() }
}

// What these fingers and their threads would pull. The paper doesn't move yet.
pub fn Rig.follow(edit self, fingers: [Finger]) -> List<Pull> { @hands.follow(fingers, @sheet) }

// Lets these fingers pull for a time, and returns where the paper was held.
pub fn Rig.play(edit self, seconds: F64, fingers: [Finger]) -> List<Grip> {
  grips = @follow(fingers).map(pull => pull.grip())
  @sheet.advance(seconds, grips, @room)
  grips
}

// Has the threads hold the fish open, as Stretch it does, for some frames of this length.
pub fn Rig.hold_open(edit self, frames: Int, frame_seconds: F64) {
  for _ in 0..frames {
    grips = @hands.hold_open(frame_seconds, @room.breeze).map(pull => pull.grip())
    @sheet.advance(frame_seconds, grips, @room)
  }
}
