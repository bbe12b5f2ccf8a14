// What the player is doing, and the steps that change it.
import vectors { Vec2 }
import ./motion/hands { Finger }
import ./toy { Handling }

// The page opens with the fish held open, to show what it can do.
pub var is_held_open = true
pub var fingers: List<Finger> = []

pub live handling: Handling = if @is_held_open { :held_open } else { :by_hand(@fingers) }

pub fn toggle_stretch() {
  drop_all()
  @is_held_open = not @is_held_open
}

pub fn press(id: Int, place: Vec2<F64>) {
  @is_held_open = false
  lift(id)
  @fingers.push(Finger { id, start: place, at: place })
}

pub fn move(id: Int, place: Vec2<F64>) {
  for edit finger in @fingers {
    if finger.id == id { finger.at = place }
  }
}

pub fn lift(id: Int) { @fingers.retain(finger => finger.id != id) }

pub fn drop_all() { @fingers = [] }

// A button that's let go in another window is never reported.
task drop_on_blur {
  loop {
    await Window.wait_for(["blur"])
    drop_all()
  }
}
