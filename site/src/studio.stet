// What the player is doing, and the steps that change it.
import vectors { Vec2 }
import ./cuts
import ./motion/hands { Finger }
import ./paper/stamps { Breadth, Settings, Spacing }
import ./paper/tools { Tool }
import ./toy { Handling }

// A click often slips a little, which would turn a stamp. So until a stamp's pointer is this many
// CSS pixels from where it was pressed, it counts as a click there.
const least_stamp_drag = 6.0

// A cut or a stroke of tape that's under way. It isn't made until its pointer is lifted. The path
// is on the glass, and the pixels are the window's.
data Stroke {
  pointer: Int,
  path: List<Vec2<F64>>,
  first_pixel: Vec2<F64>,
  last_pixel: Vec2<F64>,
  window_size: (Int, Int),
}

fn Stroke.path_for(self, chosen: Tool) -> [Vec2<F64>] {
  is_slip = (@last_pixel - @first_pixel).length() < least_stamp_drag
  if is_slip and chosen.stamp is not none { @path[..1] } else { @path }
}

pub var tool = Tool.pull
pub var settings = Settings {}

// The page opens with the fish held open, to show what it can do.
pub var is_held_open = not prefers_stillness()

// The fingers are listed by their pointers. A mouse is the same pointer at each press, and may be
// pressed twice between frames, so presses are numbered too.
var fingers = Map<Int, Finger>()
var presses = 0
var stroke: Stroke? = none
var hover: Vec2<F64>? = none

pub live is_cutting = @tool != :pull
pub live is_pressed = @stroke is not none or not @fingers.is_empty()
pub live handling: Handling = if @is_held_open { :held_open } else { :by_hand(@fingers.values()) }

// Where the tool would act: along the stroke that's under way, or else where a click would land.
fn aim() -> List<Vec2<F64>> {
  if @stroke is some(stroke) { return stroke.path_for(@tool).list() }
  if @hover is some(place) { [place] } else { [] }
}

// What lifting the pointer, or a click, would cut or tape over.
pub live draft = @tool.cuts(aim(), @settings)
pub live tape_path = if @tool == :tape { aim() } else { [] }

pub fn prefers_stillness() -> Bool { Window.matches_media("(prefers-reduced-motion: reduce)") }

pub fn choose(chosen: Tool) {
  @tool = chosen
  @is_held_open = false
}

pub fn set_spacing(spacing: Spacing) { @settings.spacing = spacing }

pub fn set_breadth(breadth: Breadth) { @settings.breadth = breadth }

pub fn toggle_stretch() {
  was_held_open = @is_held_open
  choose(:pull)
  @is_held_open = not was_held_open
}

pub fn press(id: Int, place: Vec2<F64>, pixel: Vec2<F64>) {
  @is_held_open = false
  cancel(id)
  if not @is_cutting {
    @presses += 1
    @fingers[id] = Finger { id: @presses, start: place, at: place }
  } else if @stroke is none {
    @stroke = Stroke {
      pointer: id,
      path: [place],
      first_pixel: pixel,
      last_pixel: pixel,
      window_size: Window.size(),
    }
  }
}

pub fn move(id: Int, place: Vec2<F64>, pixel: Vec2<F64>) {
  if edit @fingers.get(id) is some(finger) { finger.at = place }
  if edit @stroke is some(stroke) and stroke.pointer == id {
    stroke.path.push(place)
    stroke.last_pixel = pixel
  }

  @hover = place
}

pub fn lift(id: Int) {
  // The window only reports a new size at its next frame, and the pointer may be lifted first.
  if @stroke is some(stroke) and stroke.pointer == id and stroke.window_size == Window.size() {
    if @tool == :tape { cuts.tape_over(@tape_path) } else { cuts.add(@draft) }
  }

  cancel(id)
}

pub fn cancel(id: Int) {
  @fingers.retain((pointer, _) => pointer != id)
  if @stroke?.pointer == id { @stroke = none }
  leave()
}

pub fn leave() { @hover = none }

pub fn drop_all() {
  @fingers = Map()
  @stroke = none
  leave()
}

// A button that's let go in another window is never reported.
task drop_on_blur {
  loop {
    await Window.wait_for(["blur"])
    drop_all()
  }
}

// The glass moves under the pointer when the window changes, so a stroke would stray.
task drop_stroke_on_resize {
  loop {
    await Window.wait_for(["resize"])
    if @stroke is some(stroke) { cancel(stroke.pointer) }
  }
}
