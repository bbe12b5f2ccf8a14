// The window, with the canvas on which the fish is drawn.
import browser
import vectors { Vec2, vec2 }
import ./cuts
import ./motion/sheet { Room }
import ./paper/pattern { Cut, Pattern }
import ./paper/sizes { PrintSize }
import ./picture/camera { Camera }
import ./picture/marks
import ./picture/paint { Brush }
import ./studio
import ./toy { Scene, Toy }

pub var stretch_percent = 0
pub var tilt_degrees = 0

// The camera and the paper both glide to their places for the tool that's chosen.
live closeness_wanted = if studio.is_cutting { 1.0 } else { 0.0 }

pub view Stage() {
  <canvas
    id="stage"
    class={if studio.is_cutting { "cutting" } else if studio.is_pressed { "holding" } else { "" }}
    role="img"
    aria-label="A red paper fish with {cuts.current.cuts.size.with_noun("cut", "cuts")}"
    on.pointerdown={
      if event.button == 0 { studio.press(event.id, place_of(event), pixel_of(event)) }
    }
    on.pointermove={studio.move(event.id, place_of(event), pixel_of(event))}
    on.pointerup={studio.lift(event.id)}
    on.pointercancel={studio.cancel(event.id)}
    on.pointerleave={studio.leave()}
    on.mount={await animate(element)}
  ></canvas>
}

fn pixel_of(event: PointerEvent) -> Vec2<F64> { vec2(event.client_x, event.client_y) }

fn place_of(event: PointerEvent) -> Vec2<F64> {
  Camera { size: vec2(event.width, event.height), closeness: @closeness_wanted }.to_glass(
    vec2(event.x, event.y)
  )
}

// All that a flat fish's picture depends on. It isn't painted again until this changes.
data Still { camera: Camera, draft: List<Cut>, tape_path: List<Vec2<F64>>, print_size: PrintSize }

fn animate(canvas: HTMLCanvasElement) {
  brush = Brush(canvas.get_context("2d") else return)
  var shown = copy cuts.current, fish = toy.cut_out(shown.cuts)
  var camera = Camera { size: vec2(1.0, 1.0) }, painted: Still? = none
  var last_frame = await Window.next_frame()
  loop {
    now = await Window.next_frame()

    // A slow frame slows the paper down, or catching up would make the next one slower still.
    seconds = (now - last_frame).clamp(0.0, 34.0) / 1000.0
    last_frame = now
    if shown != cuts.current {
      shown = cuts.current
      fish = toy.cut_out(shown.cuts)
      painted = none
    }

    camera.size = vec2(F64(max(canvas.client_width, 1)), F64(max(canvas.client_height, 1)))
    camera.screen_density = window.device_pixel_ratio
    still = advance(edit fish, edit camera, seconds)
    if still is none or still != painted { show(toy.look(fish), brush, camera) }
    painted = still
  }
}

// Moves the paper and the camera on by a frame. Returns none unless the paper now lies flat.
fn advance(edit fish: Toy, edit camera: Camera, seconds: F64) -> Still? {
  // A press ends any glide at once, so that the paper is where the pointer takes it to be.
  is_calm = studio.prefers_stillness()
  glide = if studio.is_pressed or is_calm { 1.0 } else { seconds }
  camera.glide_to(@closeness_wanted, glide)
  if studio.is_cutting {
    if not toy.flatten(edit fish, glide) { return none }
    return Still {
      camera,
      draft: studio.draft,
      tape_path: studio.tape_path,
      print_size: cuts.print_size,
    }
  }

  frame = Camera { size: camera.size }.frame()
  room = Room { down: camera.down(), frame, breeze: if is_calm { 0.0 } else { 1.0 } }
  toy.play(edit fish, seconds, studio.handling, room)
  none
}

fn show(scene: Scene, brush: Brush, camera: Camera) {
  brush.begin(camera)
  brush.paint_shadow(scene.shadow)
  brush.paint_paper(scene.facets, camera)
  marks.paint_clips(brush, scene.clips)
  if studio.is_cutting {
    marks.paint_numbers(brush, cuts.loose_pieces, camera)
    marks.paint_bridges(brush, cuts.thin_bridges, camera)
    marks.paint_draft(brush, studio.draft)
    marks.paint_tape(brush, studio.tape_path)
  }

  @stretch_percent = (scene.stretch * 100.0).round().to_int_clamped()
  @tilt_degrees = scene.tilt.round().to_int_clamped()
}
