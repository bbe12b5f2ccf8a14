// The window, with the canvas on which the fish is drawn.
import browser
import vectors { Vec2, vec2 }
import ./motion/sheet { Room }
import ./paper/designs { Design }
import ./picture/camera { Camera }
import ./picture/marks
import ./picture/paint { Brush }
import ./studio
import ./toy

pub var stretch_percent = 0
pub var tilt_degrees = 0

pub view Stage() {
  <div class="window">
    <canvas
      id="stage"
      role="img"
      aria-label="A red paper fish"
      on.pointerdown={if event.button == 0 { studio.press(event.id, place_of(event)) }}
      on.pointermove={studio.move(event.id, place_of(event))}
      on.pointerup={studio.lift(event.id)}
      on.pointercancel={studio.lift(event.id)}
      on.mount={await animate(element)}
    ></canvas>
  </div>
}

fn place_of(event: PointerEvent) -> Vec2<F64> {
  Camera { size: vec2(event.width, event.height) }.to_glass(vec2(event.x, event.y))
}

fn animate(canvas: HTMLCanvasElement) {
  brush = Brush(canvas.get_context("2d") else return)
  var fish = toy.cut_out(Design.net.pattern().cuts)
  var last_frame = await Window.next_frame()
  loop {
    now = await Window.next_frame()

    // A slow frame slows the paper down, or catching up would make the next one slower still.
    seconds = min(now - last_frame, 34.0) / 1000.0
    last_frame = now

    camera = Camera { size: vec2(F64(canvas.client_width), F64(canvas.client_height)) }
    room = Room { down: camera.down(), sill: camera.bottom(), breeze: 1.0 }
    toy.play(edit fish, seconds, studio.handling, room)
    show(toy.look(fish), brush, camera)
  }
}

fn show(scene: toy.Scene, brush: Brush, camera: Camera) {
  brush.begin(camera)
  brush.paint_paper(scene.facets, camera)
  marks.paint_clips(brush, scene.clips)
  @stretch_percent = (scene.stretch * 100.0).round().to_int_clamped()
  @tilt_degrees = scene.tilt.round().to_int_clamped()
}
