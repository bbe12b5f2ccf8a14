// The window, with the canvas on which the fish is drawn.
import browser
import vectors { vec2 }
import ./motion/sheet { Room }
import ./paper/designs { Design }
import ./picture/camera { Camera }
import ./picture/paint { Brush }
import ./toy

pub view Stage() {
  <div class="window">
    <canvas
      id="stage"
      role="img"
      aria-label="A red paper fish"
      on.mount={await animate(element)}
    ></canvas>
  </div>
}

fn animate(canvas: HTMLCanvasElement) {
  brush = Brush(canvas.get_context("2d") else return)
  var fish = toy.cut_out(Design.carp.pattern().cuts)
  var last_frame = await Window.next_frame()
  loop {
    now = await Window.next_frame()

    // A slow frame slows the paper down, or catching up would make the next one slower still.
    seconds = min(now - last_frame, 34.0) / 1000.0
    last_frame = now

    camera = Camera { size: vec2(F64(canvas.client_width), F64(canvas.client_height)) }
    toy.play(edit fish, seconds, Room { down: camera.down(), sill: camera.bottom(), breeze: 1.0 })
    brush.begin(camera)
    brush.paint_paper(toy.look(fish), camera)
  }
}
