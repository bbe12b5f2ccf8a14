// Maps millimeters on the glass to pixels on the stage, and back.
import vectors { Vec2, vec2 }

// How much of the glass is in view, along the fish and across it. Cutting is done close up, and
// pulling needs room.
const close_view = vec2(335.0, 200.0)
const wide_view = vec2(440.0, 250.0)

// The stage's size is in CSS pixels. `closeness` goes from 0 for pulling to 1 for cutting.
pub data Camera { size: Vec2<F64>, screen_density: F64 = 1.0, closeness: F64 = 0.0 }

pub fn Camera.glide_to(edit self, closeness: F64, seconds: F64) {
  gap = (closeness - @closeness) * (-12.0 * seconds).exp()
  @closeness = if gap.abs() < 0.002 { closeness } else { closeness - gap }
}

// On a tall stage the fish swims upward, so that it has room to stretch.
pub fn Camera.is_upright(self) -> Bool { @size.y > @size.x }

// Pixels to a millimeter.
pub fn Camera.scale(self) -> F64 {
  view = wide_view.mix(close_view, @closeness)
  min(max(@size.x, @size.y) / view.x, min(@size.x, @size.y) / view.y)
}

// The canvas's pixels to a CSS pixel. A small fish is drawn finely on any screen, or the joins
// between its facets would show.
pub fn Camera.density(self) -> F64 {
  if Camera { size: @size }.scale() < 2.0 { 2.0 } else { @screen_density.clamp(1.0, 2.0) }
}

// Where one millimeter along the glass's x axis goes on the stage.
pub fn Camera.x_axis(self) -> Vec2<F64> {
  if @is_upright() { vec2(0.0, @scale()) } else { vec2(@scale(), 0.0) }
}

pub fn Camera.to_glass(self, pixel: Vec2<F64>) -> Vec2<F64> {
  (offset, axis) = (pixel - @size / 2.0, @x_axis())
  vec2(offset.dot(axis), offset.dot(axis.perpendicular())) / axis.length_squared()
}

// The way that things fall, on the glass.
pub fn Camera.down(self) -> Vec2<F64> {
  if @is_upright() { vec2(1.0, 0.0) } else { vec2(0.0, 1.0) }
}

// How far the stage's edges are from its middle, on the glass.
pub fn Camera.frame(self) -> Vec2<F64> { @to_glass(@size).abs() }

test "things fall toward the bottom of the stage, whichever way the fish faces" {
  camera = Camera { size: each(vec2(880.0, 600.0), vec2(600.0, 880.0)) }
  below = camera.to_glass(camera.size / 2.0 + vec2(0.0, 2.0))
  expect below == camera.down()
  expect camera.frame() == vec2(220.0, 150.0)
}

expect Camera { size: vec2(880.0, 600.0) }.to_glass(vec2(460.0, 240.0)) == vec2(10.0, -30.0)
expect Camera { size: vec2(600.0, 880.0) }.to_glass(vec2(360.0, 460.0)) == vec2(10.0, -30.0)
