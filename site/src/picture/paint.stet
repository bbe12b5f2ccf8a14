// Paints the paper on a canvas.
import browser
import vectors { Vec2 }
import ./camera { Camera }
import ./facets { Facet, Shading }
import ./polygons { Polygon }
import ./shadow

// Each paint runs from its color in deep shade, through its color lying flat, to a glint.
const red: List<(F64, Text)> = [
  (0.0, "#4d040c"),
  (0.25, "#8f0b18"),
  (0.5, "#d31e25"),
  (0.7, "#f0452b"),
  (0.87, "#ff7f45"),
  (1.0, "#ffc288"),
]

// While the fish lies flat, its loose pieces are still in their places, but pale.
const pale: List<(F64, Text)> = [(0.0, "#c9705f"), (0.5, "#f4a993"), (1.0, "#ffe6d4")]

const gold: List<(F64, Text)> = [(0.0, "#7a4310"), (0.5, "#f6c453"), (1.0, "#fff7d6")]

const rim_color = "rgb(255 214 176 / 0.85)"

// Rims are stroked for this many facets at a time, which are all at much the same depth.
const batch_size = 48

// The context, and the gradients that have been made for it.
pub type Brush {
  pub readonly pen: CanvasRenderingContext2D,
  shadow_pen: OffscreenCanvasRenderingContext2D,
  red: CanvasGradient,
  pale: CanvasGradient,
  gold: CanvasGradient,
}

pub fn Brush.new(pen: CanvasRenderingContext2D) -> Brush {
  shadow_pen = OffscreenCanvas(shadow.side, shadow.side).get_context("2d")
    else panic("a new canvas has a 2D context")
  Brush { pen, shadow_pen, red: ramp(pen, red), pale: ramp(pen, pale), gold: ramp(pen, gold) }
}

fn ramp(pen: CanvasRenderingContext2D, stops: [(F64, Text)]) -> CanvasGradient {
  gradient = pen.create_linear_gradient(0, 0, 1, 0)
  for (tone, color) in stops { gradient.add_color_stop(tone, color) }
  gradient
}

// Wipes the canvas, and has the pen measure in millimeters on the glass.
pub fn Brush.begin(self, camera: Camera) {
  density = camera.density()
  (width, height) = (pixels(camera.size.x * density), pixels(camera.size.y * density))
  if @pen.canvas.width != width { @pen.canvas.width = width }
  if @pen.canvas.height != height { @pen.canvas.height = height }
  @pen.reset_transform()
  @pen.clear_rect(0, 0, width, height)

  (axis, middle) = (camera.x_axis() * density, camera.size * density / 2.0)
  @pen.set_transform(axis.x, axis.y, -axis.y, axis.x, middle.x, middle.y)
  @pen.line_cap = :round
  @pen.line_join = :round
}

fn pixels(length: F64) -> Int { length.round().to_int_clamped(1, 8192) }

pub fn Brush.paint_shadow(self, bytes: [u8]) {
  @shadow_pen.put_image_data(ImageData(Uint8ClampedArray(bytes), shadow.side), 0, 0)
  size = F64(shadow.side) * shadow.pixel_mm
  @pen.draw_image(@shadow_pen.canvas, -size / 2.0, -size / 2.0, size, size)
}

pub fn Brush.paint_paper(self, facets: [Facet], camera: Camera) {
  @pen.stroke_style = rim_color
  @pen.line_width = max(0.3, 0.8 / camera.scale())
  for batch in facets.chunks(batch_size) {
    for facet in batch {
      paint = if facet.is_loose and camera.closeness > 0.5 { @pale } else { @red }
      @fill(facet.skin.paper, paint, facet.shading)
      @fill(facet.skin.gold, @gold, facet.shading)
    }

    @stroke_rims(batch)
  }
}

// A gradient is placed by the transform at the time of the fill, but a path by the one that it was
// traced in. So one gradient can be slid and stretched to shade every facet.
fn Brush.fill(self, polygons: [Polygon], paint: CanvasGradient, shading: Shading) {
  if polygons.is_empty() { return }
  @pen.begin_path()
  for polygon in polygons { @trace(polygon.corners) }

  uphill = shading.slope.normalize() else vectors.vec2(1.0, 0.0)
  span = uphill / max(shading.slope.length(), 0.001)
  start = shading.middle - span * shading.tone
  @pen.save()
  @pen.transform(span.x, span.y, -span.y, span.x, start.x, start.y)
  @pen.fill_style = paint
  @pen.fill()
  @pen.restore()
}

fn Brush.stroke_rims(self, facets: [Facet]) {
  @pen.begin_path()
  for facet in facets {
    for (from, to) in facet.skin.rims {
      @pen.move_to(from.x, from.y)
      @pen.line_to(to.x, to.y)
    }
  }

  @pen.stroke()
}

pub fn Brush.trace(self, path: [Vec2<F64>]) {
  for i, point in path {
    if i == 0 { @pen.move_to(point.x, point.y) } else { @pen.line_to(point.x, point.y) }
  }
}
