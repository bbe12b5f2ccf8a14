// Paints the paper on a canvas.
import browser
import vectors { Vec2 }
import ./camera { Camera }
import ./colors
import ./facets { Facet, Shading }
import ./polygons { Polygon }
import ./shadow

const rim_color = "rgb(255 214 176 / 0.85)"

// Rims are stroked for this many facets at a time, which are all at much the same depth.
const batch_size = 48

// A facet whose tone changes by less than this in a millimeter gets a plain color, which is much
// quicker to fill than a gradient.
const even_slope = 0.005
const plain_steps = 200

data Paint { gradient: CanvasGradient, plain: List<Text> }

// The context, and the paints that have been made for it.
pub type Brush {
  pub readonly pen: CanvasRenderingContext2D,
  shadow_pen: OffscreenCanvasRenderingContext2D,
  red: Paint,
  pale: Paint,
  gold: Paint,
}

pub fn Brush.new(pen: CanvasRenderingContext2D) -> Brush {
  shadow_pen = OffscreenCanvas(shadow.side, shadow.side).get_context("2d")
    else panic("a new canvas has a 2D context")
  Brush {
    pen,
    shadow_pen,
    red: mix_paint(pen, colors.red),
    pale: mix_paint(pen, colors.pale),
    gold: mix_paint(pen, colors.gold),
  }
}

fn mix_paint(pen: CanvasRenderingContext2D, stops: [colors.Stop]) -> Paint {
  gradient = pen.create_linear_gradient(0, 0, 1, 0)
  for stop in stops {
    gradient.add_color_stop(stop.tone, colors.at(stops, stop.tone))
  }

  plain = List.filled_by(plain_steps + 1, step => colors.at(stops, F64(step) / F64(plain_steps)))
  Paint { gradient, plain }
}

// Wipes the canvas, and has the pen measure in millimeters on the glass.
pub fn Brush.begin(self, camera: Camera) {
  density = camera.density()
  (width, height) = (pixels(camera.size.x * density), pixels(camera.size.y * density))
  if @pen.canvas.width != width { @pen.canvas.width = width }
  if @pen.canvas.height != height { @pen.canvas.height = height }
  @pen.reset_transform()
  @pen.clear_rect(0, 0, width, height)

  (axis, middle) = (camera.x_axis() * density, camera.size * density / 2.0)
  @pen.set_transform(axis.x, axis.y, -axis.y, axis.x, middle.x, middle.y)
  @pen.line_cap = :round
  @pen.line_join = :round
}

fn pixels(length: F64) -> Int { length.round().to_int_clamped(1, 8192) }

pub fn Brush.paint_shadow(self, bytes: [u8]) {
  @shadow_pen.put_image_data(ImageData(Uint8ClampedArray(bytes), shadow.side), 0, 0)
  size = F64(shadow.side) * shadow.pixel_mm
  @pen.draw_image(@shadow_pen.canvas, -size / 2.0, -size / 2.0, size, size)
}

pub fn Brush.paint_paper(self, facets: [Facet], camera: Camera) {
  @pen.stroke_style = rim_color
  @pen.line_width = max(0.3, 0.8 / camera.scale())
  for batch in facets.chunks(batch_size) {
    for facet in batch {
      paint = if facet.is_loose and camera.closeness > 0.5 { @pale } else { @red }
      @fill(facet.skin.paper, paint, facet.shading)
      @fill(facet.skin.gold, @gold, facet.shading)
    }

    @stroke_rims(batch)
  }
}

fn Brush.fill(self, polygons: [Polygon], paint: Paint, shading: Shading) {
  if polygons.is_empty() { return }
  @pen.begin_path()
  for polygon in polygons { @trace(polygon.corners) }

  if shading.slope.length() > even_slope {
    @fill_with_gradient(paint.gradient, shading)
  } else {
    step = (shading.tone * F64(plain_steps)).round().to_int_clamped(0, plain_steps)
    @pen.fill_style = paint.plain[step]
    @pen.fill()
  }
}

// A gradient is placed by the transform at the time of the fill, but a path by the one that it was
// traced in. So one gradient can be slid and stretched to shade every facet.
fn Brush.fill_with_gradient(self, gradient: CanvasGradient, shading: Shading) {
  span = shading.slope / shading.slope.length_squared()
  start = shading.middle - span * shading.tone
  @pen.save()
  @pen.transform(span.x, span.y, -span.y, span.x, start.x, start.y)
  @pen.fill_style = gradient
  @pen.fill()
  @pen.restore()
}

fn Brush.stroke_rims(self, facets: [Facet]) {
  @pen.begin_path()
  for facet in facets {
    for (from, to) in facet.skin.rims {
      @pen.move_to(from.x, from.y)
      @pen.line_to(to.x, to.y)
    }
  }

  @pen.stroke()
}

pub fn Brush.trace(self, path: [Vec2<F64>]) {
  for i, point in path {
    if i == 0 { @pen.move_to(point.x, point.y) } else { @pen.line_to(point.x, point.y) }
  }
}
