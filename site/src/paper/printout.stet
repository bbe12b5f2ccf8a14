// The pattern for real scissors. It's the fish's outline and one line for each cut.
import markup
import ./fish
import ./pattern { Cut, Point }
import ./sizes { PrintSize }

// The sheet fits on A4 or Letter paper that's turned sideways. Its units are those of a Point.
const full_width_mm = 264
const full_height_mm = 176

pub const view_box =
  "{-full_width_mm * 5} {-full_height_mm * 5} {full_width_mm * 10} {full_height_mm * 10}"

// Every size draws the same points in the same view box, so nothing is rounded, and the outline and
// the cuts can only shrink together. The strokes' widths are in the units of a Point.
pub data Drawing { width_mm: Int, height_mm: Int, outline_stroke: Int, cut_stroke: Int }

pub fn Drawing.at(size: PrintSize) -> Drawing {
  // It's at just the chosen scale, both ways.
  claim result.width_mm * 100 == 264 * size.percent()
  claim result.height_mm * 100 == 176 * size.percent()

  // On paper, its lines are always 0.6 and 0.3 millimeters thick.
  claim result.outline_stroke * result.width_mm == 6 * 264
  claim result.cut_stroke * result.width_mm == 3 * 264

  // It fits inside margins of 6 millimeters on both: Letter is the shorter, and A4 the narrower.
  claim result.width_mm <= 279 - 12 and result.height_mm <= 210 - 12

  Drawing {
    width_mm: size.printed(full_width_mm),
    height_mm: size.printed(full_height_mm),
    outline_stroke: size.on_fish(6),
    cut_stroke: size.on_fish(3),
  }
}

pub const outline = points_text(fish.outline)

// The `points` of an SVG polyline for each cut.
pub fn polylines(cuts: [Cut]) -> List<Text> {
  // No cut is left out, added or moved.
  claim result.size == cuts.size
  claim every i, cut in cuts { reads_as(result[i], cut.points) }

  cuts.map(cut => points_text(cut.points))
}

// SVG reads a list of points as pairs of numbers, with spaces between the pairs.
spec fn reads_as(text: [u8], points: [Point]) -> Bool {
  pairs = text.parts(' ')
  pairs.size == points.size and every i, point in points { pair_reads_as(pairs[i], point) }
}

spec fn pair_reads_as(pair: [u8], point: Point) -> Bool {
  (x, some(y)) = pair.cut(',') else return false
  parsed_int(x) == some(Int(point.x)) and parsed_int(y) == some(Int(point.y))
}

fn points_text(points: [Point]) -> Text {
  claim if not points.is_empty() { reads_as(result, points) }

  points.map(point => "{point.x},{point.y}").join(" ")
}

pub fn file_name(size: PrintSize) -> Text {
  if size == :full { "paper-fish.svg" } else { "paper-fish-{size.percent()}.svg" }
}

// A stroke may run on past the paper, where it cuts nothing, so the cuts are clipped to the fish.
pub fn svg_file(cuts: [Cut], size: PrintSize) -> Text {
  Drawing { width_mm, height_mm, outline_stroke, cut_stroke } = Drawing.at(size)
  var lines = List<Html>()
  for points in polylines(cuts) { lines.push("<polyline points=\"{points}\"/>\n") }
  file: Html = """
    <svg xmlns="http://www.w3.org/2000/svg" width="{width_mm}mm" height="{height_mm}mm" viewBox="{view_box}" fill="none" stroke="black" stroke-linejoin="round">
    <clipPath id="paper"><polygon points="{outline}"/></clipPath>
    <polygon stroke-width="{outline_stroke}" points="{outline}"/>
    <g stroke-width="{cut_stroke}" clip-path="url(#paper)">
    {lines}</g>
    </svg>
    """

  file.text()
}
