// The pattern for real scissors. It's the fish's outline and one line for each cut, at full size.
import markup
import ./fish
import ./pattern { Cut, Point }

// The sheet fits on A4 or Letter paper that's turned sideways. Its units are those of a Point.
pub const width_mm = 264
pub const height_mm = 176
pub const view_box = "{-width_mm * 5} {-height_mm * 5} {width_mm * 10} {height_mm * 10}"

pub const outline = points_text(fish.outline)

// The `points` of an SVG polyline for each cut.
pub fn polylines(cuts: [Cut]) -> List<Text> {
  // No cut is left out, added or moved.
  claim result.size == cuts.size
  claim every i, cut in cuts { reads_as(result[i], cut.points) }

  cuts.map(cut => points_text(cut.points))
}

// SVG reads a list of points as pairs of numbers, with spaces between the pairs.
spec fn reads_as(text: [u8], points: [Point]) -> Bool {
  pairs = text.parts(' ')
  pairs.size == points.size and every i, point in points { pair_reads_as(pairs[i], point) }
}

spec fn pair_reads_as(pair: [u8], point: Point) -> Bool {
  (x, some(y)) = pair.cut(',') else return false
  parsed_int(x) == some(Int(point.x)) and parsed_int(y) == some(Int(point.y))
}

fn points_text(points: [Point]) -> Text {
  claim if not points.is_empty() { reads_as(result, points) }

  points.map(point => "{point.x},{point.y}").join(" ")
}

// A stroke may run on past the paper, where it cuts nothing, so the cuts are clipped to the fish.
pub fn svg_file(cuts: [Cut]) -> Text {
  var lines = List<Html>()
  for points in polylines(cuts) { lines.push("<polyline points=\"{points}\"/>\n") }
  file: Html = """
    <svg xmlns="http://www.w3.org/2000/svg" width="{width_mm}mm" height="{height_mm}mm" viewBox="{view_box}" fill="none" stroke="black" stroke-linejoin="round">
    <clipPath id="paper"><polygon points="{outline}"/></clipPath>
    <polygon stroke-width="6" points="{outline}"/>
    <g stroke-width="3" clip-path="url(#paper)">
    {lines}</g>
    </svg>
    """

  file.text()
}
