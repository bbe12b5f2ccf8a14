// The shape of the uncut fish. It faces left, and fits on A4 or Letter paper.
import vectors { Vec2, vec2 }
import ./pattern { Cut, Point }
import ./steps { Step }

pub const half_length = 130.0
pub const half_height = 85.0

// The edge of the paper, whose last point is the same as its first.
pub const outline: List<Point> = trace_outline()
pub const edge: List<Step> = steps.along(outline)

// The edge is a chain of cubic curves, in millimeters. Each row has a curve's two control points
// and then its end.
const curves: List<List<F64>> = [
  [-123.0, 0.0, -127.0, -2.0, -128.0, -6.0],    // The upper lip.
  [-120.0, -30.0, -96.0, -50.0, -62.0, -56.0],  // The brow.
  [-52.0, -72.0, -26.0, -84.0, 4.0, -81.0],     // The back fin.
  [0.0, -74.0, 6.0, -69.0, 19.0, -68.0],
  [15.0, -61.0, 20.0, -56.0, 32.0, -54.0],
  [27.0, -49.0, 26.0, -45.0, 28.0, -41.0],
  [40.0, -34.0, 50.0, -24.0, 62.0, -24.0],
  [80.0, -25.0, 90.0, -68.0, 127.0, -67.0],  // The tail.
  [121.0, -57.0, 128.0, -42.0, 116.0, -29.0],
  [125.0, -24.0, 122.0, -8.0, 129.0, 0.0],
  [122.0, 8.0, 125.0, 24.0, 116.0, 29.0],
  [128.0, 42.0, 121.0, 57.0, 127.0, 67.0],
  [90.0, 68.0, 80.0, 25.0, 62.0, 24.0],
  [52.0, 24.0, 44.0, 31.0, 36.0, 37.0],
  [38.0, 46.0, 42.0, 55.0, 49.0, 62.0],  // The rear fin.
  [32.0, 66.0, 14.0, 61.0, 4.0, 52.0],
  [-8.0, 56.0, -20.0, 58.0, -32.0, 58.0],   // The belly.
  [-31.0, 67.0, -26.0, 75.0, -18.0, 82.0],  // The front fin.
  [-40.0, 84.0, -60.0, 72.0, -68.0, 54.0],
  [-96.0, 47.0, -117.0, 32.0, -126.0, 12.0],  // The chin.
  [-125.0, 8.0, -121.0, 7.0, -117.0, 3.0],    // The lower lip.
]

const mouth = vec2(-117.0, 3.0)

fn trace_outline() -> List<Point> {
  var path: List<Vec2<F64>> = [mouth], from = mouth
  for row in curves {
    to = vec2(row[4], row[5])
    path.extend(curve(from, vec2(row[0], row[1]), vec2(row[2], row[3]), to)[1..])
    from = to
  }

  (Cut.through(path) else panic("the fish has an edge")).points
}

// Points along a cubic curve, about three millimeters apart, including both of its ends.
pub fn curve(from: Vec2<F64>, out: Vec2<F64>, back: Vec2<F64>, to: Vec2<F64>) -> List<Vec2<F64>> {
  count = ((to - from).length() / 3.0).to_int_clamped(4, 100)
  List.filled_by(count + 1, i => {
    t = F64(i) / F64(count)
    middle = out.mix(back, t)
    from.mix(out, t).mix(middle, t).mix(middle.mix(back.mix(to, t), t), t)
  })
}

// A place is on the paper if a ray from it crosses the edge an odd number of times.
pub fn covers(place: Vec2<F64>) -> Bool {
  var is_inside = false
  for i in 1..outline.size {
    (from, to) = (outline[i - 1].mm(), outline[i].mm())
    if (from.y > place.y) == (to.y > place.y) { continue }
    crossing = from.mix(to, (place.y - from.y) / (to.y - from.y))
    if crossing.x > place.x { is_inside = not is_inside }
  }

  is_inside
}

// Whether any of a cut is on the paper.
pub fn is_touched_by(cut: Cut) -> Bool { covers(cut.points[0].mm()) or edge_meetings(cut) > 0 }

// Whether a cut might cross the paper from edge to edge. One that starts and ends on the paper can
// safely leave it once, as it does between a fin and the belly.
pub fn may_be_severed_by(cut: Cut) -> Bool {
  meetings = edge_meetings(cut)
  ends = [cut.points[0], cut.points[cut.points.size - 1]]
  meetings > 2 or (meetings == 2 and not ends.all(end => is_well_inside(end)))
}

fn is_well_inside(point: Point) -> Bool {
  covers(point.mm()) and edge_meetings(Cut { points: [point, point] }) == 0
}

// How many times a cut meets the edge. Meeting it at one of the cut's own bends counts twice.
fn edge_meetings(cut: Cut) -> Int {
  var count = 0
  for i in 1..cut.points.size {
    blade = Step { from: cut.points[i - 1], to: cut.points[i] }
    for side in edge {
      if meet(blade, side) { count += 1 }
    }
  }

  count
}

// A corner of the edge belongs only to the side that ends there, so that it isn't counted twice.
// The blade may stay at one point.
fn meet(blade: Step, side: Step) -> Bool {
  blade.may_be_within(1, side)
    and (blade.from == blade.to or blade.turn_to(side.from) != 0)
    and blade.turn_to(side.from) * blade.turn_to(side.to) <= 0
    and side.turn_to(blade.from) * side.turn_to(blade.to) <= 0
}

expect outline.first() == outline.last()
expect outline.all(point => point.mm().x.abs() < half_length and point.mm().y.abs() < half_height)
expect covers(vec2(0.0, 0.0)) and covers(vec2(110.0, -55.0)) and covers(vec2(-40.0, 70.0))
expect not covers(vec2(62.0, -30.0)) and not covers(vec2(-125.0, 3.0))
