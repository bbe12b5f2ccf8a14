// The cuts that the player has made. The pieces, the motion and the printout all come from these.
import json { Json }
import vectors { Vec2, vec2 }
import ./steps { Step }

// Cuts are kept in whole tenths of a millimeter, so that it's never in doubt whether two touch.
pub const units_per_mm = 10.0
pub const reach = 4000

// This keeps a pattern quick to work out, and small enough to save.
pub const max_points = 12_000

pub type Coordinate = Int where -reach <= it <= reach

// A place on the flat sheet. The middle of the fish is at (0, 0), and y runs downward.
pub data Point { x: Coordinate, y: Coordinate }
pub Point is Json

pub fn Point.nearest(mm: Vec2<F64>) -> Point {
  Point {
    x: (mm.x * units_per_mm).round().to_int_clamped(-reach, reach),
    y: (mm.y * units_per_mm).round().to_int_clamped(-reach, reach),
  }
}

pub fn Point.mm(self) -> Vec2<F64> { vec2(F64(@x), F64(@y)) / units_per_mm }

// One stroke of the blade, which goes straight from each point to the next.
//
// `origins` has each step's origin, which origins.stet explains and keeps up. To keep what's saved
// small, it stops at the last step that has one.
pub data Cut { points: List<Point>, origins: List<Step?> = [] }
  where points.size >= 2 and keeps_to(origins, points)

pub Cut is Json

fn keeps_to(origins: [Step?], points: [Point]) -> Bool {
  for i, entry in origins {
    if i + 1 >= points.size { return false }
    origin = entry else continue
    if not (origin.is_near(points[i]) and origin.is_near(points[i + 1])) { return false }
  }

  true
}

// Returns none if the blade never leaves its first point.
pub fn Cut.through(path: [Vec2<F64>]) -> Cut? {
  var points = List<Point>()
  for place in broken_at_reach(path) {
    point = Point.nearest(place)
    if points.last() != point { points.push(point) }
  }

  if points.size < 2 { return none }
  Cut { points }
}

// A place that's out of reach is moved in, which would swing a step that leads to it. So each step
// gets a stop wherever it passes out of reach or comes back, and only the part beyond is moved.
fn broken_at_reach(path: [Vec2<F64>]) -> List<Vec2<F64>> {
  limit = F64(reach) / units_per_mm
  var stops = List<Vec2<F64>>()
  for i, to in path {
    from = path[max(i - 1, 0)]
    var shares = List<F64>()
    for (start, end) in [(from.x, to.x), (from.y, to.y), (-from.x, -to.x), (-from.y, -to.y)] {
      if (start < limit) != (end < limit) { shares.push((limit - start) / (end - start)) }
    }

    for share in shares.sorted_by(it => it.ordered_bits()) { stops.push(from.mix(to, share)) }
    stops.push(to)
  }

  stops
}

pub fn point_count(cuts: [Cut]) -> Int { cuts.sum(cut => cut.points.size) }

pub type Pattern { pub readonly cuts: List<Cut> } where point_count(cuts) <= max_points
pub Pattern is Json

pub fn Pattern.new() -> Pattern {
  claim result.cuts.is_empty()

  Pattern { cuts: [] }
}

// Adds all of the cuts, or none of them if there isn't room.
pub fn Pattern.add(edit self, more: [Cut]) -> Bool {
  claim result == (point_count(old @cuts) + point_count(more) <= max_points)
  claim @cuts == if result { old @cuts + more } else { old @cuts }

  if point_count(more) > max_points - point_count(@cuts) { return false }

  // allow(slow-guard): this runs once for each stroke.
  self = Pattern { cuts: @cuts + more }
  true
}
