// The cuts that each stamp makes when it's dragged from one place to another, in millimeters.
import math { tau }
import vectors { Vec2, vec2 }
import ./fish
import ./pattern { Cut }

pub type Stamp = slits | scales | rings | spiral

pub type Spacing = Int where 6 <= it <= 14
pub type Breadth = Int where 30 <= it <= 180

// The spacing is the width of the strips, and the breadth is the length of a row.
pub data Settings { spacing: Spacing = 7, breadth: Breadth = 180 }

const least_radius = 22.0
const most_radius = 90.0

pub fn Stamp.cuts(self, from: Vec2<F64>, to: Vec2<F64>, settings: Settings) -> List<Cut> {
  spacing = F64(settings.spacing)
  radius = (to - from).length().clamp(least_radius, most_radius)
  forward = heading_of(from, to)
  paths = match self {
    :slits => rows(slit_row(spacing), from, to, F64(settings.breadth))
    :scales => rows(scale_row(spacing), from, to, F64(settings.breadth))
    :rings => rings(from, radius, spacing)
    :spiral => [1.0, -1.0].map(side => spiral_arm(from, forward * side, radius, spacing))
  }

  // A cut that would take a piece off is left out. A spiral would be lost, so it's kept anyway.
  paths
    .filter_map(path => Cut.through(path))
    .filter(cut => fish.is_touched_by(cut) and (self == :spiral or not fish.may_be_severed_by(cut)))
}

// A click has no heading of its own, so it takes the way from nose to tail.
fn heading_of(from: Vec2<F64>, to: Vec2<F64>) -> Vec2<F64> {
  (to - from).normalize() else vec2(1.0, 0.0)
}

// A row has cuts of one length with a bridge between each two. Each cut bows forward by `bulge`.
data Row { length: F64, bridge: F64, bulge: F64, gap_to_next: F64 }

fn slit_row(spacing: F64) -> Row {
  Row { length: spacing * 5.5, bridge: spacing * 0.8, bulge: 0.0, gap_to_next: spacing }
}

fn scale_row(spacing: F64) -> Row {
  Row {
    length: spacing * 5.2,
    bridge: spacing * 0.7,
    bulge: spacing * 0.8,
    gap_to_next: spacing * 1.3,
  }
}

// The rows lie across the drag. They're staggered like bricks, which is what lets them open.
fn rows(row: Row, from: Vec2<F64>, to: Vec2<F64>, breadth: F64) -> List<List<Vec2<F64>>> {
  forward = heading_of(from, to)
  period = row.length + row.bridge
  reach = (breadth / period).ceil().to_int_clamped()
  var paths = List<List<Vec2<F64>>>()
  for number in 0..=((to - from).length() / row.gap_to_next).to_int_clamped() {
    start = from + forward * (F64(number) * row.gap_to_next)
    for place in -reach..=reach {
      middle = (F64(place) + F64(number % 2) / 2.0) * period
      low = max(middle - row.length / 2.0, -breadth / 2.0)
      high = min(middle + row.length / 2.0, breadth / 2.0)
      if high - low < row.bridge { continue }

      steps = if row.bulge > 0.0 { 14 } else { 1 }
      paths.push(List.filled_by(steps + 1, step => {
        sideways = low + (high - low) * F64(step) / F64(steps)
        bow = row.bulge * scallop((sideways - middle) / (row.length / 2.0))
        start + forward.perpendicular() * sideways + forward * bow
      }))
    }
  }

  paths
}

// An arc that's 1 high in the middle, and comes down to 0 at -1 and 1.
fn scallop(t: F64) -> F64 { ((1.0 - 0.84 * t * t).sqrt() - 0.4) / 0.6 }

// Each ring has three bridges, which fall halfway between those of the ring inside it.
fn rings(center: Vec2<F64>, radius: F64, spacing: F64) -> List<List<Vec2<F64>>> {
  var paths = List<List<Vec2<F64>>>()
  for ring in 1..=(radius / spacing).to_int_clamped() {
    distance = F64(ring) * spacing
    bridge = spacing * 0.8 / distance
    for third in 0..3 {
      start = (F64(third) + F64(ring % 2) / 2.0) * tau / 3.0 + bridge / 2.0
      sweep = tau / 3.0 - bridge
      steps = (sweep * distance / 3.0).to_int_clamped(4, 100)
      paths.push(List.filled_by(steps + 1, step => {
        center + direction(start + sweep * F64(step) / F64(steps)) * distance
      }))
    }
  }

  paths
}

// A spiral has two arms, so the strip between them winds in to the center and back out again. This
// one starts at the rim, in the direction `out`.
fn spiral_arm(center: Vec2<F64>, out: Vec2<F64>, radius: F64, spacing: F64) -> List<Vec2<F64>> {
  var path = List<Vec2<F64>>(), angle = 0.0, distance = radius
  while distance >= spacing * 0.6 {
    path.push(center + out.rotate(direction(angle)) * distance)
    angle += min(0.3, 3.0 / distance)
    distance = radius - 2.0 * spacing * angle / tau
  }

  path
}

fn direction(angle: F64) -> Vec2<F64> { vec2(angle.cos(), angle.sin()) }
