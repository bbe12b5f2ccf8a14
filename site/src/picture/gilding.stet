// The gold that's painted on the fish: its eye, its gill and the rays of its fins. It's only paint,
// so it never parts the paper, and isn't in the printed pattern.
import math { tau }
import vectors { Vec2, vec2 }
import ../paper/fish
import ./polygons { Polygon }

// The paint, as small convex polygons.
pub const dabs: List<Polygon> = paint()

// Each row is a brush stroke: its start, the point that it bends toward, its end and its width.
const strokes: List<List<F64>> = [
  // The gill.
  [-90.0, -37.0, -68.0, 0.0, -90.0, 39.0, 2.6],
  [-84.0, -35.0, -65.0, 0.0, -84.0, 37.0, 0.9],
  [-116.0, 8.0, -108.0, 19.0, -99.0, 15.0, 1.3],
  // The back fin.
  [-52.0, -57.0, -34.0, -76.0, -4.0, -78.0, 1.5],
  [-36.0, -57.0, -22.0, -71.0, -2.0, -73.0, 1.4],
  [-20.0, -55.0, -8.0, -65.0, 11.0, -66.0, 1.4],
  [-5.0, -52.0, 3.0, -59.0, 15.0, -60.0, 1.2],
  [9.0, -47.0, 15.0, -52.0, 25.0, -52.0, 1.1],
  // The lower fins.
  [-60.0, 56.0, -50.0, 76.0, -26.0, 79.0, 1.4],
  [-51.0, 57.0, -44.0, 71.0, -29.0, 74.0, 1.3],
  [-42.0, 58.0, -39.0, 65.0, -33.0, 68.0, 1.1],
  [11.0, 50.0, 24.0, 61.0, 42.0, 60.0, 1.3],
  [21.0, 45.0, 28.0, 54.0, 40.0, 55.0, 1.2],
  [29.0, 40.0, 31.0, 46.0, 37.0, 49.0, 1.0],
]

// The upper half of the tail, which the lower half mirrors.
const tail_strokes: List<List<F64>> = [
  [68.0, -18.0, 86.0, -27.0, 118.0, -62.0, 1.7],
  [72.0, -14.0, 96.0, -24.0, 119.0, -49.0, 1.6],
  [75.0, -10.0, 98.0, -18.0, 114.0, -33.0, 1.5],
  [77.0, -6.0, 100.0, -9.0, 118.0, -19.0, 1.5],
  [78.0, -2.0, 102.0, -2.0, 121.0, -6.0, 1.3],
]

const eye = vec2(-101.0, -13.0)

fn paint() -> List<Polygon> {
  var all = strokes.flat_map(row => brush(row, 1.0))
  for row in tail_strokes { all += brush(row, 1.0) + brush(row, -1.0) }
  all + ring(eye, 7.2, 8.6) + ring(eye + vec2(-0.8, 0.0), 0.0, 4.2)
}

// A stroke swells in the middle, and comes to a point at each end.
fn brush(row: [F64], flip: F64) -> List<Polygon> {
  [from, bend, to] = [0, 2, 4].map(i => vec2(row[i], row[i + 1] * flip)) else panic("three points")
  path = fish.curve(from, from.mix(bend, 0.67), to.mix(bend, 0.67), to)
  band(path.size, i => {
    along = path[min(i + 1, path.size - 1)] - path[max(i - 1, 0)]
    swell = (math.pi * F64(i) / F64(path.size - 1)).sin() * 0.9 + 0.1
    aside = along.normalize_or_zero().perpendicular() * (row[6] * swell / 2.0)
    (path[i] - aside, path[i] + aside)
  })
}

fn ring(center: Vec2<F64>, inner: F64, outer: F64) -> List<Polygon> {
  band(25, i => {
    out = vec2((tau * F64(i) / 24.0).cos(), (tau * F64(i) / 24.0).sin())
    (center + out * outer, center + out * inner)
  })
}

// Fills the space between each rung of a ladder and the next.
fn band(rungs: Size, rung: fn(Int) -> (Vec2<F64>, Vec2<F64>)) -> List<Polygon> {
  List.filled_by(rungs - 1, i => Polygon {
    corners: [rung(i).0, rung(i + 1).0, rung(i + 1).1, rung(i).1],
  })
}

expect dabs.all(dab => dab.corners.all(corner => fish.covers(corner)))
