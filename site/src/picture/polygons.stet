// Convex polygons for drawing. These are rounded, so they have no say in what's cut.
import vectors { Vec2 }

// The corners go clockwise, as the sheet is seen.
pub data Polygon { corners: List<Vec2<F64>> }

pub fn Polygon.middle(self) -> Vec2<F64> {
  var total = Vec2<F64>.zero()
  for corner in @corners { total += corner }
  total / F64(@corners.size)
}

// Moves each corner away from the middle.
pub fn Polygon.grown(self, distance: F64) -> Polygon {
  middle = @middle()
  Polygon { corners: @corners.map(it => it + (it - middle).normalize_or_zero() * distance) }
}

// The part of this polygon that's inside another, if there is any.
pub fn Polygon.clipped_to(self, frame: Polygon) -> Polygon? {
  var kept = copy self
  for i, from in frame.corners {
    kept = kept.right_of(from, frame.corners[(i + 1) % frame.corners.size])
    if kept.corners.size < 3 { return none }
  }

  kept
}

fn Polygon.right_of(self, from: Vec2<F64>, to: Vec2<F64>) -> Polygon {
  var corners = List<Vec2<F64>>()
  for i, corner in @corners {
    next = @corners[(i + 1) % @corners.size]
    (here, there) = ((to - from).cross(corner - from), (to - from).cross(next - from))
    if here >= 0.0 { corners.push(corner) }
    if here * there < 0.0 { corners.push(corner.mix(next, here / (here - there))) }
  }

  Polygon { corners }
}
