import vectors { vec2 }

fn square(left: F64, top: F64) -> Polygon {
  Polygon {
    corners: [(0.0, 0.0), (4.0, 0.0), (4.0, 4.0), (0.0, 4.0)].map(
      ((x, y)) => vec2(left + x, top + y)
    ),
  }
}

test "clipping keeps what two polygons share" {
  shared = square(0.0, 0.0).clipped_to(square(3.0, 2.0)) else panic("they overlap")
  expect shared.corners.size == 4 and shared.middle() == vec2(3.5, 3.0)
  expect square(0.0, 0.0).clipped_to(square(5.0, 0.0)) is none
}
