import ../motion/sheet { Room, hang }
import ../paper/pieces { Paper }

fn darkness(picture: [u8], x: F64, y: F64) -> u8 {
  pixel = (vec2(x, y) / pixel_mm + F64(side) / 2.0).map(it => it.floor())
  picture[(pixel.y.to_int_clamped() * side + pixel.x.to_int_clamped()) * 4 + 3]
}

test "the shadow lies under flat paper, and slides away from the lamp as the paper lifts" {
  var sheet = hang([])
  skins = facets.skins_of(Paper([]), sheet.mesh)
  flat = cast(sheet, skins)
  expect darkness(flat, 0.0, 0.0) > 55 and darkness(flat, 62.0, 32.0) < 5

  sheet.advance(3.0, [], Room {})
  expect darkness(cast(sheet, skins), 62.0, 29.0) > darkness(flat, 62.0, 29.0) + 15
}
