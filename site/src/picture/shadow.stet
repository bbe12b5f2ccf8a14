// The soft shadow that the paper throws on the frosted glass. It falls farther from paper that
// stands farther out, which is much of what makes the strips look raised.
import vectors { Vec2, vec2 }
import ../motion/sheet { Sheet }
import ./facets { Skin }
import ./light
import ./polygons

// The shadow is a small square picture, which is centered on the fish and drawn enlarged.
pub const side = 200
pub const pixel_mm = 2.6

const color: [u8; 3] = [130, 40, 30]
const darkest = 58.0

// Returns four bytes for each pixel, which are red, green, blue and alpha.
pub fn cast(sheet: Sheet, skins: [Skin]) -> List<u8> {
  var cover = List.filled(side * side, 0.0)
  for i, patch in sheet.mesh.patches {
    for polygon in skins[i].paper {
      corners = polygon.corners.map(home => {
        light.shadow_of(patch.anchor(home).blend(sheet.positions)) / pixel_mm + F64(side - 1) / 2.0
      })

      scatter(corners, edit cover)
    }
  }

  var bytes = List<u8>()
  for share in blur(blur(cover, 1), side) {
    bytes.extend(color)
    bytes.push(u8((min(share, 1.0) * darkest).to_int_clamped(0, 255)))
  }

  bytes
}

// Puts the area of each triangle of a fan at that triangle's center.
fn scatter(corners: [Vec2<F64>], edit cover: List<F64>) {
  middle = polygons.Polygon { corners }.middle()
  for i, corner in corners {
    next = corners[(i + 1) % corners.size]
    area = (corner - middle).cross(next - middle).abs() / 2.0
    splat((corner + next + middle) / 3.0, area, edit cover)
  }
}

// Shares an amount among the four pixels around a place.
fn splat(place: Vec2<F64>, amount: F64, edit cover: List<F64>) {
  column = place.x.floor().to_int(0, side - 2) else return
  row = place.y.floor().to_int(0, side - 2) else return
  Vec2 { x, y } = place - vec2(F64(column), F64(row))
  at = row * side + column
  cover[at] += amount * (1.0 - x) * (1.0 - y)
  cover[at + 1] += amount * x * (1.0 - y)
  cover[at + side] += amount * (1.0 - x) * y
  cover[at + side + 1] += amount * x * y
}

// Blurs along the rows if `stride` is 1, and down the columns if it's a row's length.
fn blur(cover: [F64], stride: Int) -> List<F64> {
  var blurred = List.filled(cover.size, 0.0)
  for at in stride..cover.size - stride {
    blurred[at] = cover[at] * 0.4 + (cover[at - stride] + cover[at + stride]) * 0.3
  }

  blurred
}
