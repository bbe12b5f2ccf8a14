import math
import ../motion/sheet { hang, pull_ends }
import ../paper/designs { Design }
import ../paper/pattern { cut }

fn area(polygon: Polygon) -> F64 {
  corners = polygon.corners
  math.sum_of(
    List.filled_by(corners.size, i => i),
    i => corners[i].cross(corners[(i + 1) % corners.size]) / 2.0,
  )
}

fn paper_area(skin: Skin) -> F64 { math.sum_of(skin.paper, polygon => area(polygon)) }

test "flat paper is drawn where it lies, in one even tone" {
  cuts = [cut([(620, -900), (620, 900)])]
  sheet = hang(cuts)
  for facet in facets_of(sheet, skins_of(Paper(cuts), sheet.mesh)) {
    expect facet.shading.tone.is_near(0.5, 0.001) and facet.shading.slope.length() < 1e-9
    expect facet.is_loose == (facet.skin.paper[0].middle().x > 62.0)
  }
}

test "each strip of an open net is as narrow and as bright as its computed tilt makes it" {
  cuts = Design.net.pattern().cuts
  var sheet = hang(cuts), steep_count = 0
  pull_ends(edit sheet, 90.0)
  skins = skins_of(Paper(cuts), sheet.mesh)
  drawn = facets_of(sheet, skins)
  normals = node_normals(sheet)
  for i, patch in sheet.mesh.patches {
    if patch.weight < 0.99 or skins[i].paper.size > 1 { continue }
    corners = patch.corners.map(node => sheet.positions[node])
    middle = (corners[0] + corners[1] + corners[2] + corners[3]) / 4.0
    normal = (corners[3] - corners[0]).cross(corners[2] - corners[1]).normalize_or_zero()
    facet = drawn.min_by(it => (it.shading.middle - light.project(middle)).length().ordered_bits())
      else panic("nothing is drawn")

    // A tilted square is narrowed by its angle to the line of sight, and enlarged by being near.
    sight = (vectors.vec3(-260.0, -110.0, 800.0) - middle) / (800.0 - middle.z)
    expected = normal.dot(sight) * (800.0 / (800.0 - middle.z)).powi(2)
    expect (paper_area(facet.skin) / paper_area(skins[i])).is_near(expected, 0.06)

    if sheet.tilt_of(patch) < 40.0 { continue }
    steep_count += 1
    toward_lamp = normal.dot(vectors.vec3(-0.62, -0.42, 0.663))
    if toward_lamp > 0.93 { expect facet.shading.tone > 0.6 }

    // A patch in a tight bend may catch the glint at one corner, but it's still darker than flat.
    glints = patch.corners.any(node => light.tone(normals[node]) > 0.9)
    if toward_lamp < 0.3 and expected > 0.0 {
      expect facet.shading.tone < (if glints { 0.5 } else { 0.45 })
    }
  }

  expect steep_count > 100
}

test "the tone slopes toward the corners that face the lamp" {
  patch = Patch {
    cell: Cell { column: 0, row: 0 },
    piece: 0,
    shards: [],
    weight: 1.0,
    corners: [0, 1, 2, 3],
  }

  seen = [(0.0, 0.0), (2.0, 0.0), (0.0, 4.0), (2.0, 4.0)].map(((x, y)) => vectors.vec3(x, y, 0.0))
  (flat, lit) = (vectors.vec3(0.0, 0.0, 1.0), vectors.vec3(-0.6, 0.0, 0.8))
  rise = light.tone(lit) - light.tone(flat)
  expect (shade(patch, seen, [flat, lit, flat, lit]).slope - vec2(rise / 2.0, 0.0)).length() < 1e-9
  expect (shade(patch, seen, [lit, lit, flat, flat]).slope - vec2(0.0, -rise / 4.0)).length() < 1e-9
}
