import math
import ../motion/sheet { hang, pull_ends }
import ../paper/pattern { cut }
import ../paper/stamps { Settings, Stamp }

fn area(polygon: Polygon) -> F64 {
  corners = polygon.corners
  math.sum_of(
    List.filled_by(corners.size, i => i),
    i => corners[i].cross(corners[(i + 1) % corners.size]) / 2.0,
  )
}

fn paper_area(skin: Skin) -> F64 { math.sum_of(skin.paper, polygon => area(polygon)) }

fn normal_of(patch: Patch, sheet: Sheet) -> Vec3<F64> {
  corners = patch.corners.map(node => sheet.positions[node])
  (corners[3] - corners[0]).cross(corners[2] - corners[1]).normalize_or_zero()
}

test "flat paper is drawn where it lies, in one even tone" {
  cuts = [cut([(620, -900), (620, 900)])]
  sheet = hang(cuts)
  for facet in facets_of(sheet, skins_of(Paper(cuts), sheet.mesh)) {
    expect facet.shading.tone.is_near(0.5, 0.001) and facet.shading.slope.length() < 1e-9
    expect facet.is_loose == (facet.skin.paper[0].middle().x > 62.0)
  }
}

// The tone of each of a patch's corners, which faces the mean way of the patches that share it.
fn corner_tones(patch: Patch, sheet: Sheet, side: F64) -> List<F64> {
  patch.corners.map(node => {
    var total = Vec3<F64>.zero()
    for other in sheet.mesh.patches {
      if other.corners.has(node) { total += normal_of(other, sheet) }
    }

    light.tone(total.normalize_or_zero() * side)
  })
}

test "each strip of an open net is as narrow and as bright as its computed tilt makes it" {
  cuts = Stamp.slits.cuts(vec2(-70.0, 0.0), vec2(45.0, 0.0), Settings {})
  var sheet = hang(cuts), steep_count = 0, glinting_count = 0
  pull_ends(edit sheet, 90.0)
  skins = skins_of(Paper(cuts), sheet.mesh)
  drawn = facets_of(sheet, skins)
  for i, patch in sheet.mesh.patches {
    if patch.weight < 0.99 { continue }
    corners = patch.corners.map(node => sheet.positions[node])
    middle = (corners[0] + corners[1] + corners[2] + corners[3]) / 4.0
    normal = normal_of(patch, sheet)
    facet = drawn.min_by(it => (it.shading.middle - light.project(middle)).length().ordered_bits())
      else panic("nothing is drawn")

    // A tilted square is narrowed by its angle to the line of sight, and enlarged by being near.
    sight = (vectors.vec3(-260.0, -110.0, 800.0) - middle) / (800.0 - middle.z)
    expected = normal.dot(sight) * (800.0 / (800.0 - middle.z)).powi(2)
    tones = corner_tones(patch, sheet, if expected < 0.0 { -1.0 } else { 1.0 })
    expect facet.shading.tone.is_near(math.sum_of(tones, tone => tone) / 4.0, 1e-9)

    if skins[i].paper.size > 1 { continue }
    expect (paper_area(facet.skin) / paper_area(skins[i])).is_near(expected, 0.06)

    if sheet.tilt_of(patch) < 40.0 { continue }
    steep_count += 1
    toward_lamp = normal.dot(vectors.vec3(-0.62, -0.42, 0.663))
    if toward_lamp > 0.93 { expect facet.shading.tone > 0.6 }

    if toward_lamp >= 0.3 or expected <= 0.0 { continue }

    // A patch in a tight bend may catch the glint at a corner, and its other corners are still
    // dark.
    dull = tones.filter(tone => tone <= 0.9)
    expect math.sum_of(dull, tone => tone) / F64(dull.size) < 0.45 and facet.shading.tone < 0.5
    if dull.size < 4 { glinting_count += 1 }
  }

  expect steep_count > 100 and glinting_count > 0
}

test "the tone slopes toward the corners that face the lamp" {
  patch = Patch {
    cell: Cell { column: 0, row: 0 },
    piece: 0,
    shards: [],
    weight: 1.0,
    corners: [0, 1, 2, 3],
  }

  seen = [(0.0, 0.0), (2.0, 0.0), (0.0, 4.0), (2.0, 4.0)].map(((x, y)) => vectors.vec3(x, y, 0.0))
  (flat, lit) = (vectors.vec3(0.0, 0.0, 1.0), vectors.vec3(-0.6, 0.0, 0.8))
  rise = light.tone(lit) - light.tone(flat)
  expect (shade(patch, seen, [flat, lit, flat, lit]).slope - vec2(rise / 2.0, 0.0)).length() < 1e-9
  expect (shade(patch, seen, [lit, lit, flat, flat]).slope - vec2(0.0, -rise / 4.0)).length() < 1e-9
}
