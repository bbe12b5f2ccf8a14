// What there is to draw of each patch of paper, and where it appears as the sheet moves.
import vectors { Vec2, Vec3, vec2 }
import ../motion/elastic
import ../motion/mesh { Mesh, Patch }
import ../motion/sheet { Sheet }
import ../paper/pieces { Paper }
import ../paper/shards { Cell, cell_mm }
import ./gilding
import ./light
import ./polygons { Polygon }

// Neighbors overlap by this much, or the window would show through the joins between them.
const overlap = 0.28

// The tone is `tone` at `middle`, and changes by `slope` with each millimeter from there.
pub data Shading { middle: Vec2<F64>, tone: F64, slope: Vec2<F64> }

// A patch's paper, its gold paint and its free edges.
pub data Skin { paper: List<Polygon>, gold: List<Polygon>, rims: List<(Vec2<F64>, Vec2<F64>)> }

pub data Facet { skin: Skin, shading: Shading, is_loose: Bool }

// The skin of each patch, as it is on the flat sheet.
pub fn skins_of(paper: Paper, mesh: Mesh) -> List<Skin> {
  var rims = List.filled(paper.shards.size, List<(Vec2<F64>, Vec2<F64>)>())
  for rim in paper.rims { rims[rim.shard].push((rim.from, rim.to)) }
  dabs = dabs_by_cell()

  mesh.patches.map(patch => {
    outlines = patch.shards.map(shard => Polygon { corners: paper.shards[shard].corners() })
    nearby = dabs.get(patch.cell) else []
    Skin {
      paper: outlines.map(outline => outline.grown(overlap)),
      gold: outlines.flat_map(
        it => nearby.filter_map(dab => dab.clipped_to(it.grown(overlap * 2.0)))
      ),
      rims: patch.shards.flat_map(shard => rims[shard]),
    }
  })
}

// A dab is smaller than a cell, so it can only reach the cells around its middle.
fn dabs_by_cell() -> Map<Cell, List<Polygon>> {
  var dabs = Map<Cell, List<Polygon>>()
  for dab in gilding.dabs {
    Cell { column, row } = Cell.at(dab.middle())
    for i in 0..9 {
      dabs.get_or_insert(Cell { column: column + i % 3 - 1, row: row + i / 3 - 1 }, []).push(dab)
    }
  }

  dabs
}

// The facets as the viewer sees them, from the farthest to the nearest.
pub fn facets_of(sheet: Sheet, skins: [Skin]) -> List<Facet> {
  patches = sheet.mesh.patches
  normals = node_normals(sheet)
  seen = sheet.positions.map(position => Vec3.of(light.project(position), position.z))
  depths = List.filled_by(patches.size, i => {
    (patches[i].anchor(skins[i].paper[0].middle()).blend(seen).z * 100.0).to_int_clamped()
  })

  List.filled_by(patches.size, i => i).sorted_by(i => depths[i]).map(i => Facet {
    skin: skins[i].moved(home => patches[i].anchor(home).blend(seen).xy()),
    shading: shade(patches[i], seen, normals),
    is_loose: patches[i].piece != sheet.hanging_piece,
  })
}

fn Skin.moved(self, move: fn(Vec2<F64>) -> Vec2<F64>) -> Skin {
  Skin {
    paper: @paper.map(polygon => Polygon { corners: polygon.corners.map(it => move(it)) }),
    gold: @gold.map(polygon => Polygon { corners: polygon.corners.map(it => move(it)) }),
    rims: @rims.map(((from, to)) => (move(from), move(to))),
  }
}

// Each node faces the mean way of the patches around it, so that light runs smoothly over a curve.
fn node_normals(sheet: Sheet) -> List<Vec3<F64>> {
  var normals = List.filled(sheet.positions.size, Vec3<F64>.zero())
  for patch in sheet.mesh.patches {
    normal = elastic.shape_of(patch, sheet.positions).normal()
    for node in patch.corners { normals[node] += normal }
  }

  normals.map(normal => normal.normalize_or_zero())
}

// Fits an even slope of tone to the tones at a patch's corners, on whichever side is showing.
fn shade(patch: Patch, seen: [Vec3<F64>], normals: [Vec3<F64>]) -> Shading {
  shape = elastic.shape_of(patch, seen)
  (across, down) = (shape.across.xy(), shape.down.xy())
  area = across.cross(down)
  side = if area < 0.0 { -1.0 } else { 1.0 }

  var tones = [0.0; 4], middle = Vec2<F64>.zero()
  for i, node in patch.corners {
    tones[i] = light.tone(normals[node] * side)
    middle += seen[node].xy() / 4.0
  }

  rise_across = (tones[1] - tones[0] + tones[3] - tones[2]) / 2.0
  rise_down = (tones[2] - tones[0] + tones[3] - tones[1]) / 2.0
  slope = (across.perpendicular() * rise_down - down.perpendicular() * rise_across)
    / (side * max(area.abs(), 1.0))
  Shading { middle, tone: (tones[0] + tones[1] + tones[2] + tones[3]) / 4.0, slope }
}
