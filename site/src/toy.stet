// All that the page asks of the paper. This module runs as Wasm, since it has the heavy work.
import ./motion/mesh { Mesh }
import ./motion/sheet { Room, Sheet }
import ./paper/pattern { Cut }
import ./paper/pieces { Paper }
import ./picture/facets { Facet, Skin }

pub unique type Toy { sheet: Sheet, skins: List<Skin> }

export fn cut_out(cuts: [Cut]) -> Toy {
  paper = Paper(cuts)
  mesh = Mesh(paper)
  Toy {
    skins: facets.skins_of(paper, mesh),
    sheet: Sheet(mesh, pieces.largest(paper.measure_pieces())),
  }
}

export fn play(edit toy: Toy, seconds: F64, room: Room) { toy.sheet.advance(seconds, [], room) }

export fn look(toy: Toy) -> List<Facet> { facets.facets_of(toy.sheet, toy.skins) }
