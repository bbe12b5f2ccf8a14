// All that the page asks of the paper. This module runs as Wasm, since it has the heavy work.
import vectors { Vec2 }
import ./motion/hands { Finger, Hands, Pull }
import ./motion/mesh { Mesh }
import ./motion/sheet { Room, Sheet }
import ./paper/bridges { Bridge }
import ./paper/pattern { Cut }
import ./paper/pieces { Paper, Piece }
import ./paper/sizes { PrintSize }
import ./paper/tape
import ./paper/tracks { Tracks }
import ./paper/widening { Widened }
import ./picture/facets { Facet, Skin }
import ./picture/shadow

pub unique type Toy { sheet: Sheet, hands: Hands, skins: List<Skin>, pulls: List<Pull> = [] }

// What the player is doing with the fish.
pub type Handling = by_hand(List<Finger>) | held_open

// A hand or a thread has hold of the paper at `on_paper`. A thread runs off along `away`.
pub data Clip { on_paper: Vec2<F64>, toward: Vec2<F64>, away: Vec2<F64>? }

// The stretch is a fraction, and the tilt is in degrees.
pub data Scene { facets: List<Facet>, shadow: List<u8>, clips: List<Clip>, stretch: F64, tilt: F64 }

export fn loose_pieces(cuts: [Cut]) -> List<Piece> { Paper(cuts).loose_pieces() }

// What's found in a pattern each time that it changes, or its size does.
pub data Survey { loose_pieces: List<Piece>, thin_bridges: List<Bridge> }

export fn survey(cuts: [Cut], size: PrintSize) -> Survey {
  paper = Paper(cuts)
  Survey {
    loose_pieces: paper.loose_pieces(),
    thin_bridges: bridges.find(Tracks(cuts), paper, size),
  }
}

export fn taped(cuts: [Cut], path: [Vec2<F64>]) -> List<Cut>? { tape.apply(cuts, path) }

export fn widened(cuts: [Cut], size: PrintSize) -> Widened { widening.widen(cuts, size) }

export fn cut_out(cuts: [Cut]) -> Toy {
  paper = Paper(cuts)
  mesh = Mesh(paper)
  hanging_piece = pieces.largest(paper.measure_pieces())
  Toy {
    skins: facets.skins_of(paper, mesh),
    hands: Hands(paper, mesh, hanging_piece),
    sheet: Sheet(paper, mesh, hanging_piece),
  }
}

export fn play(edit toy: Toy, seconds: F64, handling: Handling, room: Room) {
  toy.pulls = match handling {
    :by_hand(fingers) => toy.hands.follow(fingers, toy.sheet)
    :held_open => toy.hands.hold_open(seconds, room.breeze)
  }

  toy.sheet.advance(seconds, toy.pulls.map(pull => pull.grip()), room)
}

// Returns true once the paper lies flat.
export fn flatten(edit toy: Toy, seconds: F64) -> Bool {
  toy.pulls = toy.hands.follow([], toy.sheet)
  toy.sheet.flatten(seconds)
}

export fn look(toy: Toy) -> Scene {
  Scene {
    facets: facets.facets_of(toy.sheet, toy.skins),
    shadow: shadow.cast(toy.sheet, toy.skins),
    clips: toy.pulls.map(it => Clip {
      on_paper: it.seen(toy.sheet),
      toward: it.toward,
      away: it.away,
    }),
    stretch: toy.sheet.stretch(),
    tilt: toy.sheet.mean_tilt(),
  }
}
