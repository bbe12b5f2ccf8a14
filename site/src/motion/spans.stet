// The paper between two places where the fish is held.
import vectors { Vec2, Vec3 }
import ../paper/ways
import ./mesh { Anchor, Mesh }

// The length is that of the shortest way from one hold to the other, before any cuts were made.
pub data Span { from: Anchor, to: Anchor, length: F64 }

// There's a span between each two holds.
pub fn between(holds: [Anchor], mesh: Mesh) -> List<Span> {
  var spans = List<Span>()
  for i, from in holds {
    for to in holds[..i] {
      way = ways.shortest(mesh.place_of(from), mesh.place_of(to))
      spans.push(Span { from, to, length: ways.length_of(way) })
    }
  }

  spans
}

// How much farther apart the holds are than the uncut fish could reach, as a fraction.
pub fn Span.stretch(self, positions: [Vec3<F64>]) -> F64 {
  (@to.blend(positions) - @from.blend(positions)).length() / max(@length, 1.0) - 1.0
}
