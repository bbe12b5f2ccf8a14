// The paper between two places where the fish is held.
//
// The patches are softer than real paper, since stiffer ones would be too slow to twist. That only
// shows where a pull runs straight through uncut paper, so fibers along that way take the load.
import math
import vectors { Vec2, Vec3 }
import ../paper/pieces { Paper }
import ../paper/shards { cell_mm }
import ../paper/ways
import ./equations { Matrix }
import ./mesh { Anchor, Mesh }

// This is the force that would double a fiber's length. A hand's hardest pull adds 0.1%.
const fiber_stiffness = 2_800_000_000.0

// The fibers between two holds may grow by this fraction in all.
const most_strain = 0.003

// A straight line of uncut paper, which can buckle but hardly gets longer.
pub data Fiber { from: Anchor, to: Anchor, length: F64 }

// The length is that of the shortest way from one hold to the other, before any cuts were made.
// If a cut now crosses that way, there are no fibers, and the paper is free to open.
pub data Span { from: Anchor, to: Anchor, length: F64, fibers: List<Fiber> }

// There's a span between each two holds, which have to be on one piece.
pub fn between(holds: [Anchor], paper: Paper, mesh: Mesh) -> List<Span> {
  var spans = List<Span>()
  for i, from in holds {
    for to in holds[..i] {
      way = ways.shortest(mesh.place_of(from), mesh.place_of(to))
      fibers = fibers_along(way, mesh.piece_of(from), paper, mesh) else []
      spans.push(Span { from, to, length: ways.length_of(way), fibers })
    }
  }

  spans
}

// Returns none if a cut crosses the way.
fn fibers_along(way: [Vec2<F64>], piece: Size, paper: Paper, mesh: Mesh) -> List<Fiber>? {
  var fibers = List<Fiber>(), from = try mesh.anchor_at(way[0], piece, paper)
  for i in 1..way.size {
    (start, end) = (way[i - 1], way[i])
    if paper.rims.any(rim => ways.cross(start, end, rim.from, rim.to)) { return none }

    // No fiber is longer than a cell, so that they follow the paper as it curls.
    count = ((end - start).length() / cell_mm).to_int_clamped() + 1
    for step in 1..=count {
      to = try mesh.anchor_at(start.mix(end, F64(step) / F64(count)), piece, paper)
      fibers.push(Fiber { from, to, length: (end - start).length() / F64(count) })
      from = to
    }
  }

  fibers
}

// How much farther apart the holds are than the uncut fish could reach, as a fraction.
pub fn Span.stretch(self, positions: [Vec3<F64>]) -> F64 {
  (@to.blend(positions) - @from.blend(positions)).length() / max(@length, 1.0) - 1.0
}

// This follows the fibers over every bend, so it catches a way that's curled as well as stretched.
pub fn Span.is_overstrained(self, positions: [Vec3<F64>]) -> Bool {
  math.sum_of(@fibers, fiber => fiber.step(positions).length()) > @length * (1.0 + most_strain)
}

fn Fiber.step(self, positions: [Vec3<F64>]) -> Vec3<F64> {
  @to.blend(positions) - @from.blend(positions)
}

fn Fiber.stiffness(self) -> F64 { fiber_stiffness / max(@length, 1.0) }

// What each node adds to the step from one end to the other.
fn Fiber.shares(self) -> [(Size, F64); 8] {
  var shares = [(Size(0), 0.0); 8]
  for i in 0..4 {
    shares[i] = (@from.corners[i], -@from.shares[i])
    shares[i + 4] = (@to.corners[i], @to.shares[i])
  }

  shares
}

pub fn Fiber.add_force(self, positions: [Vec3<F64>], edit forces: List<Vec3<F64>>) {
  step = @step(positions)
  force = step.normalize_or_zero() * (max(step.length() - @length, 0.0) * @stiffness())
  for (node, share) in @shares() { forces[node] -= force * share }
}

pub fn Fiber.add_stiffness(self, edit matrix: Matrix) {
  for (row, row_share) in @shares() {
    for (column, share) in @shares() {
      if column <= row { matrix.add(row, column, row_share * share * @stiffness()) }
    }
  }
}
