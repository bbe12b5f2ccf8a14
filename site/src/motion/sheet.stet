// The paper in motion. The glass is at z = 0, and z grows toward the viewer.
//
// Each step lets the nodes coast, and then corrects them all at once for the forces that they'd
// feel there. This is projective dynamics, which stays steady with paper that's very stiff.
import vectors { Vec2, Vec3, vec2, vec3 }
import ../paper/pieces { Paper }
import ../paper/shards { cell_mm }
import ./elastic
import ./equations { Factors, Matrix }
import ./homing { Help, Homing, cling, hover }
import ./mesh { Anchor, Mesh, Node }
import ./spans { Span }

const step_seconds = 1.0 / 480.0

// This is only to be sure that a step ends. Two fingers seldom need more than one extra correction,
// though a tight bunch has needed over a hundred.
const most_extra_corrections = 1000

// A hand pulls like a spring, but never hard enough to tear the paper.
const grip_stiffness = 200_000.0
const grip_slack = 14.0

// A piece is fully taut once two hands are this much farther apart than the places that they hold.
// It's small, since strips that buckle before the twist comes may each go their own way.
const taut_pull = 2.0

// These are accelerations for each millimeter out of place, or for each millimeter a second.
const cling_at_sill = 900.0
const air_drag = 1.7

const gravity = 420.0

// A point of the paper that's held, and where the hand is.
pub data Grip { anchor: Anchor, hand: Vec3<F64> }

// Loose pieces fall along `down`, and stay inside the window's frame, which is `frame` away from
// its middle. A breeze of 0 is still air.
pub data Room {
  down: Vec2<F64> = vec2(0.0, 1.0),
  frame: Vec2<F64> = vec2(220.0, 120.0),
  breeze: F64 = 0.0,
}

pub type Sheet {
  pub readonly mesh: Mesh,
  pub readonly positions: List<Vec3<F64>>,
  pub readonly hanging_piece: Size,
  paper: Paper,
  velocities: List<Vec3<F64>>,
  clock: F64 = 0.0,
  seconds_owed: F64 = 0.0,
  homing: Homing,

  // The equations depend on where the paper is held, so they're factored again when that changes.
  factors: Factors,
  held: List<Anchor> = [],
  spans: List<Span> = [],
}

pub fn Sheet.new(take paper: Paper, take mesh: Mesh, hanging_piece: Size) -> Sheet {
  Sheet {
    positions: mesh.nodes.map(node => Vec3.of(node.home, 0.0)),
    velocities: List.filled(mesh.nodes.size, Vec3<F64>.zero()),
    factors: factor(mesh, [], []),
    homing: Homing(hanging_piece),
    hanging_piece,
    paper,
    mesh,
  }
}

fn factor(mesh: Mesh, held: [Anchor], spans: [Span]) -> Factors {
  order =
    List.filled_by(mesh.nodes.size, i => Size(i)).sorted_by(i => dissection_level(mesh.nodes[i]))
  var matrix = Matrix(order)
  for i, node in mesh.nodes { matrix.add(i, i, node.mass / (step_seconds * step_seconds)) }
  for anchor in held {
    for i, node in anchor.corners {
      matrix.add(node, node, grip_stiffness * anchor.shares[i].abs())
    }
  }

  for span in spans {
    for fiber in span.fibers { fiber.add_stiffness(edit matrix) }
  }

  elastic.add_stiffness(mesh, edit matrix)
  matrix.factor()
}

// In nested dissection, the nodes on a line that halves the grid come after those of both halves.
fn dissection_level(node: Node) -> Int {
  grid = node.home / cell_mm
  (column, row) = (grid.x.round().to_int_clamped(), grid.y.round().to_int_clamped())
  max((column | 64).trailing_zeros() * 2 + 1, (row | 64).trailing_zeros() * 2)
}

fn Sheet.hold(edit self, take held: List<Anchor>) {
  if held == @held { return }
  on_fish = held.filter(anchor => @mesh.piece_of(anchor) == @hanging_piece)
  @spans = spans.between(on_fish, @paper, @mesh)
  @factors = factor(@mesh, held, @spans)
  @held = held
}

// It takes two holds to pull the fish, and there's a span between each two. A finger that's alone
// has a thread to answer it, and one that holds a loose piece isn't pulling the fish.
fn Sheet.is_pulled(self) -> Bool { not @spans.is_empty() }

pub fn Sheet.advance(edit self, seconds: F64, grips: [Grip], room: Room) {
  @hold(grips.map(grip => grip.anchor))
  outside = @mesh.nodes.map(node => @outside_force(node, room))
  tautness = @tautness(grips)
  @clock += seconds
  @seconds_owed += seconds
  while @seconds_owed >= step_seconds / 2.0 {
    @step(outside, tautness, grips, room)
    @seconds_owed -= step_seconds
  }
}

fn Sheet.step(edit self, outside: [Vec3<F64>], tautness: [F64], grips: [Grip], room: Room) {
  if @is_pulled() {
    @homing.while_pulled()
  } else {
    @homing.while_let_go(step_seconds, @mesh, @positions)
  }

  help = @homing.help()
  var give = List.filled(tautness.size, 0.0)
  give[@hanging_piece] = help.give

  var next = List.filled_by(@positions.size, i => @positions[i] + @velocities[i] * step_seconds)
  var forces = List.filled_by(next.size, i => outside[i] + @settling_force(i, help, room))
  elastic.add_forces(@mesh, next, tautness, give, edit forces)
  for grip in grips { grip.add_force(next, edit forces) }
  @correct(edit next, forces)

  // After a jerk, close holds coast so far apart that one correction doesn't bring them back.
  for _ in 0..most_extra_corrections {
    if not @spans.any(span => span.is_overstrained(next)) { break }
    @correct(edit next, List.filled(next.size, Vec3<F64>.zero()))
  }

  for i, edit position in next {
    if @mesh.nodes[i].piece != @hanging_piece { position += room.push_inside(position) }
    @velocities[i] = (position - @positions[i]) * (1.0 / step_seconds - air_drag)
  }

  @positions = next
}

// Moves the nodes for these forces and those of the fibers, as far as the glass lets them go.
fn Sheet.correct(self, edit positions: List<Vec3<F64>>, take forces: List<Vec3<F64>>) {
  var moves = forces
  for span in @spans {
    for fiber in span.fibers { fiber.add_force(positions, edit moves) }
  }

  @factors.solve(edit moves)
  for i, edit position in positions {
    is_hanging = @mesh.nodes[i].piece == @hanging_piece
    position += moves[i]
    position.z = max(position.z, if is_hanging { @homing.least_z() } else { 0.0 })
  }
}

// How hard each piece is pulled, from 0 to 1.
fn Sheet.tautness(self, grips: [Grip]) -> List<F64> {
  var tautness = List.filled(@paper.pieces.count(), 0.0)
  for i, one in grips {
    piece = @mesh.piece_of(one.anchor)
    for other in grips[..i] {
      if @mesh.piece_of(other.anchor) != piece { continue }
      flat = (@mesh.place_of(one.anchor) - @mesh.place_of(other.anchor)).length()
      pull = (one.hand - other.hand).length() - flat
      tautness[piece] = max(tautness[piece], min(pull / taut_pull, 1.0))
    }
  }

  tautness
}

// The breeze runs from nose to tail and grows as it goes, so the fish seems to swim.
fn Sheet.outside_force(self, node: Node, room: Room) -> Vec3<F64> {
  strength = room.breeze * (0.2 + (node.home.x + 130.0) / 260.0)
  phase = node.home.x / 42.0 - @clock * 2.6
  ripple = (phase * 1.5 + node.home.y / 35.0).sin()
  wind = vec3(0.0, phase.sin() * 45.0, phase.cos() * 110.0 + ripple * 90.0) * strength
  fall = if node.piece == @hanging_piece { 0.0 } else { gravity }
  (wind + Vec3.of(room.down * fall, 0.0)) * node.mass
}

// The hanging piece is brought home, and a loose one only clings to the glass. It clings hard by
// the sill, or it would topple edge-on and couldn't be seen.
fn Sheet.settling_force(self, i: Size, help: Help, room: Room) -> Vec3<F64> {
  (node, position) = (@mesh.nodes[i], @positions[i])
  if node.piece == @hanging_piece {
    return help.acceleration(node.home, position, @velocities[i]) * node.mass
  }

  is_by_sill = (room.frame - position.xy()).dot(room.down) < 35.0
  pull = if is_by_sill { -position.z * cling_at_sill } else { (hover - position.z) * cling }
  vec3(0.0, 0.0, pull * node.mass)
}

fn Grip.add_force(self, positions: [Vec3<F64>], edit forces: List<Vec3<F64>>) {
  gap = @hand - @anchor.blend(positions)
  force = gap * (grip_stiffness * grip_slack / max(gap.length(), grip_slack))
  for i, node in @anchor.corners { forces[node] += force * @anchor.shares[i] }
}

// The push is limited, since a window that's resized can leave a piece far outside.
fn Room.push_inside(self, position: Vec3<F64>) -> Vec3<F64> {
  gap = position.xy().min(@frame).max(-@frame) - position.xy()
  Vec3.of(gap / max(gap.length(), 1.0), 0.0)
}

// Eases every piece back to its place, flat on the glass. Returns true once they're all there.
pub fn Sheet.flatten(edit self, seconds: F64) -> Bool {
  @hold([])
  @homing.while_flattened(seconds)
  share = 1.0 - (-14.0 * seconds).exp()
  var is_flat = true
  for i, node in @mesh.nodes {
    gap = Vec3.of(node.home, 0.0) - @positions[i]
    if gap.length() > 0.05 { is_flat = false }
    @positions[i] += gap * share
    @velocities[i] = Vec3<F64>.zero()
  }

  is_flat
}

// How much farther apart any two holds on the fish are than it could reach uncut, as a fraction.
pub fn Sheet.stretch(self) -> F64 {
  var most = 0.0
  for span in @spans { most = max(most, span.stretch(@positions)) }
  most
}

// The angle between a patch and the glass, in degrees.
pub fn Sheet.tilt_of(self, patch: mesh.Patch) -> F64 {
  elastic.shape_of(patch, @positions).normal().z.abs().clamp(0.0, 1.0).acos().to_degrees()
}

// The tilt of the hanging piece, averaged over its area.
pub fn Sheet.mean_tilt(self) -> F64 {
  var total = 0.0, weight = 0.0
  for patch in @mesh.patches {
    if patch.piece != @hanging_piece { continue }
    total += @tilt_of(patch) * patch.weight
    weight += patch.weight
  }

  total / weight
}
