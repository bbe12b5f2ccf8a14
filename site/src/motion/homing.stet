// Brings the fish home: to its place, out of the glass, and the right way up.
//
// It always drifts gently toward its place. But paper passes through itself here, so a pull can
// lock it in ways that real paper never gets into. The longer that lasts, the harder the fish is
// drawn to its place, which turns it over and rolls its folds out. If a kink is still left, the
// paper then gathers until that slips. These only change the forces, so the solver still works out
// every move and every tilt.
import vectors { Vec2, Vec3 }
import ../paper/shards { cell_mm }
import ./elastic { Shape }
import ./mesh { Mesh }

// How far from the glass the paper floats.
pub const hover = 7.0

// These are accelerations for each millimeter out of place. The drift is along the glass and the
// cling is toward it, and both are always there. The draw only comes to right the fish.
const drift = 7.0
pub const cling = 14.0
const least_draw = 7.0
const most_draw = 7000.0

// A strip that turned against the glass would be folded under, and stay so. So a fish that's being
// pulled may dip this far into the glass, and is eased back out at this speed once it's let go.
// The depth is more than a coil swings, since glass that's met partway can fold that too.
const most_leeway = 80.0
const leeway_speed = 20.0

// A fish that's only bouncing is upright again within this time, and is left to itself.
const patience_seconds = 1.5

// The help takes this long to reach its full strength, and fades this many times as fast. It's over
// in about half of the ten seconds that are promised, since slow frames slow the paper down.
const rise_seconds = 2.5
const fade_rate = 3.0

// The drag grows with the draw, or the fish would be flung past its place. 2 would allow no bounce.
const damping = 1.5

// The least that's left of the paper's resistance to being gathered.
const least_firmness = 0.0001

// `piece` is the one that hangs on the window.
pub type Homing { piece: Size, leeway: F64 = 0.0, seconds_astray: F64 = 0.0 }

pub fn Homing.new(piece: Size) -> Homing { Homing { piece } }

// A fish that's being pulled may go where it likes.
pub fn Homing.while_pulled(edit self) {
  @leeway = most_leeway
  @seconds_astray = 0.0
}

pub fn Homing.while_let_go(edit self, seconds: F64, mesh: Mesh, positions: [Vec3<F64>]) {
  @ease_out(seconds)
  is_needed = mesh.patches.any(patch => {
    patch.piece == @piece and is_astray(elastic.shape_of(patch, positions))
  })

  change = if is_needed { seconds } else { -seconds * fade_rate }
  @seconds_astray = (@seconds_astray + change).clamp(0.0, patience_seconds + rise_seconds)
}

// A fish that's being laid flat to be cut needs no righting.
pub fn Homing.while_flattened(edit self, seconds: F64) {
  @ease_out(seconds)
  @seconds_astray = 0.0
}

fn Homing.ease_out(edit self, seconds: F64) { @leeway = max(@leeway - leeway_speed * seconds, 0.0) }

// Whether a patch has tilted by over 60 degrees, or has turned by over 41 along the glass.
fn is_astray(shape: Shape) -> Bool { shape.across.x + shape.down.y < cell_mm * 1.5 }

// Where the glass stops the fish for now.
pub fn Homing.least_z(self) -> F64 { -@leeway }

// From 0 to 1.
fn Homing.strength(self) -> F64 { max(@seconds_astray - patience_seconds, 0.0) / rise_seconds }

// The help that's given at one moment. `give` is how freely the paper gathers, from 0 to 1.
pub data Help { draw: F64, drag: F64, give: F64 }

// The paper only begins to give at half strength, when it's too near its place to be squashed.
pub fn Homing.help(self) -> Help {
  draw = least_draw * ((most_draw / least_draw).pow(@strength()) - 1.0)
  firmness = least_firmness.pow(max(@strength() * 2.0 - 1.0, 0.0))
  Help { draw, drag: draw.sqrt() * damping, give: 1.0 - firmness }
}

// For a node of the fish, whose place on the flat sheet is `home`.
pub fn Help.acceleration(
  self,
  home: Vec2<F64>,
  position: Vec3<F64>,
  velocity: Vec3<F64>,
) -> Vec3<F64> {
  gap = Vec3.of(home, hover) - position
  Vec3.of(gap.xy() * drift, gap.z * cling) + (gap * @draw - velocity * @drag)
}
