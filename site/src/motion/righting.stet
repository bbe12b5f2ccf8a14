// Brings back a fish that a pull has left folded, twisted or belly-up.
//
// Paper passes through itself here, so it can lock in ways that real paper never gets into. The
// longer that lasts, the harder the fish is drawn to its place, which turns it over and rolls its
// folds out. If a kink is still left, the paper then gathers until that slips. Both only change the
// forces, so the solver still works out every move and every tilt.
import vectors { Vec3 }
import ../paper/shards { cell_mm }
import ./elastic { Shape }

// A fish that's only bouncing is upright again within this time, and is left to itself.
const patience_seconds = 1.5

// The help takes this long to reach its full strength, and fades this many times as fast. It's over
// in about half of the ten seconds that are promised, since slow frames slow the paper down.
const rise_seconds = 2.5
const fade_rate = 3.0

// These are accelerations for each millimeter out of place.
const least_draw = 7.0
const most_draw = 7000.0

// The drag grows with the draw, or the fish would be flung past its place. 2 would allow no bounce.
const damping = 1.5

// The least that's left of the paper's resistance to being gathered.
const least_firmness = 0.0001

pub type Righting { seconds_astray: F64 }

pub fn Righting.new() -> Righting { Righting { seconds_astray: 0.0 } }

// Whether a patch has tilted by over 60 degrees, or has turned by over 41 along the glass.
pub fn is_astray(shape: Shape) -> Bool { shape.across.x + shape.down.y < cell_mm * 1.5 }

pub fn Righting.advance(edit self, seconds: F64, is_needed: Bool) {
  change = if is_needed { seconds } else { -seconds * fade_rate }
  @seconds_astray = (@seconds_astray + change).clamp(0.0, patience_seconds + rise_seconds)
}

// From 0 to 1.
fn Righting.strength(self) -> F64 { max(@seconds_astray - patience_seconds, 0.0) / rise_seconds }

// The help that's given at one moment. `give` is how freely the paper gathers, from 0 to 1.
pub data Help { draw: F64, drag: F64, give: F64 }

// The paper only begins to give at half strength, when it's too near its place to be squashed.
pub fn Righting.help(self) -> Help {
  draw = least_draw * ((most_draw / least_draw).pow(@strength()) - 1.0)
  firmness = least_firmness.pow(max(@strength() * 2.0 - 1.0, 0.0))
  Help { draw, drag: draw.sqrt() * damping, give: 1.0 - firmness }
}

// `gap` leads from a node to its place.
pub fn Help.acceleration(self, gap: Vec3<F64>, velocity: Vec3<F64>) -> Vec3<F64> {
  gap * @draw - velocity * @drag
}
