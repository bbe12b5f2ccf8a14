// Ready-made patterns to start from. The player could make any of them with the tools.
import vectors { vec2 }
import ./pattern { Cut, Pattern }
import ./stamps { Settings, Stamp }
import ./tape

pub table Design | label: Str {
  plain          | "Uncut"
  net            | "Net"
  carp           | "Carp"
  whirlpool      | "Whirlpool"
}

pub fn Design.pattern(self) -> Pattern {
  var made = Pattern()
  if not made.add(@cuts()) { panic("every design fits in a pattern") }
  made
}

// Whether New fish could give this pattern again, so that nothing is lost by replacing it.
pub fn is_ready_made(pattern: Pattern) -> Bool {
  Design.all.any(it => it.cuts().map(cut => cut.points) == pattern.cuts.map(cut => cut.points))
}

fn Design.cuts(self) -> List<Cut> {
  match self {
    :plain => []
    :net => net_cuts
    :carp => carp_cuts
    :whirlpool => whirlpool()
  }
}

const net_cuts = taped(Stamp.slits.cuts(vec2(-70.0, 0.0), vec2(45.0, 0.0), Settings {}), [
  (35.0, 40.0), (35.0, 37.5),
])

const carp_cuts =
  taped(Stamp.scales.cuts(vec2(-72.0, 0.0), vec2(42.0, 0.0), Settings {}), carp_clicks)

const carp_clicks = [
  (-34.6, 58.0), (-27.5, 81.5), (-9.0, -81.0), (20.5, -56.8), (18.5, 60.0), (28.0, -40.5),
]

// Stamped rows come too near the edge here and there, and a click of tape mends each such place.
fn taped(take cuts: List<Cut>, clicks: [(F64, F64)]) -> List<Cut> {
  for (x, y) in clicks {
    cuts = tape.leftovers(cuts, [vec2(x, y)]) else panic("no two stamped cuts share a track")
  }

  // For the player, a design is first cut just as it's given.
  cuts.map(cut => Cut { ..cut, origins: [] })
}

// Each arm of the spiral is cut through to the edge, so that the head and tail hang by its coil.
fn whirlpool() -> List<Cut> {
  (center, radius) = (vec2(-16.0, 0.0), vec2(0.0, 49.0))
  outlets = [1.0, -1.0].filter_map(side => {
    Cut.through([
      center + radius * side,
      center + vec2(0.0, 59.0 * side),
      center + vec2(9.0, 85.0 * side),
    ])
  })

  Stamp.spiral.cuts(center, center + radius, Settings { spacing: 8 }) + outlets
}
