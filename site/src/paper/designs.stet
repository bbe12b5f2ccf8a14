// Ready-made patterns to start from. The player could make any of them with the stamps.
import vectors { vec2 }
import ./pattern { Cut, Pattern }
import ./stamps { Settings, Stamp }

pub table Design | label: Str {
  plain          | "Uncut"
  net            | "Net"
  carp           | "Carp"
  whirlpool      | "Whirlpool"
}

pub fn Design.pattern(self) -> Pattern {
  var made = Pattern()
  if not made.add(@cuts()) { panic("every design fits in a pattern") }
  made
}

fn Design.cuts(self) -> List<Cut> {
  match self {
    :plain => []
    :net => Stamp.slits.cuts(vec2(-70.0, 0.0), vec2(45.0, 0.0), Settings {})
    :carp => Stamp.scales.cuts(vec2(-72.0, 0.0), vec2(42.0, 0.0), Settings {})
    :whirlpool => Stamp.spiral.cuts(vec2(-24.0, 0.0), vec2(24.0, 0.0), Settings {})
  }
}
