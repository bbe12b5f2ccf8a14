// The tools, and the cuts that each one makes from a drag.
import vectors { Vec2 }
import ./fish
import ./pattern { Cut }
import ./stamps { Settings, Stamp }

pub table Tool | label: Str | stamp: Stamp? | hint: Str {
  pull         | "Pull"     | none          | "Drag any edge of the fish, and then let go."
  knife        | "Knife"    | none          | "Draw a cut. Close a loop, and a piece comes loose."
  ruler        | "Ruler"    | none          | "Drag to make one straight cut."
  slits        | "Slits"    | some(:slits)  | "Drag along the fish, the way that it should stretch."
  scales       | "Scales"   | some(:scales) | "Drag from the head toward the tail."
  rings        | "Rings"    | some(:rings)  | "Drag outward from a center. Later, pull that center."
  spiral       | "Spiral"   | some(:spiral) | "Drag outward from a center. Later, pull that center."
  tape         | "Tape"     | none          | "Click or drag over a cut to close it again."
}

// The knife ignores wobbles smaller than this, in millimeters.
const knife_step = 1.2

// A knife that comes back this near to its start finishes the loop.
const loop_gap = 3.0

// `path` is every place that the pointer has been during the drag.
pub fn Tool.cuts(self, path: [Vec2<F64>], settings: Settings) -> List<Cut> {
  [from, ..] = path else return []
  to = path[path.size - 1]
  if @stamp is some(stamp) { return stamp.cuts(from, to, settings) }

  stroke: List<Vec2<F64>> = match self {
    :knife => looped(steadied(path))
    :ruler if (to - from).length() >= knife_step => [from, to]
    else => []
  }

  cut = Cut.through(stroke) else return []
  if fish.is_touched_by(cut) { [cut] } else { [] }
}

fn steadied(path: [Vec2<F64>]) -> List<Vec2<F64>> {
  var kept: List<Vec2<F64>> = [path[0]]
  for place in path {
    if (place - kept[kept.size - 1]).length() >= knife_step { kept.push(place) }
  }

  if kept.size > 1 { kept.push(path[path.size - 1]) }
  kept
}

fn looped(take path: List<Vec2<F64>>) -> List<Vec2<F64>> {
  start = path[0]
  has_left = path.any(place => (place - start).length() > loop_gap * 2.0)
  if has_left and (path[path.size - 1] - start).length() <= loop_gap { path.push(start) }
  path
}
