// Where each step of a cut was first cut.
//
// Closing part of a step rounds its new end, which can swing it off its line by a hair. A step
// that's been swung keeps the step that it came from as its origin, and every later rounding has to
// be near to that, so the swings never add up. Any other step has no origin.
import ./pattern { Cut, Point }
import ./steps { Step }

// One step of a cut as it now lies, and its origin if it has been swung.
pub data CutStep { step: Step, origin: Step? }

// A blade that stays where it is takes no step, and a step that's saved as its own origin has none.
pub fn steps_of(cut: Cut) -> List<CutStep> {
  var found = List<CutStep>()
  for i in 1..cut.points.size {
    step = Step { from: cut.points[i - 1], to: cut.points[i] }
    origin = cut.origins.get(i - 1) else none
    if step.from != step.to {
      found.push(CutStep { step, origin: if origin == step { none } else { origin } })
    }
  }

  found
}

// The cut that takes these steps, each of which has to start where the last one ended.
pub fn cut_along(path: [CutStep]) -> Cut {
  last_swung = path.find_last_where(it => it.origin is not none)
  Cut {
    points: [path[0].step.from][..] + path.map(it => it.step.to),
    origins: if last_swung is some(last) { path[..last + 1].map(it => it.origin) } else { [] },
  }
}

// What this step becomes, once closing and rounding have left only `left` of it.
pub fn CutStep.reduced_to(self, left: Step) -> CutStep {
  first = @origin else @step
  is_swung = first.turn_to(left.from) != 0 or first.turn_to(left.to) != 0
  CutStep { step: left, origin: if is_swung { first } else { none } }
}

// The origins of all the steps that run along one track. They tie its new ends down.
pub type Origins { all: List<Step> }

pub fn Origins.new() -> Origins { Origins { all: [] } }

pub fn Origins.add(edit self, source: CutStep) {
  if source.origin is some(origin) { @all.push_unique(origin) }
}

// Whether a point is under a tenth of a millimeter from every one of them.
pub fn Origins.allow(self, point: Point) -> Bool { @all.all(origin => origin.is_near(point)) }

// How far a point is from the farthest of them, in millimeters.
pub fn Origins.distance_to(self, point: Point) -> F64 {
  var farthest = 0.0
  for origin in @all { farthest = max(farthest, origin.distance_to(point.mm())) }
  farthest
}
