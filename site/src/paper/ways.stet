// The shortest way across the uncut fish from one place to another. That's as far apart as two
// hands could draw those places without stretching the paper, since a hooked fin can straighten.
import vectors { Vec2 }
import ./fish

const edge: List<Vec2<F64>> = fish.outline.map(point => point.mm())

// A taut thread only turns where the edge is hollow.
const hollows: List<Vec2<F64>> = find_hollows()

// Each is moved a hair onto the paper, so that a step from it never grazes the edge.
fn find_hollows() -> List<Vec2<F64>> {
  var found = List<Vec2<F64>>()
  for i in 1..edge.size {
    arriving = (edge[i] - edge[i - 1]).normalize_or_zero()
    leaving = (edge[i % (edge.size - 1) + 1] - edge[i]).normalize_or_zero()
    if arriving.cross(leaving) < 0.0 {
      found.push(edge[i] + (arriving + leaving).perpendicular() * 0.001)
    }
  }

  found
}

// A way that's been started, and how long it is so far.
data Way { places: List<Vec2<F64>>, length: F64 }

fn Way.end(self) -> Vec2<F64> { @places[@places.size - 1] }

// The places where the way starts, turns and ends. Both ends have to be on the paper.
pub fn shortest(from: Vec2<F64>, to: Vec2<F64>) -> List<Vec2<F64>> {
  var way = Way { places: [from], length: 0.0 }
  var open = hollows.map(hollow => Way { places: [hollow], length: F64.infinity() })
  while leaves_paper(way.end(), to) {
    for edit other in open {
      length = way.length + (other.end() - way.end()).length()
      if length < other.length and not leaves_paper(way.end(), other.end()) {
        other = Way { places: way.places + [other.end()], length }
      }
    }

    open.sort_by(it => (-it.length - (to - it.end()).length()).ordered_bits())
    way = open.pop() else panic("the fish is in one piece")
  }

  way.places + [to]
}

pub fn length_of(places: [Vec2<F64>]) -> F64 {
  var total = 0.0
  for i in 1..places.size { total += (places[i] - places[i - 1]).length() }
  total
}

fn leaves_paper(from: Vec2<F64>, to: Vec2<F64>) -> Bool {
  for i in 1..edge.size {
    if cross(from, to, edge[i - 1], edge[i]) { return true }
  }

  false
}

// Whether the step from `from` to `to` crosses the one from `start` to `end`.
pub fn cross(from: Vec2<F64>, to: Vec2<F64>, start: Vec2<F64>, end: Vec2<F64>) -> Bool {
  is_right_of(from, to, start) != is_right_of(from, to, end)
    and is_right_of(start, end, from) != is_right_of(start, end, to)
}

fn is_right_of(from: Vec2<F64>, to: Vec2<F64>, place: Vec2<F64>) -> Bool {
  (to - from).cross(place - from) > 0.0
}
