// The tests' own ways to measure cuts. They share only the outline with the code that they check.
import vectors { Vec2 }
import ./fish
import ./pattern { Cut }
import ./sizes { PrintSize }

pub table scale_of(size: PrintSize) -> F64 {
  :full           => 1.0
  :three_quarters => 0.75
  :half           => 0.5
}

pub fn distance_to_path(place: Vec2<F64>, path: [Vec2<F64>]) -> F64 {
  var nearest = F64.infinity()
  for i in 1..path.size {
    (from, step) = (path[i - 1], path[i] - path[i - 1])
    share = ((place - from).dot(step) / max(step.length_squared(), 1e-9)).clamp(0.0, 1.0)
    nearest = min(nearest, (from + step * share - place).length())
  }

  nearest
}

pub fn path_of(one: Cut) -> List<Vec2<F64>> { one.points.map(point => point.mm()) }

// Places along a cut, at most a tenth of a millimeter apart.
pub fn places_along(one: Cut) -> List<Vec2<F64>> {
  path = path_of(one)
  List.filled_by(path.size - 1, i => i).flat_map(i => {
    count = ((path[i + 1] - path[i]).length() * 10.0).ceil().to_int_clamped(1, 20_000)
    List.filled_by(count + 1, k => path[i].mix(path[i + 1], F64(k) / F64(count)))
  })
}

// A cut that runs along the edge cuts nothing there.
pub fn is_on_paper(place: Vec2<F64>) -> Bool {
  fish.covers(place) and distance_to_path(place, path_of(Cut { points: fish.outline })) > 1e-6
}

pub fn length_of(path: [Vec2<F64>]) -> F64 {
  var length = 0.0
  for i in 1..path.size { length += (path[i] - path[i - 1]).length() }
  length
}

// Each cut lies within a tenth of a millimeter of an old one, and they keep their order.
pub fn expect_only_closed(before: [Cut], after: [Cut]) {
  var origin = 0
  for one in after {
    places = places_along(one)
    origin += before[origin..].find_where(it => {
      path = path_of(it)
      it == one or places.all(place => distance_to_path(place, path) < 0.1)
    }) else panic("a cut was added, moved or put out of order")
  }
}

// The places on the paper that were on an old cut and are on none now, but for those in leftovers
// that were too short to keep. `is_closed` says where cuts were meant to be closed.
pub fn lost_places(
  before: [Cut],
  after: [Cut],
  is_closed: fn(Vec2<F64>) -> Bool,
) -> List<Vec2<F64>> {
  paths = after.map(it => path_of(it))
  var lost = List<Vec2<F64>>()
  for one in before.filter(it => not after.has(it)) {
    for run in places_along(one).split_where(place => is_closed(place)) {
      if length_of(run) < 1.0 { continue }
      lost += run.filter(place => {
        paths.all(path => distance_to_path(place, path) >= 0.1) and is_on_paper(place)
      })
    }
  }

  lost
}
