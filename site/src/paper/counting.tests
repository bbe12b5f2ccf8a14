// Compares the count of pieces with two models that know nothing of shards or seams.
import random
import vectors { Vec2 }
import ./fish
import ./pattern { Cut, cut }
import ./pieces { Paper }

// Cuts in eight directions on a lattice overlap, meet end to end, and run through cells' corners.
const lattice = 8
const lattice_step = 20

// With this many pixels to a step, the smallest piece that such cuts can make still has one.
const zoom = 6
const width = lattice * zoom + 3

data Stroke { x: Int, y: Int, across: Int, down: Int, steps: Int }

fn Stroke.at(self, step: Int, scale: Int) -> (Int, Int) {
  (@x * scale + @across * step, @y * scale + @down * step)
}

fn lattice_strokes(seed: u64) -> List<Stroke> {
  var dice = random.new(seed), strokes = List<Stroke>()
  for _ in 0..dice.below(120) {
    (x, y) = (dice.below(lattice + 1), dice.below(lattice + 1))
    (across, down) = (dice.below(3) - 1, dice.below(3) - 1)
    stroke = Stroke { x, y, across, down, steps: dice.below(lattice) + 1 }
    end = stroke.at(stroke.steps, 1)
    if end != (x, y) and 0 <= end.0 <= lattice and 0 <= end.1 <= lattice { strokes.push(stroke) }
  }

  strokes
}

// Paints the strokes as walls, and counts the floods that it takes to fill all the other pixels.
fn count_by_flooding(strokes: [Stroke]) -> Int {
  var filled = Set<(Int, Int)>(), floods = 0
  for stroke in strokes {
    for step in 0..=stroke.steps * zoom { filled.add(stroke.at(step, zoom)) }
  }

  for pixel in 0..width * width {
    var front: List<(Int, Int)> = [(pixel % width - 1, pixel / width - 1)]
    if not filled.has(front[0]) { floods += 1 }
    while front.pop() is some((x, y)) {
      if filled.has((x, y)) or min(x, y) < -1 or max(x, y) >= width - 1 { continue }
      filled.add((x, y))
      front.extend([(x + 1, y), (x - 1, y), (x, y + 1), (x, y - 1)])
    }
  }

  floods
}

test "cuts on a lattice leave as many pieces as a flood fill finds" (seed: u64) {
  strokes = lattice_strokes(seed)
  cuts = strokes.map(stroke => {
    cut([stroke.at(0, lattice_step), stroke.at(stroke.steps * lattice_step, lattice_step)])
  })

  expect Paper(cuts).pieces.count() == count_by_flooding(strokes)
}

// How far along the first segment it crosses the second, from 0 to 1.
fn crossing(from: Vec2<F64>, to: Vec2<F64>, start: Vec2<F64>, end: Vec2<F64>) -> F64? {
  turn = (to - from).cross(end - start)
  (here, there) = ((start - from).cross(end - start) / turn, (start - from).cross(to - from) / turn)
  if 0.0 < here < 1.0 and 0.0 <= there < 1.0 { here } else { none }
}

// By Euler's formula, each chord of the fish adds a piece, and so does each crossing of two chords.
// That assumes that no three lines meet, so it returns none if they come close to doing so.
fn count_by_euler(cuts: [Cut]) -> Int? {
  edge = fish.outline.map(point => point.mm())
  var count = 1
  for i, one in cuts {
    (from, to) = (one.points[0].mm(), one.points[1].mm())
    var stops = List<F64>()
    for k in 1..edge.size {
      if crossing(from, to, edge[k - 1], edge[k]) is some(stop) { stops.push(stop) }
    }

    count += stops.size / 2
    for other in cuts[..i] {
      stop = crossing(from, to, other.points[0].mm(), other.points[1].mm()) else continue
      stops.push(stop)
      if fish.covers(from.mix(to, stop)) { count += 1 }
    }

    if stops.any(stop => stops.count(other => other.is_near(stop, 1e-9)) > 1) { return none }
    if edge.any(point => (point - from).cross(to - from).abs() < 1e-6) { return none }
  }

  count
}

test "cuts right across the fish leave as many pieces as Euler's formula gives" (seed: u64) {
  var dice = random.new(seed), cuts = List<Cut>()
  for _ in 0..dice.below(14) {
    (start, end) = (dice.below(2800) - 1400, dice.below(2800) - 1400)
    cuts.push(
      if dice.below(2) == 0 {
        cut([(start, -900), (end, 900)])
      } else {
        cut([(-1400, start), (1400, end)])
      }
    )
  }

  expected = count_by_euler(cuts) else return
  expect Paper(cuts).pieces.count() == expected
}
