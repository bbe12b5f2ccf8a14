import math
import ./pattern { cut }
import ./samples { awkward_cuts }

fn areas_after(cuts: [Cut]) -> List<F64> {
  split_along([square(Cell { column: 0, row: 0 })], segments_of(cuts))
    .map(shard => shard.area().round_to(6))
}

test "a cut splits the shards that it enters, from side to side" {
  expect areas_after([cut([(10, -5), (10, 20)])]) == [12.0, 4.0]
  expect areas_after([cut([(0, 0), (50, 50)]), cut([(0, 40), (15, 25)])]) == [8.0, 4.0, 4.0]
}

test "a cut that only touches a shard leaves it whole" {
  expect areas_after([cut([(0, -10), (0, 60)])]) == [16.0]
  expect areas_after([cut([(-10, 10), (10, -10)])]) == [16.0]
  expect areas_after([cut([(20, -30), (20, 0)])]) == [16.0]
}

test "the shards of the uncut fish fill its outline" {
  edge = fish.outline.map(point => point.mm())
  inside = math.sum_of_pairs(edge[..edge.size - 1], edge[1..], (from, to) => from.cross(to) / 2.0)
  expect math.sum_of(blank_fish(), shard => shard.area()).is_near(inside, 0.000001)
}

type Near = Int where -10 <= it <= 50

test "splitting neither loses paper nor adds any" (points: List<(Near, Near)>) {
  if points.size < 2 { return }
  segments = segments_of([cut(points.map(((x, y)) => (Int(x), Int(y))))])
  shards = split_along([square(Cell { column: 0, row: 0 })], segments)
  expect shards.all(shard => shard.area() > 0.0)
  expect math.sum_of(shards, shard => shard.area()).is_near(16.0, 0.000001)
}

fn areas_by_cell(shards: [Shard]) -> Map<Cell, F64> {
  var areas = Map<Cell, F64>()
  for shard in shards { areas.get_or_insert(shard.cell, 0.0) += shard.area() }
  areas
}

// The proofs about pieces take this for granted. A shard's area is positive if it goes clockwise.
test "however the fish is cut, its shards go clockwise and still fill each cell" (seed: u64) {
  set_time_limit(120s)
  blank = blank_fish()
  shards = split_along(blank, segments_of(awkward_cuts(seed)))
  expect shards.all(shard => shard.area() > 0.0 and fish.covers(shard.middle()))
  after = areas_by_cell(shards)
  for cell, area in areas_by_cell(blank) { expect after[cell].is_near(area, 1e-9) }
}
