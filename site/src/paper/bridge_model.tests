// Compares the thin bridges with a plain model, which tries ways across the paper one at a time and
// slides their ends. It shares only the outline and the pieces with the real search.
import random
import vectors { Vec2, vec2 }
import ./bridges { bridges_of }
import ./fish
import ./measures { distance_to_path, scale_of }
import ./pattern { Cut, Point, cut }
import ./pieces { Paper }
import ./samples { FewCuts, awkward_cuts, crowded_cuts, layered_cuts }
import ./sizes { PrintSize }
import ./stamps { Settings }
import ./tools { Tool }

// Places that are nearer than this, in millimeters, are the same.
const hair = 1e-9

data Way { from: Vec2<F64>, to: Vec2<F64> }

fn Way.length(self) -> F64 { (@to - @from).length() }

fn Way.at(self, share: F64) -> Vec2<F64> { @from.mix(@to, share) }

fn Way.nearest(self, place: Vec2<F64>) -> Vec2<F64> {
  @at(((place - @from).dot(@to - @from) / (@to - @from).length_squared()).clamp(0.0, 1.0))
}

fn Way.has(self, place: Vec2<F64>) -> Bool { (@nearest(place) - place).length() < hair }

fn Way.parts(self, other: Way) -> Bool {
  heading = (@to - @from).normalize_or_zero()
  (one, two) = (heading.cross(other.from - @from), heading.cross(other.to - @from))
  min(one, two) < -hair and max(one, two) > hair
}

fn Way.meets(self, other: Way) -> Bool {
  (@parts(other) and other.parts(self))
    or @has(other.from)
    or @has(other.to)
    or other.has(@from)
    or other.has(@to)
}

fn ways_along(points: [Point]) -> List<Way> {
  List
    .filled_by(points.size - 1, i => Way { from: points[i].mm(), to: points[i + 1].mm() })
    .filter(way => way.from != way.to)
}

// A way is printed `scale` times as long as it is on the fish.
data Model { cuts: List<Way>, lines: List<Way>, paper: Paper, hanging_piece: Size, scale: F64 }

fn model_of(cuts: [Cut], scale: F64) -> Model {
  (ways, paper) = (cuts.flat_map(it => ways_along(it.points)), Paper(cuts))
  hanging_piece = pieces.largest(paper.measure_pieces())
  Model { cuts: ways, lines: ways + ways_along(fish.outline), paper, hanging_piece, scale }
}

fn Model.is_thin_bridge(self, way: Way) -> Bool {
  if not (hair < way.length() * @scale < 2.0 - hair) { return false }
  if not @cuts.any(it => it.has(way.from) or it.has(way.to)) { return false }
  for (end, other_end) in [(way.from, way.to), (way.to, way.from)] {
    here = @lines.filter(line => line.has(end))
    if here.is_empty() { return false }
    for goal in here.flat_map(line => [line.from, line.to]) {
      if (goal - end).length() < hair { continue }
      if (goal - end).normalize_or_zero().dot(other_end - end) > hair { return false }
    }
  }

  margin = 100.0 * hair / way.length()
  inside = Way { from: way.at(margin), to: way.at(1.0 - margin) }
  if @lines.any(line => line.meets(inside)) { return false }
  shard = @paper.shards.find_where(it => it.covers(way.at(0.5))) else return false
  @paper.pieces.group_of[shard] == @hanging_piece
}

// The ways that are tried start at each end of each line, and at some odd places along it.
fn Model.thin_bridges(self) -> List<Way> {
  starts = @lines.flat_map(line => [0.0, 0.1371, 0.4142, 0.7733, 1.0].map(it => line.at(it)).list())
  starts.flat_map(from => {
    @lines.map(line => Way { from, to: line.nearest(from) }).filter(way => @is_thin_bridge(way))
  })
}

fn expect_same_bridges(cuts: [Cut]) {
  for size in PrintSize.all { expect_same_bridges_at(size, cuts) }
}

fn expect_same_bridges_at(size: PrintSize, cuts: [Cut]) {
  (model, found) = (model_of(cuts, scale_of(size)), bridges_of(cuts, size: size))
  for bridge in found {
    for share in [0.0137, 0.5123, 0.9871] {
      from = bridge.one.from.mix(bridge.one.to, share)
      way = Way { from, to: bridge.other.from.mix(bridge.other.to, share) }
      expect model.is_thin_bridge(way)
      expect F64(bridge.width) == (way.length() * model.scale * 10.0 + hair).floor()
    }
  }

  middles = found.map(bridge => bridge.middle())
  for way in model.thin_bridges() {
    expect middles.any(it => distance_to_path(way.at(0.5), [it.from, it.to]) < 1e-6)
  }
}

test "crowded cuts have just the thin bridges that sliding finds" (seed: u64) {
  set_time_limit(120s)
  expect_same_bridges(crowded_cuts(seed))
}

test "cuts that touch the edge have just the thin bridges that sliding finds" (seed: u64) {
  set_time_limit(120s)
  expect_same_bridges(awkward_cuts(seed))
}

test "any few cuts have just the thin bridges that sliding finds" (cuts: FewCuts) {
  set_time_limit(120s)
  expect_same_bridges(cuts)
}

test "stamps on top of each other have just the thin bridges that sliding finds" {
  set_time_limit(120s)
  expect_same_bridges(layered_cuts(u64(each(0..6))))
}

test "a way that's cut a hair from its end is no bridge" {
  cuts = [cut([(0, 0), (1, 0)]), cut([(2, -249), (1, 1)]), cut([(6, 0), (5, 1)])]
  expect bridges_of(cuts).map(bridge => Int(bridge.width)) == [0, 3]
  expect_same_bridges(cuts)
}
