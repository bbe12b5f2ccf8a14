// Compares the thin bridges with a plain model, which tries ways across the paper one at a time and
// slides their ends. It shares only the outline and the pieces with the real search.
import random
import vectors { Vec2, vec2 }
import ./bridges { bridges_of }
import ./faces { awkward_cuts }
import ./fish
import ./pattern { Cut, Point, cut }
import ./pieces { Paper }
import ./sizes { PrintSize }
import ./stamps { Settings }
import ./tools { Tool, distance_to_path }

// Places that are nearer than this, in millimeters, are the same.
const hair = 1e-9

data Way { from: Vec2<F64>, to: Vec2<F64> }

fn Way.length(self) -> F64 { (@to - @from).length() }

fn Way.at(self, share: F64) -> Vec2<F64> { @from.mix(@to, share) }

fn Way.nearest(self, place: Vec2<F64>) -> Vec2<F64> {
  @at(((place - @from).dot(@to - @from) / (@to - @from).length_squared()).clamp(0.0, 1.0))
}

fn Way.has(self, place: Vec2<F64>) -> Bool { (@nearest(place) - place).length() < hair }

fn Way.parts(self, other: Way) -> Bool {
  heading = (@to - @from).normalize_or_zero()
  (one, two) = (heading.cross(other.from - @from), heading.cross(other.to - @from))
  min(one, two) < -hair and max(one, two) > hair
}

fn Way.meets(self, other: Way) -> Bool {
  (@parts(other) and other.parts(self))
    or @has(other.from)
    or @has(other.to)
    or other.has(@from)
    or other.has(@to)
}

fn ways_along(points: [Point]) -> List<Way> {
  List
    .filled_by(points.size - 1, i => Way { from: points[i].mm(), to: points[i + 1].mm() })
    .filter(way => way.from != way.to)
}

// A way is printed `scale` times as long as it is on the fish.
data Model { cuts: List<Way>, lines: List<Way>, paper: Paper, hanging_piece: Size, scale: F64 }

pub table scale_of(size: PrintSize) -> F64 {
  :full           => 1.0
  :three_quarters => 0.75
  :half           => 0.5
}

fn model_of(cuts: [Cut], scale: F64) -> Model {
  (ways, paper) = (cuts.flat_map(it => ways_along(it.points)), Paper(cuts))
  hanging_piece = pieces.largest(paper.measure_pieces())
  Model { cuts: ways, lines: ways + ways_along(fish.outline), paper, hanging_piece, scale }
}

fn Model.is_thin_bridge(self, way: Way) -> Bool {
  if not (hair < way.length() * @scale < 2.0 - hair) { return false }
  if not @cuts.any(it => it.has(way.from) or it.has(way.to)) { return false }
  for (end, other_end) in [(way.from, way.to), (way.to, way.from)] {
    here = @lines.filter(line => line.has(end))
    if here.is_empty() { return false }
    for goal in here.flat_map(line => [line.from, line.to]) {
      if (goal - end).length() < hair { continue }
      if (goal - end).normalize_or_zero().dot(other_end - end) > hair { return false }
    }
  }

  margin = 100.0 * hair / way.length()
  inside = Way { from: way.at(margin), to: way.at(1.0 - margin) }
  if @lines.any(line => line.meets(inside)) { return false }
  shard = @paper.shards.find_where(it => it.covers(way.at(0.5))) else return false
  @paper.pieces.group_of[shard] == @hanging_piece
}

// The ways that are tried start at each end of each line, and at some odd places along it.
fn Model.thin_bridges(self) -> List<Way> {
  starts = @lines.flat_map(line => [0.0, 0.1371, 0.4142, 0.7733, 1.0].map(it => line.at(it)).list())
  starts.flat_map(from => {
    @lines.map(line => Way { from, to: line.nearest(from) }).filter(way => @is_thin_bridge(way))
  })
}

fn expect_same_bridges(cuts: [Cut]) {
  for size in PrintSize.all { expect_same_bridges_at(size, cuts) }
}

fn expect_same_bridges_at(size: PrintSize, cuts: [Cut]) {
  (model, found) = (model_of(cuts, scale_of(size)), bridges_of(cuts, size: size))
  for bridge in found {
    for share in [0.0137, 0.5123, 0.9871] {
      from = bridge.one.from.mix(bridge.one.to, share)
      way = Way { from, to: bridge.other.from.mix(bridge.other.to, share) }
      expect model.is_thin_bridge(way)
      expect F64(bridge.width) == (way.length() * model.scale * 10.0 + hair).floor()
    }
  }

  middles = found.map(bridge => bridge.middle())
  for way in model.thin_bridges() {
    expect middles.any(it => distance_to_path(way.at(0.5), [it.from, it.to]) < 1e-6)
  }
}

// Short bent cuts in a crowd, in the middle or at the edge. On a coarse lattice, many are parallel,
// overlap or end on each other.
pub fn crowded_cuts(seed: u64) -> List<Cut> {
  var dice = random.new(seed)
  center = [Point { x: 0, y: 0 }, fish.outline[dice.below(fish.outline.size)]][dice.below(2)]
  (spacing, places) = [(1, 12), (1, 60), (1, 200), (4, 8), (7, 6), (10, 12)][dice.below(6)]
  List.filled_by(2 + dice.below(6), _ => {
    cut(List.filled_by(2 + dice.below(4) / 2 + dice.below(8) / 7 * 3, _ => {
      (across, down) = (dice.below(places) - places / 2, dice.below(places) - places / 2)
      (center.x + across * spacing, center.y + down * spacing)
    }))
  })
}

// Two or three stamps and strokes on top of each other.
pub fn layered_cuts(seed: u64) -> List<Cut> {
  var dice = random.new(seed), cuts = List<Cut>()
  for _ in 0..2 + dice.below(2) {
    path = List.filled_by(4, _ => vec2(dice.float() - 0.5, (dice.float() - 0.5) * 0.6) * 160.0)
    tool = [Tool.knife, :ruler, :slits, :scales, :rings, :spiral][dice.below(6)]
    cuts += tool.cuts(path, Settings { spacing: 6 + dice.below(9) })
  }

  cuts
}

// One stamp, made again a few times at nearly the same place. Its cuts cross at shallow angles.
pub fn restamped_cuts(seed: u64) -> List<Cut> {
  var dice = random.new(seed), cuts = List<Cut>()
  tool = [Tool.slits, :scales, :rings, :spiral][dice.below(4)]
  start = vec2(if tool is :slits | :scales { -90.0 } else { -20.0 }, 0.0)
  for _ in 0..2 + dice.below(3) {
    slip = vec2(dice.float() - 0.5, dice.float() - 0.5) * 10.0
    path = [start + slip, vec2(60.0, dice.float() * 10.0) + slip]
    cuts += tool.cuts(path, Settings { spacing: 6 + dice.below(4) })
  }

  cuts
}

test "crowded cuts have just the thin bridges that sliding finds" (seed: u64) {
  set_time_limit(120s)
  expect_same_bridges(crowded_cuts(seed))
}

test "cuts that touch the edge have just the thin bridges that sliding finds" (seed: u64) {
  set_time_limit(120s)
  expect_same_bridges(awkward_cuts(seed))
}

// The model is too slow for many long cuts.
pub type FewCuts = List<Cut> where pattern.point_count(it) <= 30

test "any few cuts have just the thin bridges that sliding finds" (cuts: FewCuts) {
  set_time_limit(120s)
  expect_same_bridges(cuts)
}

test "stamps on top of each other have just the thin bridges that sliding finds" {
  set_time_limit(120s)
  expect_same_bridges(layered_cuts(u64(each(0..6))))
}

test "a way that's cut a hair from its end is no bridge" {
  cuts = [cut([(0, 0), (1, 0)]), cut([(2, -249), (1, 1)]), cut([(6, 0), (5, 1)])]
  expect bridges_of(cuts).map(bridge => Int(bridge.width)) == [0, 3]
  expect_same_bridges(cuts)
}
