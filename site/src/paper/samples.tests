// The cuts and the strokes that several files of tests try. Some tests pick a seed for the very
// cuts that it gives, so don't change the order in which these throw their dice.
import random
import vectors { Vec2, vec2 }
import ./fish
import ./measures { places_along }
import ./pattern { Cut, Point, cut }
import ./stamps { Settings, Stamp }
import ./tools { Tool }

pub fn square(left: Int, top: Int, size: Int) -> Cut {
  (right, bottom) = (left + size, top + size)
  cut([(left, top), (right, top), (right, bottom), (left, bottom), (left, top)])
}

// The carp as it was before it lost its thin bridges.
pub fn old_carp() -> List<Cut> {
  Stamp.scales.cuts(vec2(-72.0, 0.0), vec2(42.0, 0.0), Settings {})
}

// Three cuts that cross at one place, which is between the tenths of a millimeter.
pub const star = [
  cut([(-100, -36), (101, 37)]),
  cut([(-40, 91), (41, -90)]),
  cut([(-70, -100), (71, 101)]),
]

// The models are too slow for many long cuts.
pub type FewCuts = List<Cut> where pattern.point_count(it) <= 30

// One cut with this many points, which goes to and fro in the middle of the fish. It uses up a
// pattern's room, and leaves no thin bridge or loose piece.
pub fn filler(points: Int) -> Cut { cut(List.filled_by(points, i => (0, i % 2 * 100))) }

// A place in a box around the fish's middle, which is `spread` millimeters long and shaped like it.
pub fn any_place(spread: F64, edit dice: random.Rng) -> Vec2<F64> {
  vec2(dice.float() - 0.5, (dice.float() - 0.5) * 0.6) * spread
}

// A drag through such places. It has from 2 to 7 of them, unless it's given a size.
pub fn any_path(spread: F64, edit dice: random.Rng, size: Int? = none) -> List<Vec2<F64>> {
  List.filled_by(size else (2 + dice.below(6)), _ => any_place(spread, edit dice))
}

const cutting_tools: List<Tool> = [:knife, :ruler, :slits, :scales, :rings, :spiral]

// With `may_be_pull`, it's sometimes Pull, which cuts nothing.
pub fn any_tool(edit dice: random.Rng, may_be_pull: Bool = false) -> Tool {
  choices = if may_be_pull { [Tool.pull] + cutting_tools } else { cutting_tools }
  choices[dice.below(choices.size)]
}

pub fn any_strip_width(edit dice: random.Rng) -> Settings {
  Settings { spacing: 6 + dice.below(9) }
}

// A corner of the fish's outline, counting around it as often as it takes.
pub fn corner(number: Int) -> (Int, Int) {
  point = fish.outline[number.floor_mod(fish.outline.size - 1)]
  (point.x, point.y)
}

fn nudged(place: (Int, Int), most: Int, edit dice: random.Rng) -> (Int, Int) {
  (place.0 + dice.below(2 * most + 1) - most, place.1 + dice.below(2 * most + 1) - most)
}

// A whole point on the line through two others, which may be between them or beyond.
fn in_line_with(from: (Int, Int), to: (Int, Int), edit dice: random.Rng) -> (Int, Int) {
  (across, down) = (to.0 - from.0, to.1 - from.1)
  parts = max(across.gcd(down), 1)
  along = dice.below(parts + 3) - 1
  place = (from.0 + across / parts * along, from.1 + down / parts * along)
  if max(place.0.abs(), place.1.abs()) <= pattern.reach { place } else { to }
}

// Bent cuts around one part of the edge. Most of their points are exactly on something.
pub fn awkward_cuts(seed: u64) -> List<Cut> {
  var dice = random.new(seed), cuts = List<Cut>()
  focus = dice.below(fish.outline.size)
  var used: List<(Int, Int)> = [corner(focus), corner(focus + 1)]
  for _ in 0..=dice.below(6) {
    start = used.size
    for _ in 0..dice.below(4) + 2 {
      (near, earlier) = (focus + dice.below(17) - 8, dice.below(used.size - 1))
      match dice.below(9) {
        0 => used.push(corner(near))
        1 => used.extend(List.filled_by(dice.below(5) + 2, i => corner(near + i)))
        2 => used.push(in_line_with(corner(near), corner(near + 1), edit dice))
        3 => used.push(nudged(corner(near), 1, edit dice))
        4 => used.push(in_line_with(used[earlier], used[earlier + 1], edit dice))
        5 => used.push((corner(near).0 / 40 * 40, corner(near).1 / 40 * 40))
        6 => used.push(corner(dice.below(fish.outline.size)))
        else => used.push(nudged(corner(near), 200, edit dice))
      }
    }

    cuts.push(cut(used[start..]))
  }

  cuts
}

// Short bent cuts in a crowd, in the middle or at the edge. On a coarse lattice, many are parallel,
// overlap or end on each other.
pub fn crowded_cuts(seed: u64) -> List<Cut> {
  var dice = random.new(seed)
  center = [Point { x: 0, y: 0 }, fish.outline[dice.below(fish.outline.size)]][dice.below(2)]
  (spacing, places) = [(1, 12), (1, 60), (1, 200), (4, 8), (7, 6), (10, 12)][dice.below(6)]
  List.filled_by(2 + dice.below(6), _ => {
    cut(List.filled_by(2 + dice.below(4) / 2 + dice.below(8) / 7 * 3, _ => {
      (across, down) = (dice.below(places) - places / 2, dice.below(places) - places / 2)
      (center.x + across * spacing, center.y + down * spacing)
    }))
  })
}

// Two or three stamps and strokes on top of each other.
pub fn layered_cuts(seed: u64) -> List<Cut> {
  var dice = random.new(seed), cuts = List<Cut>()
  for _ in 0..2 + dice.below(2) {
    path = any_path(160.0, edit dice, size: 4)
    cuts += any_tool(edit dice).cuts(path, any_strip_width(edit dice))
  }

  cuts
}

// One stamp, made again a few times at nearly the same place. Its cuts cross at shallow angles.
pub fn restamped_cuts(seed: u64) -> List<Cut> {
  var dice = random.new(seed), cuts = List<Cut>()
  tool = [Tool.slits, :scales, :rings, :spiral][dice.below(4)]
  start = vec2(if tool is :slits | :scales { -90.0 } else { -20.0 }, 0.0)
  for _ in 0..2 + dice.below(3) {
    slip = vec2(dice.float() - 0.5, dice.float() - 0.5) * 10.0
    path = [start + slip, vec2(60.0, dice.float() * 10.0) + slip]
    cuts += tool.cuts(path, Settings { spacing: 6 + dice.below(4) })
  }

  cuts
}

// A click or a drag, which starts near one of the cuts.
pub fn any_stroke(cuts: [Cut], seed: u64) -> List<Vec2<F64>> {
  var dice = random.new(seed), place = vec2(0.0, 0.0)
  if not cuts.is_empty() {
    places = places_along(cuts[dice.below(cuts.size)])
    place = places[dice.below(places.size)]
  }

  List.filled_by(1 + dice.below(4), i => {
    place += vec2(dice.float() - 0.5, dice.float() - 0.5) * if i == 0 { 6.0 } else { 20.0 }
    place
  })
}
