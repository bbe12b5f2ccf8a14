import random
import vectors { vec2 }
import ./measures { distance_to_path }
import ./pattern { cut }

fn drag(tool: Tool, path: [(F64, F64)]) -> List<Cut> {
  tool.cuts(path.map(((x, y)) => vec2(x, y)), Settings {})
}

test "the knife follows the drag, and the ruler goes straight to its end" {
  path = [(0.0, 0.0), (0.3, 0.1), (10.0, 5.0), (20.0, 0.0), (20.5, 0.0)]
  expect drag(:knife, path) == [cut([(0, 0), (100, 50), (200, 0), (205, 0)])]
  expect drag(:ruler, path) == [cut([(0, 0), (205, 0)])]
  expect drag(:pull, path).is_empty() and drag(:tape, path).is_empty()
}

test "the knife finishes a loop that's nearly whole, and no other" {
  expect drag(:knife, [(0.0, 0.0), (20.0, 0.0), (20.0, 20.0), (0.0, 2.0)])
    == [cut([(0, 0), (200, 0), (200, 200), (0, 20), (0, 0)])]
  expect drag(:knife, [(0.0, 0.0), (20.0, 0.0), (20.0, 20.0), (0.0, 4.0)])[0].points.size == 4
  expect drag(:knife, [(0.0, 0.0), (2.0, 0.0)]) == [cut([(0, 0), (20, 0)])]
}

test "a click with a blade, or a stroke that misses the fish, cuts nothing" {
  tool = each(Tool.knife, Tool.ruler)
  expect drag(tool, [(5.0, 5.0), (5.4, 5.0)]).is_empty()
  expect drag(tool, [(-140.0, -90.0), (140.0, -90.0)]).is_empty()
  expect drag(tool, [(0.0, -95.0), (0.0, 95.0)]).size == 1
}

// Wherever the first path is on the paper, the second is there too, but for rounding.
fn expect_followed(path: [Vec2<F64>], other: [Vec2<F64>]) {
  for i in 1..path.size {
    steps = ((path[i] - path[i - 1]).length() / 5.0).to_int_clamped() + 1
    for step in 0..=steps {
      place = path[i - 1].mix(path[i], F64(step) / F64(steps))
      if fish.covers(place) { expect distance_to_path(place, other) < 0.1 }
    }
  }
}

// These are 5 millimeters apart, so that the knife neither steadies a drag nor loops it.
fn any_place(edit dice: random.Rng) -> Vec2<F64> {
  steps = [20, 100, 500][dice.below(3)]
  vec2(F64(dice.below(2 * steps) - steps), F64(dice.below(2 * steps) - steps)) * 5.0
}

test "a blade cuts just where it's dragged over the paper, however far off it goes" (seed: u64) {
  var dice = random.new(seed)
  path = List.filled_by(2 + dice.below(4), _ => any_place(edit dice))
  ends: List<Vec2<F64>> = [path[0], path[path.size - 1]]
  for (tool, drawn) in [(Tool.knife, path), (Tool.ruler, ends)] {
    // A click cuts nothing.
    if drawn.all(place => place == drawn[0]) { continue }
    made = tool.cuts(path, Settings {}).flat_map(it => it.points.map(point => point.mm()))
    expect_followed(drawn, made)
    expect_followed(made, drawn)
  }
}
