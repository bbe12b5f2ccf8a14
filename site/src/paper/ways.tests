import random
import vectors { vec2 }

// The tips of the fins and of the tail are the hardest places to reach, so half are by the edge.
fn place_on_paper(edit dice: random.Rng) -> Vec2<F64> {
  spread = if dice.below(2) == 0 { 2.0 } else { 120.0 }
  loop {
    place = edge[dice.below(edge.size)] + vec2(dice.float() - 0.5, dice.float() - 0.5) * spread
    if fish.covers(place) { return place }
  }
}

fn stays_on_paper(from: Vec2<F64>, to: Vec2<F64>) -> Bool {
  List.filled_by(201, step => from.mix(to, F64(step) / 200.0)).all(place => fish.covers(place))
}

test "the way is straight across the body, and turns at the corner of the mouth" {
  (nose, tail) = (vec2(-112.0, 0.0), vec2(118.0, 0.0))
  expect shortest(nose, tail) == [nose, tail]
  expect length_of(shortest(tail, tail)) == 0.0

  [_, turn, _] = shortest(vec2(-117.5, -10.0), vec2(-117.5, 16.0)) else panic("one turn")
  expect (turn - vec2(-117.0, 3.0)).length() < 0.01
}

// In a shape with no holes, only one way is both on the paper and taut.
test "a way stays on the paper, and only turns to get around the edge" (seed: u64) {
  var dice = random.new(seed)
  (from, to) = (place_on_paper(edit dice), place_on_paper(edit dice))
  way = shortest(from, to)
  expect way.first() == from and way.last() == to
  for i in 1..way.size { expect stays_on_paper(way[i - 1], way[i]) }

  for i in 2..way.size {
    (back, forth) = (way[i - 2] - way[i - 1], way[i] - way[i - 1])
    inward = (back.normalize_or_zero() + forth.normalize_or_zero()).normalize_or_zero()
    expect not fish.covers(way[i - 1] + inward * 0.01)
  }
}
