import random
import vectors { vec3 }

test "the answer satisfies the equations, in any order of elimination" (seed: u64) {
  var dice = random.new(seed)
  size = dice.below(30) + 1
  var order = List.filled_by(size, i => Size(i))
  dice.shuffle(edit order)
  answer = List.filled_by(size, _ => vec3(dice.float(), dice.float(), dice.float()))

  // These are the equations of masses that are joined by springs.
  var matrix = Matrix(order), values = copy answer
  for i in 0..size { matrix.add(i, i, 1.0) }
  for _ in 0..size * 2 {
    (one, other, stiffness) = (dice.below(size), dice.below(size), dice.float() * 100.0)
    if one == other { continue }
    matrix.add(one, one, stiffness)
    matrix.add(other, other, stiffness)
    matrix.add(one, other, -stiffness)
    values[one] += (answer[one] - answer[other]) * stiffness
    values[other] += (answer[other] - answer[one]) * stiffness
  }

  matrix.factor().solve(edit values)
  for i in 0..size { expect (values[i] - answer[i]).length() < 1e-9 }
}
