// However often cuts are taped or widened, what's left lies within 0.1 mm of where they were made.
import json
import random
import vectors { vec2 }
import ./measures { expect_only_closed }
import ./pattern { Cut, Pattern, cut }
import ./samples { any_stroke, awkward_cuts, crowded_cuts }
import ./sizes { PrintSize }
import ./tape
import ./widening

// Long cuts drift the farthest. Some of these are nearly level, diagonal or upright.
fn long_cuts(seed: u64) -> List<Cut> {
  var dice = random.new(seed)
  (across, down) = [(600, 0), (400, 400), (0, 500), (500, 170)][dice.below(4)]
  spread = [4, 30, 200][dice.below(3)]
  List.filled_by(1 + dice.below(4), _ => {
    cut([-1, 1].map(side => {
      (side * across + dice.below(spread) - 300, side * down + dice.below(spread))
    }))
  })
}

fn reloaded(cuts: [Cut]) -> List<Cut> {
  var pattern = Pattern()
  expect pattern.add(cuts)
  (json.try_decode<Pattern>(json.encode(pattern)) else panic("it was just saved")).cuts
}

fn expect_no_drift(first_cuts: [Cut], seed: u64) {
  var dice = random.new(seed), made = first_cuts.list(), left = first_cuts.list()
  for _ in 0..30 {
    if left.is_empty() { return }
    points = copy left[dice.below(left.size)].points
    match dice.below(12) {
      0 => left = reloaded(left)
      1 => left = widening.widen(left, PrintSize.all[dice.below(3)]).cuts
      2 | 3 => left = tape.apply(left, any_stroke(left, u64(dice.below(1 << 30)))) else left

      // The player cuts again, right over what's left of a cut.
      4 => {
        made.push(Cut { points })
        left.push(Cut { points })
      }

      else => {
        end = points[dice.below(2) * (points.size - 1)].mm()
        left =
          tape.apply(left, [end + vec2(dice.float() - 0.5, dice.float() - 0.5) * 3.0]) else left
      }
    }

    expect_only_closed(made, left)
  }
}

test "no mix of tape, widening, cutting again and reloading moves a cut" {
  set_time_limit(600s)
  seed = u64(each(0..30))
  expect_no_drift(each(long_cuts(seed), crowded_cuts(seed), awkward_cuts(seed)), seed)
}
