// Finds the steps that are near a place, without looking at all of them.
import vectors { Vec2 }
import ./fish
import ./steps { Step }

// Numbered steps, in a bucket for each square that they come near. Nothing is cut beyond the sheet,
// so it only covers that and a margin, which is more than any search for thin bridges reaches.
pub type Grid { buckets: List<List<Size>> }

const bucket_mm = 2.0
const margin_mm = 6.0
const half_columns = ((fish.half_length + margin_mm) / bucket_mm).ceil().to_int_clamped()
const half_rows = ((fish.half_height + margin_mm) / bucket_mm).ceil().to_int_clamped()

// A step is still found if it has since moved by this many millimeters.
const play = 0.11

pub fn Grid.new(steps: [Step]) -> Grid {
  var buckets = List.filled(4 * half_columns * half_rows, List<Size>())
  for number, step in steps {
    for bucket in buckets_near(step.from.mm(), step.to.mm(), play) { buckets[bucket].push(number) }
  }

  Grid { buckets }
}

// In order, the numbers of all the steps that are within `reach` millimeters of the way from one
// place on the sheet to another, and of some that are farther. None is found beyond the margin.
pub fn Grid.near(self, from: Vec2<F64>, to: Vec2<F64>, reach: F64) -> List<Size> {
  var found = List<Size>()
  for bucket in buckets_near(from, to, reach) { found.extend(@buckets[bucket]) }
  found.sort()
  found.dedup()
  found
}

fn buckets_near(from: Vec2<F64>, to: Vec2<F64>, reach: F64) -> List<Int> {
  var buckets = List<Int>()
  (low, high) = (from.min(to), from.max(to))
  (first, last) = (bucket_index(low.x - reach), bucket_index(high.x + reach))
  for column in max(first, -half_columns)..min(last + 1, half_columns) {
    var top = low.y, bottom = high.y
    if high.x > low.x {
      (left, right) = (F64(column) * bucket_mm - reach, F64(column + 1) * bucket_mm + reach)
      (one, other) = (height_at(left, from, to), height_at(right, from, to))
      (top, bottom) = (min(one, other), max(one, other))
    }

    (upper, lower) = (bucket_index(top - reach), bucket_index(bottom + reach))
    for row in max(upper, -half_rows)..min(lower + 1, half_rows) {
      buckets.push((column + half_columns) * 2 * half_rows + row + half_rows)
    }
  }

  buckets
}

fn bucket_index(mm: F64) -> Int { (mm / bucket_mm).floor().to_int_clamped() }

// The y of the place between two others that's nearest to having this x.
fn height_at(x: F64, from: Vec2<F64>, to: Vec2<F64>) -> F64 {
  from.mix(to, ((x - from.x) / (to.x - from.x)).clamp(0.0, 1.0)).y
}
