// Straight steps between the points of a pattern, and a grid for finding those near each other.
import json { Json }
import vectors { Vec2 }
import ./fish
import ./pattern { Point, units_per_mm }

// Places that are nearer than this, in millimeters, are the same but for rounding.
pub const hair = 1e-7

pub data Step { from: Point, to: Point }
pub Step is Json

// The steps of a path. A blade that stays where it is takes none.
pub fn along(points: [Point]) -> List<Step> {
  List
    .filled_by(points.size - 1, i => Step { from: points[i], to: points[i + 1] })
    .filter(step => step.from != step.to)
}

pub fn Step.across(self) -> Int { @to.x - @from.x }

pub fn Step.down(self) -> Int { @to.y - @from.y }

pub fn Step.reversed(self) -> Step { Step { from: @to, to: @from } }

// A place on a step is known by its stop, which is whichever coordinate changes more along it.
pub fn Step.is_steep(self) -> Bool { @down().abs() > @across().abs() }

pub fn Step.stop_of(self, point: Point) -> Int {
  if @is_steep() { point.y } else { point.x }
}

// The nearest stops that have two places between them.
pub fn Step.stops_around(self, from: Vec2<F64>, to: Vec2<F64>) -> (Int, Int) {
  (one, other) = if @is_steep() { (from.y, to.y) } else { (from.x, to.x) }
  (low, high) = (min(one, other) * units_per_mm, max(one, other) * units_per_mm)
  ((low + hair).floor().to_int_clamped(), (high - hair).ceil().to_int_clamped())
}

// The sign says which side of the step's line a point is on.
pub fn Step.turn_to(self, point: Point) -> Int {
  @across() * (point.y - @from.y) - @down() * (point.x - @from.x)
}

// Whether a point is under a tenth of a millimeter from the step. None that's past an end can be.
pub fn Step.is_near(self, point: Point) -> Bool {
  length_squared = @across() * @across() + @down() * @down()
  progress = @across() * (point.x - @from.x) + @down() * (point.y - @from.y)
  0 <= progress <= length_squared and @turn_to(point) * @turn_to(point) < length_squared
}

// In millimeters.
pub fn distance(place: Vec2<F64>, from: Vec2<F64>, to: Vec2<F64>) -> F64 {
  if from == to { return (place - from).length() }
  share = (place - from).dot(to - from) / (to - from).length_squared()
  (place - from.mix(to, share.clamp(0.0, 1.0))).length()
}

pub fn Step.distance_to(self, place: Vec2<F64>) -> F64 { distance(place, @from.mm(), @to.mm()) }

// Whether the boxes around two steps are less than `gap` apart, both across and down.
pub fn Step.may_be_within(self, gap: Int, other: Step) -> Bool {
  min(@from.x, @to.x) - gap < max(other.from.x, other.to.x)
    and min(other.from.x, other.to.x) - gap < max(@from.x, @to.x)
    and min(@from.y, @to.y) - gap < max(other.from.y, other.to.y)
    and min(other.from.y, other.to.y) - gap < max(@from.y, @to.y)
}

// Numbered steps, by the cells that they come near. Nothing is cut beyond the sheet, so it only
// covers that and a margin, which is more than any search for thin bridges reaches.
pub type Grid { cells: List<List<Size>> }

const cell_mm = 2.0
const margin_mm = 6.0
const half_columns = ((fish.half_length + margin_mm) / cell_mm).ceil().to_int_clamped()
const half_rows = ((fish.half_height + margin_mm) / cell_mm).ceil().to_int_clamped()

// A step is still found if it has since moved by this many millimeters.
const play = 0.11

pub fn Grid.new(steps: [Step]) -> Grid {
  var cells = List.filled(4 * half_columns * half_rows, List<Size>())
  for number, step in steps {
    for cell in cells_near(step.from.mm(), step.to.mm(), play) { cells[cell].push(number) }
  }

  Grid { cells }
}

// In order, the numbers of all the steps that are within `reach` millimeters of the way from one
// place on the sheet to another, and of some that are farther. None is found beyond the margin.
pub fn Grid.near(self, from: Vec2<F64>, to: Vec2<F64>, reach: F64) -> List<Size> {
  var found = List<Size>()
  for cell in cells_near(from, to, reach) { found.extend(@cells[cell]) }
  found.sort()
  found.dedup()
  found
}

fn cells_near(from: Vec2<F64>, to: Vec2<F64>, reach: F64) -> List<Int> {
  var cells = List<Int>()
  (low, high) = (from.min(to), from.max(to))
  (first, last) = (cell_index(low.x - reach), cell_index(high.x + reach))
  for column in max(first, -half_columns)..min(last + 1, half_columns) {
    var top = low.y, bottom = high.y
    if high.x > low.x {
      (left, right) = (F64(column) * cell_mm - reach, F64(column + 1) * cell_mm + reach)
      (one, other) = (height_at(left, from, to), height_at(right, from, to))
      (top, bottom) = (min(one, other), max(one, other))
    }

    (upper, lower) = (cell_index(top - reach), cell_index(bottom + reach))
    for row in max(upper, -half_rows)..min(lower + 1, half_rows) {
      cells.push((column + half_columns) * 2 * half_rows + row + half_rows)
    }
  }

  cells
}

fn cell_index(mm: F64) -> Int { (mm / cell_mm).floor().to_int_clamped() }

// The y of the place between two others that's nearest to having this x.
fn height_at(x: F64, from: Vec2<F64>, to: Vec2<F64>) -> F64 {
  from.mix(to, ((x - from.x) / (to.x - from.x)).clamp(0.0, 1.0)).y
}
