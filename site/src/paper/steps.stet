// Straight steps between the points of a pattern.
import json { Json }
import vectors { Vec2 }
import ./pattern { Point, units_per_mm }

// Places that are nearer than this, in millimeters, are the same but for rounding.
pub const hair = 1e-7

pub data Step { from: Point, to: Point }
pub Step is Json

// The steps of a path. A blade that stays where it is takes none.
pub fn along(points: [Point]) -> List<Step> {
  List
    .filled_by(points.size - 1, i => Step { from: points[i], to: points[i + 1] })
    .filter(step => step.from != step.to)
}

pub fn Step.across(self) -> Int { @to.x - @from.x }

pub fn Step.down(self) -> Int { @to.y - @from.y }

pub fn Step.reversed(self) -> Step { Step { from: @to, to: @from } }

// A place on a step is known by its stop, which is whichever coordinate changes more along it.
pub fn Step.is_steep(self) -> Bool { @down().abs() > @across().abs() }

pub fn Step.stop_of(self, point: Point) -> Int {
  if @is_steep() { point.y } else { point.x }
}

// The nearest stops that have two places between them.
pub fn Step.stops_around(self, from: Vec2<F64>, to: Vec2<F64>) -> (Int, Int) {
  (one, other) = if @is_steep() { (from.y, to.y) } else { (from.x, to.x) }
  (low, high) = (min(one, other) * units_per_mm, max(one, other) * units_per_mm)
  ((low + hair).floor().to_int_clamped(), (high - hair).ceil().to_int_clamped())
}

// The sign says which side of the step's line a point is on.
pub fn Step.turn_to(self, point: Point) -> Int {
  @across() * (point.y - @from.y) - @down() * (point.x - @from.x)
}

// Whether a point is under a tenth of a millimeter from the step. None that's past an end can be.
pub fn Step.is_near(self, point: Point) -> Bool {
  length_squared = @across() * @across() + @down() * @down()
  progress = @across() * (point.x - @from.x) + @down() * (point.y - @from.y)
  0 <= progress <= length_squared and @turn_to(point) * @turn_to(point) < length_squared
}

// In millimeters.
pub fn distance(place: Vec2<F64>, from: Vec2<F64>, to: Vec2<F64>) -> F64 {
  if from == to { return (place - from).length() }
  share = (place - from).dot(to - from) / (to - from).length_squared()
  (place - from.mix(to, share.clamp(0.0, 1.0))).length()
}

pub fn Step.distance_to(self, place: Vec2<F64>) -> F64 { distance(place, @from.mm(), @to.mm()) }

// Whether the boxes around two steps are less than `gap` apart, both across and down.
pub fn Step.may_be_within(self, gap: Int, other: Step) -> Bool {
  min(@from.x, @to.x) - gap < max(other.from.x, other.to.x)
    and min(other.from.x, other.to.x) - gap < max(@from.x, @to.x)
    and min(@from.y, @to.y) - gap < max(other.from.y, other.to.y)
    and min(other.from.y, other.to.y) - gap < max(@from.y, @to.y)
}
