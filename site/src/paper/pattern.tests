import json

// A cut through points that are given in tenths of a millimeter.
pub fn cut(points: [(Int, Int)]) -> Cut { Cut { points: points.map(((x, y)) => Point { x, y }) } }

test "a stroke is rounded to tenths of a millimeter, without repeats" {
  path = [vec2(1.04, -2.06), vec2(1.01, -2.09), vec2(30.0, 9000.0)]
  expect Cut.through(path) == cut([(10, -21), (23, 4000), (300, 4000)])
}

test "a blade that doesn't move makes no cut" {
  expect Cut.through([]) is none
  expect Cut.through([vec2(5.0, 5.0), vec2(5.01, 5.0)]) is none
}

test "a full pattern refuses more cuts, and keeps the ones that it has" {
  slit = cut([(0, 0), (0, 100)])
  var pattern = Pattern()
  expect pattern.add(List.filled(5999, slit))
  expect not pattern.add([slit, slit])
  expect pattern.add([slit])
  expect pattern.cuts.size == 6000
}

test "a saved pattern reads back the same" (cuts: List<Cut>) {
  var pattern = Pattern()
  expect pattern.add(cuts)
  expect json.try_decode<Pattern>(json.encode(pattern)) == pattern
}

test "a pattern that was saved before cuts had origins opens as it was" {
  saved = json.try_decode<Pattern>(`{"cuts":[{"points":[{"x":-500,"y":0},{"x":500,"y":18}]}]}`)
  expect saved?.cuts == [cut([(-500, 0), (500, 18)])]
}

test "no cut can be a tenth of a millimeter from where it was first cut" {
  (y, is_near) = each((-1, false), (0, true), (1, true), (2, false))
  origins = `[{"from":{"x":-1000,"y":0},"to":{"x":500,"y":18}}]`
  points = json.encode(cut([(-950, y), (500, 18)]).points)
  text = "\{\"points\":{points},\"origins\":{origins}}"
  expect (json.try_decode<Cut>(text) is not none) == is_near
}

test "saved text with a cut that can't be made is refused" {
  expect json.try_decode<Pattern>(`{"cuts":[{"points":[{"x":0,"y":0}]}]}`) is none
  expect json.try_decode<Pattern>(`{"cuts":[{"points":[{"x":0,"y":0},{"x":4001,"y":0}]}]}`) is none
}
