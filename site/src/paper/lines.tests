test "a line passes through both of its points, whichever comes first" (from: Point, to: Point) {
  if from == to { return }
  line = Line.through(from, to)
  expect line.offset(Corner.at(from)) == 0 and line.offset(Corner.at(to)) == 0
  expect Line.through(to, from) == line
  expect line.is_before(Corner.at(from), Corner.at(to))
    != line.is_before(Corner.at(to), Corner.at(from))
}

test "strokes along one line give equal lines" {
  expect Line.through(Point { x: 0, y: 1 }, Point { x: 4, y: 7 })
    == Line.through(Point { x: 20, y: 31 }, Point { x: 10, y: 16 })
  expect Line.through(Point { x: 50, y: 9 }, Point { x: 50, y: -3 }) == Line.at_x(50)
  expect Line.through(Point { x: -8, y: 7 }, Point { x: 2, y: 7 }) == Line.at_y(7)
}

test "crossings that are a few nanometers apart are told apart" {
  line = Line.through(Point { x: -4000, y: -3999 }, Point { x: 4000, y: 4000 })
  first = line.crossing(Line.through(Point { x: -3999, y: 4000 }, Point { x: 4000, y: -4000 }))
  second = line.crossing(Line.through(Point { x: -3998, y: 3999 }, Point { x: 3999, y: -3999 }))
  expect (first.mm() - second.mm()).length() < 0.00001
  expect line.is_before(first, second) != line.is_before(second, first)
}
