import vectors { vec2 }
import ./pattern { cut }

fn drag(tool: Tool, path: [(F64, F64)]) -> List<Cut> {
  tool.cuts(path.map(((x, y)) => vec2(x, y)), Settings {})
}

test "the knife follows the drag, and the ruler goes straight to its end" {
  path = [(0.0, 0.0), (0.3, 0.1), (10.0, 5.0), (20.0, 0.0), (20.5, 0.0)]
  expect drag(:knife, path) == [cut([(0, 0), (100, 50), (200, 0), (205, 0)])]
  expect drag(:ruler, path) == [cut([(0, 0), (205, 0)])]
  expect drag(:pull, path).is_empty()
}

test "the knife closes a loop that's nearly closed, and no other" {
  expect drag(:knife, [(0.0, 0.0), (20.0, 0.0), (20.0, 20.0), (0.0, 2.0)])
    == [cut([(0, 0), (200, 0), (200, 200), (0, 20), (0, 0)])]
  expect drag(:knife, [(0.0, 0.0), (20.0, 0.0), (20.0, 20.0), (0.0, 4.0)])[0].points.size == 4
  expect drag(:knife, [(0.0, 0.0), (2.0, 0.0)]) == [cut([(0, 0), (20, 0)])]
}

test "a click with a blade, or a stroke that misses the fish, cuts nothing" {
  tool = each(Tool.knife, Tool.ruler)
  expect drag(tool, [(5.0, 5.0), (5.4, 5.0)]).is_empty()
  expect drag(tool, [(-140.0, -90.0), (140.0, -90.0)]).is_empty()
  expect drag(tool, [(0.0, -95.0), (0.0, 95.0)]).size == 1
}
