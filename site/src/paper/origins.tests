import ./pattern { cut }

fn step(from: (Int, Int), to: (Int, Int)) -> Step { steps.along(cut([from, to]).points)[0] }

test "a step only has an origin while it's off the line that it was first cut along" {
  ruled = step((0, 0), (300, 100))
  first = CutStep { step: ruled, origin: none }
  expect first.reduced_to(step((30, 10), (300, 100))).origin is none

  swung = first.reduced_to(step((100, 33), (300, 100)))
  expect swung.origin == ruled and swung.reduced_to(step((200, 67), (300, 100))).origin == ruled
  expect swung.reduced_to(step((210, 70), (300, 100))).origin is none
}

test "a cut's origins stop at its last swung step, and are read back with their steps" {
  path = [
    CutStep { step: step((100, 0), (100, 33)), origin: none },
    CutStep { step: step((100, 33), (300, 100)), origin: step((0, 0), (300, 100)) },
    CutStep { step: step((300, 100), (300, 200)), origin: none },
  ]

  made = cut_along(path)
  expect made.points == cut([(100, 0), (100, 33), (300, 100), (300, 200)]).points
  expect made.origins == [none, path[1].origin] and steps_of(made) == path
}
