import ./pattern { Cut, cut }
import ./pieces { Paper }

// Closes the first step of the first cut between two stops, and gives all the cuts that are left.
fn close(cuts: [Cut], low: Int, high: Int, size: PrintSize = :full) -> List<Cut> {
  var tracks = Tracks(cuts)
  track = tracks.all.find_where(it => it.cuts.has(0)) else panic("no cut")
  rest = without(low, high, track, tracks, size) else panic("no rounding")
  expect rest.fit == :faithful
  tracks.set_steps(track, rest.steps)
  tracks.remains_of(cuts, _ => true)
}

test "a slanting cut that's closed in the middle becomes two straight ones, running as it did" {
  origins = steps.along(cut([(300, 100), (0, 0)]).points).map(step => some(step))
  expect close([cut([(300, 100), (0, 0), (0, 50)])], 100, 200) == [
    Cut { ..cut([(300, 100), (200, 67)]), origins },
    Cut { ..cut([(100, 33), (0, 0), (0, 50)]), origins },
  ]
}

test "a cut keeps its own points, and gains none where another ran along it" {
  cuts = [cut([(0, 0), (200, 0), (300, 0)]), cut([(100, 0), (250, 0)])]
  expect close(cuts, 0, 30) == [cut([(30, 0), (200, 0), (300, 0)]), cuts[1]]
}

test "closing a cut's end neither opens a loop that ends on it, nor closes one that nearly does" {
  slope = cut([(0, 0), (600, 200)])
  others: List<Cut> = each(
    [cut([(60, 20), (90, 200), (300, 100)])],
    [cut([(60, 20), (90, 200), (300, 100)]), cut([(90, 30), (200, -100), (270, 90)])],
    [cut([(30, -50), (30, 200), (499, 167)]), cut([(20, -40), (502, -40), (502, 167)])],
    [cut([(300, 0), (300, 200)]), cut([(200, 170), (400, 30)])],
  )

  cuts = [slope][..] + others
  for stop in 510..520 {
    expect Paper(close(cuts, stop, 600)).pieces.count() == Paper(cuts).pieces.count()
  }
}

test "a cut that's just clear of another isn't swung any nearer" {
  cuts = [cut([(0, 0), (400, 300)]), cut([(188, 166), (100, 280)])]
  expect bridges.bridges_of(cuts).is_empty()
  for stop in 300..304 { expect bridges.bridges_of(close(cuts, stop, 400)).is_empty() }
}

test "nor is one that's just clear at half size" {
  cuts = [cut([(-400, 0), (0, 300)]), cut([(-224, 182), (-300, 280)])]
  expect bridges.bridges_of(cuts, size: :half).is_empty()
  for stop in -100..-96 {
    expect bridges.bridges_of(close(cuts, stop, 0, size: :half), size: :half).is_empty()
  }
}
