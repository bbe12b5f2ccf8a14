import random
import vectors { vec2 }
import ./measures { distance_to_path }
import ./pattern { cut }

test "cuts that run over each other share tracks, whichever way they go" {
  tracks = Tracks([cut([(0, 0), (60, 30), (60, 30), (0, 0)]), cut([(80, 40), (20, 10), (20, -50)])])

  found = tracks.all.filter(it => not it.cuts.is_empty())
  expect found.map(it => Cut { points: [it.whole.from, it.whole.to] }) == [
    cut([(0, 0), (20, 10)]),
    cut([(20, 10), (60, 30)]),
    cut([(60, 30), (80, 40)]),
    cut([(20, -50), (20, 10)]),
  ]

  expect found.map(it => it.cuts) == [[0], [0, 1], [1], [1]]
}

test "every track within reach of a place on the sheet is found" (cuts: List<Cut>, seed: u64) {
  var dice = random.new(seed)
  tracks = Tracks(cuts)
  for _ in 0..100 {
    step = tracks.all[tracks.all.size - 1 - dice.below(min(tracks.all.size, 10))].whole
    aside = vec2(dice.float() - 0.5, dice.float() - 0.5) * 5.0
    place = step.from.mm().mix(step.to.mm(), dice.float()) + aside
    if place.x.abs() > fish.half_length or place.y.abs() > fish.half_height { continue }

    reach = dice.float() * 2.5
    near = tracks.near(place, place, reach: reach)
    for number, track in tracks.all {
      gap = distance_to_path(place, [track.whole.from.mm(), track.whole.to.mm()])
      if gap < reach { expect near.has(number) }
    }
  }
}

test "a track that passes just beyond the sheet is found from a place on it" {
  tracks = Tracks([cut([(1278, 0), (1463, 1908)])])
  place = vec2(129.9, 45.0)
  expect tracks.near(place, place, reach: 2.5).has(tracks.all.size - 1)
}
