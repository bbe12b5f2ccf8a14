import random
import vectors { vec2 }
import ./motion/sheet { mean_strain, whereabouts }
import ./paper/designs { Design }
import ./paper/pattern { cut }
import ./paper/samples { any_path, any_place, any_tool }
import ./paper/stamps { Settings }

test "however it's cut and yanked, the paper stays whole and comes back to the window" {
  set_time_limit(120s)
  var dice = random.new(u64(each(0..12))), cuts = List<Cut>()
  for _ in 0..3 {
    path = any_path(280.0, edit dice)
    cuts += any_tool(edit dice, may_be_pull: true).cuts(path, Settings {})
  }

  var toy = cut_out(cuts)
  for id in 0..6 {
    start = any_place(200.0, edit dice)
    for _ in 0..3 {
      play(
        edit toy,
        0.1,
        :by_hand([Finger { id, start, at: any_place(900.0, edit dice) }]),
        Room {},
      )
      expect mean_strain(toy.sheet) < 0.03
    }
  }

  for _ in 0..40 { play(edit toy, 0.1, :by_hand([]), Room { breeze: 1.0 }) }
  expect toy.sheet.positions.all(it => it.x.abs() <= 225.0 and it.y.abs() <= 125.0 and it.z < 100.0)
  expect look(toy).facets.all(facet => facet.shading.slope.is_finite())
}

test "the largest piece stays up, whichever end it's at, and just the numbered ones fall" {
  set_time_limit(120s)
  (x, side) = each((-800, -1.0), (620, 1.0))
  cuts = [cut([(x, -900), (x, 900)])]
  [loose] = loose_pieces(cuts) else panic("one loose piece")
  expect loose.spot.x * side > F64(x) / 10.0 * side

  var toy = cut_out(cuts)
  play(edit toy, 2.0, :by_hand([]), Room {})
  expect whereabouts(toy.sheet, loose.spot).y > 40.0
  expect whereabouts(toy.sheet, vec2(0.0, 0.0)).xy().length() < 1.0
}

test "the net sways between 26% and 32%, and the carp opens by 20%" {
  set_time_limit(120s)
  (design, least, most) = each((Design.net, 0.26, 0.32), (Design.carp, 0.2, 0.2))
  var toy = cut_out(design.pattern().cuts), low = 1.0, high = 0.0
  for frame in 0..240 {
    play(edit toy, 1.0 / 30.0, :held_open, Room { breeze: 1.0 })
    if frame >= 90 {
      (low, high) = (min(low, toy.sheet.stretch()), max(high, toy.sheet.stretch()))
    }
  }

  expect low.is_near(least, 0.015) and high.is_near(most, 0.015)
}
