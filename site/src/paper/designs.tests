import ./bridges { reading_of }
import ./pieces { Paper }
import ./samples { old_carp }

test "every design is in one piece" {
  for design in Design.all { expect Paper(design.pattern().cuts).pieces.count() == 1 }
}

test "no design has a thin bridge" {
  for design in Design.all { expect reading_of(design.pattern().cuts) == "OK" }
}

test "a carp is ready-made, whether it was saved before cuts had origins or is taped by hand" {
  expect Design.carp.pattern().cuts.all(cut => cut.origins.is_empty())

  var cuts = old_carp(), by_hand = Pattern()
  for (x, y) in carp_clicks {
    cuts = tape.apply(cuts, [vec2(x, y)]) else panic("it was refused")
  }

  expect by_hand.add(cuts) and by_hand != Design.carp.pattern() and is_ready_made(by_hand)
}

expect Design.all.map(it => Int(it.pattern().cuts.size)) == [0, 61, 47, 4]
