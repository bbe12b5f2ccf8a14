import ./bridges { reading_of }
import ./pieces { Paper }

test "every design is in one piece" {
  for design in Design.all { expect Paper(design.pattern().cuts).pieces.count() == 1 }
}

test "no design has a thin bridge" {
  for design in Design.all { expect reading_of(design.pattern().cuts) == "OK" }
}

expect Design.all.map(it => Int(it.pattern().cuts.size)) == [0, 61, 47, 4]
