import ./pieces { Paper }

test "every design is in one piece" {
  for design in Design.all { expect Paper(design.pattern().cuts).pieces.count() == 1 }
}
