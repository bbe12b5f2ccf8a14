import math
import vectors { vec2 }
import ./pattern { cut }

fn count(cuts: [Cut]) -> Size { Paper(cuts).pieces.count() }

test "slits that leave a bridge leave one piece" {
  expect count([]) == 1
  expect count([cut([(13, -300), (-27, 300)])]) == 1
  expect count([cut([(620, -900), (620, 239)])]) == 1
  expect count([cut([(2000, 2000), (3000, -2000)])]) == 1
}

test "a cut from edge to edge makes two pieces, even if it only just gets there" {
  expect count([cut([(620, -900), (620, 900)])]) == 2
  expect count([cut([(620, -240), (620, 240)])]) == 2
}

test "one straight cut can take off several pieces" {
  // This takes the tips off the three lobes of the tail.
  expect count([cut([(1200, -900), (1200, 900)])]) == 4
}

test "a loop comes loose only once its last tenth of a millimeter is cut" {
  almost = cut([(3, 7), (203, 7), (203, 107), (3, 107), (3, 8)])
  expect count([almost]) == 1

  pieces = Paper([almost, cut([(3, 8), (3, 7)])]).measure_pieces()
  expect pieces.size == 2
  loose = pieces[1 - largest(pieces)]
  expect loose.area.is_near(200.0, 0.000001)
  expect (loose.spot - vec2(10.3, 5.7)).length() < 4.0
}

test "cutting along an old cut separates nothing more" {
  slit = cut([(0, 0), (300, 210)])
  expect count([slit, slit, cut([(400, 280), (100, 70), (200, 140)])]) == 1
}

test "a speck between three cuts is a piece" {
  crossed = [cut([(-90, 11), (110, 11)]), cut([(12, -90), (12, 110)])]
  expect count(crossed + [cut([(-88, -89), (112, 111)])]) == 1
  expect count(crossed + [cut([(-88, -89), (112, 112)])]) == 2
}

test "a slit has a rim on each side, as long as itself" {
  blank = rim_length([])
  expect (rim_length([cut([(7, 3), (307, 403)])]) - blank).is_near(100.0, 0.000001)
  expect (rim_length([cut([(0, -100), (0, 120)])]) - blank).is_near(44.0, 0.000001)
}

fn rim_length(cuts: [Cut]) -> F64 {
  math.sum_of(Paper(cuts).rims, rim => (rim.to - rim.from).length())
}
