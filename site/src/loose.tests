// The numbers on the loose pieces, and the limits on how many there can be.
import test_tabs { BrowserTab, css, wait }
import ./helpers { close, open_with, reading, refusal }
import ./paper/pattern { Cut, cut }
import ./paper/samples { filler }

with test_tabs

// Cuts out squares of 4 millimeters, which each come loose.
fn grid(columns: Int, rows: Int) -> List<Cut> {
  (right, bottom) = (-700 + columns * 40, -400 + rows * 40)
  List.filled_by(columns + 1, i => cut([(-700 + i * 40, -400), (-700 + i * 40, bottom)]))
    + List.filled_by(rows + 1, i => cut([(-700, -400 + i * 40), (right, -400 + i * 40)]))
}

test "the 400th loose piece can be cut, and the 401st can't" {
  set_time_limit(120s)
  tab = open_with(grid(21, 19), "Ruler")
  expect reading(tab, "loose") == 399
  close(tab).drag([(70.0, -60.0), (70.0, 60.0)])
  expect reading(tab, "loose") == 400 and not tab.is_visible(refusal)

  // There's still room for a cut that frees nothing.
  close(tab).drag([(30.0, -10.0), (30.0, 10.0)])
  expect reading(tab, "cuts") == 44 and not tab.is_visible(refusal)

  close(tab).drag([(85.0, -70.0), (85.0, 70.0)])
  expect tab.is_visible(refusal)
  tab.reload()
  expect (reading(tab, "cuts"), reading(tab, "loose")) == (44, 400)
}

test "a cut is made if it brings the pattern to 12,000 points, and refused after that" {
  set_time_limit(120s)
  tab = open_with([filler(11_998)], "Ruler")
  close(tab).drag([(20.0, -10.0), (20.0, 10.0)])
  expect reading(tab, "cuts") == 2 and not tab.is_visible(refusal)
  close(tab).drag([(30.0, -10.0), (30.0, 10.0)])
  expect reading(tab, "cuts") == 2 and tab.is_visible(refusal)
}

// Each of these is the middle of a cell, and of a square that's cut out around it.
const middles = List.filled_by(10, i => (-70 + i % 5 * 20, -10 + i / 5 * 20))

// How many digits are on the dark disc at a place. In any font, two are over 9 pixels wide and one
// is narrower, so this doesn't depend on their shapes.
fn digits_at(tab: BrowserTab, x: Int, y: Int) -> Int {
  middle = close(tab).pixel(F64(x), F64(y))
  expect tab.color_at(css("#stage"), middle.x, middle.y - 7.0).r < 120
  inked = List.filled_by(14, i => i).filter(i => {
    [-3.0, 0.0, 3.0].any(down => {
      tab.color_at(css("#stage"), middle.x + F64(i) - 6.5, middle.y + down).b > 100
    })
  })

  width = (inked.last() else return 0) - inked[0] + 1
  if width >= 9 { 2 } else { 1 }
}

test "ten loose pieces are numbered from 1 to 10, so only one number has two digits" {
  set_time_limit(120s)
  squares = middles.map(((x, y)) => {
    cut(
      [(-6, -6), (6, -6), (6, 6), (-6, 6), (-6, -6)].map(it => ((x + it.0) * 10, (y + it.1) * 10))
    )
  })

  tab = open_with(squares, "Knife")
  tab.set_frame_rate(2)
  wait(1s)
  expect reading(tab, "loose") == 10
  digits = middles.map(((x, y)) => digits_at(tab, x, y))
  expect digits.sorted() == [1, 1, 1, 1, 1, 1, 1, 1, 1, 2]
}
