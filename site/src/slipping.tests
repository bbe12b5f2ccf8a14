// A stamp's pointer that's under 6 pixels from where it was pressed counts as a click there.
import test_tabs { BrowserTab, css, wait }
import vectors { Vec2, vec2 }
import ./helpers { close, open_uncut, printed_cuts }
import ./paper/pattern { Cut, cut }

with test_tabs

fn open_on_desktop(tool: Str) -> BrowserTab {
  tab = open_uncut(tool)
  tab.resize(1280, 800)
  tab
}

fn pixel_of(tab: BrowserTab, place: Vec2<F64>) -> Vec2<F64> {
  (x, y) = close(tab).pixel(place.x, place.y)
  vec2(x, y)
}

// Presses at a pixel, and moves by each offset from there in turn, without letting go.
fn press_and_slip(tab: BrowserTab, pixel: Vec2<F64>, offsets: [Vec2<F64>]) {
  tab.point_at(css("#stage"), pixel.x, pixel.y)
  tab.pointer_down()
  for offset in offsets {
    tab.point_at(css("#stage"), pixel.x + offset.x, pixel.y + offset.y)
  }
}

// Returns the cuts that lifting the pointer makes, and leaves the fish uncut again.
fn lift_and_undo(tab: BrowserTab) -> List<Cut> {
  tab.pointer_up()
  made = printed_cuts(tab)
  tab.press("ctrl+z")
  made
}

fn stamped(tab: BrowserTab, offsets: [Vec2<F64>]) -> List<Cut> {
  press_and_slip(tab, pixel_of(tab, vec2(-20.0, 0.0)), offsets)
  lift_and_undo(tab)
}

test "a click with Slits that slips still makes four upright slits" {
  set_time_limit(120s)
  tab = open_on_desktop("Slits")
  upright = [(-900, -690), (-634, -249), (-193, 193), (249, 634)].map(((top, bottom)) => {
    cut([(-200, top), (-200, bottom)])
  })

  for slip in [vec2(0.0, 1.0), vec2(-5.0, 0.0)] { expect stamped(tab, [slip]) == upright }
}

test "a click with Scales or Spiral that slips makes the cuts of a steady click" {
  set_time_limit(120s)
  tab = open_on_desktop(each("Scales", "Spiral"))
  clicked = stamped(tab, [])
  expect not clicked.is_empty()
  for slip in [vec2(0.0, 1.0), vec2(-5.0, 0.0)] { expect stamped(tab, [slip]) == clicked }
}

test "a drag of 13 pixels with Slits still turns the row" {
  set_time_limit(120s)
  made = stamped(open_on_desktop("Slits"), [vec2(0.0, 13.0)])
  expect made.size == 5 and made.all(it => it.points.all(point => point.y == 0))
}
