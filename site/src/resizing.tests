// A stroke is dropped if the window turns or changes size while it's under way.
import test_tabs { BrowserTab, css }
import ./helpers { close, open_with, printed_cuts, reading }

with test_tabs

// Moves the pointer to a pixel of the window, wherever the stage now is.
fn point_in_window(tab: BrowserTab, x: F64, y: F64) {
  stage = tab.bounding_box(css("#stage"))
  tab.point_at(css("#stage"), x - stage.x, y - stage.y)
}

test "a turn of the screen drops the knife's stroke, and the next one cuts where it's drawn" {
  set_time_limit(240s)
  tab = open_with([], "Knife")
  tab.resize(1280, 800)
  close(tab).press_along([(0.0, 0.0), (40.0, 0.0)])
  (stage, pixel) = (tab.bounding_box(css("#stage")), close(tab).pixel(40.0, 0.0))
  (width, height) = each((800, 1280), (1280, 740))
  tab.resize(width, height)
  point_in_window(tab, stage.x + pixel.0 + 6.0, stage.y + pixel.1)
  tab.pointer_up()
  expect reading(tab, "cuts") == 0 and tab.is_disabled("Undo")

  // On a tall stage the fish swims upward, so the pointer goes down it.
  now = tab.bounding_box(css("#stage"))
  (across, down) = if width < height {
    (0.0, min(now.height / 335.0, now.width / 200.0))
  } else {
    (min(now.width / 335.0, now.height / 200.0), 0.0)
  }

  tab.point_at(css("#stage"), now.width / 2.0, now.height / 2.0)
  tab.pointer_down()
  tab.point_at(css("#stage"), now.width / 2.0 + 40.0 * across, now.height / 2.0 + 40.0 * down)
  tab.pointer_up()
  [made] = printed_cuts(tab) else panic("one cut")
  [from, to] = made.points else panic("one step")
  expect from.mm().length() < 0.5 and to.mm().x.is_near(40.0, 0.5) and to.mm().y.abs() < 0.5
}
