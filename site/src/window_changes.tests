// A stroke is dropped if the window turns or changes size while it's under way. A pull isn't.
import test_tabs { BrowserTab, css, wait }
import ./helpers { close, open_page, open_with, printed_cuts, reading, wide }
import ./paper/pattern { cut }
import ./paper/tools { Tool }

with test_tabs

// Moves the pointer to a pixel of the window, wherever the stage now is.
fn point_in_window(tab: BrowserTab, x: F64, y: F64) {
  stage = tab.bounding_box(css("#stage"))
  tab.point_at(css("#stage"), x - stage.x, y - stage.y)
}

test "a turn of the screen drops the knife's stroke, and the next one cuts where it's drawn" {
  set_time_limit(240s)
  tab = open_with([], "Knife")
  tab.resize(1280, 800)
  close(tab).press_along([(0.0, 0.0), (40.0, 0.0)])
  (stage, pixel) = (tab.bounding_box(css("#stage")), close(tab).pixel(40.0, 0.0))
  (width, height) = each((800, 1280), (1280, 740))
  tab.resize(width, height)
  point_in_window(tab, stage.x + pixel.x + 6.0, stage.y + pixel.y)
  tab.pointer_up()
  expect reading(tab, "cuts") == 0 and tab.is_disabled("Undo")

  close(tab).drag([(0.0, 0.0), (40.0, 0.0)])
  [made] = printed_cuts(tab) else panic("one cut")
  [from, to] = made.points else panic("one step")
  expect from.mm().length() < 0.5 and to.mm().x.is_near(40.0, 0.5) and to.mm().y.abs() < 0.5
}

// Each list is the sizes that the window takes during one stroke. The last two change nothing on
// the stage: one comes back at once, and the other is below the page's least height.
const changes: List<List<(Int, Int)>> = [
  [(640, 360), (360, 640)],
  [(360, 640), (640, 360)],
  [(700, 500), (701, 500)],
  [(700, 500), (700, 499)],
  [(700, 500), (500, 700), (700, 500)],
  [(700, 300), (700, 310)],
]

test "no tool changes the pattern if the window changes at all during its stroke" {
  set_time_limit(600s)
  slit = [cut([(0, -200), (0, 200)])]
  tab = open_with(slit, "Knife")
  tab.set_frame_rate(5)
  for tool in Tool.all.filter(it => it != :pull) {
    tab.click(tool.label)
    for i, sizes in changes {
      tab.resize(sizes[0].0, sizes[0].1)
      stage = tab.bounding_box(css("#stage"))
      (x, y) = (stage.x + stage.width / 2.0, stage.y + stage.height / 2.0)
      point_in_window(tab, x, y)
      tab.pointer_down()
      point_in_window(tab, x + 20.0, y)
      for (width, height) in sizes[1..] { tab.resize(width, height) }

      // Half of the strokes go on, and the others are lifted at once.
      if (i + Int(tool)) % 2 == 0 { point_in_window(tab, x + 26.0, y) }
      tab.pointer_up()
      expect printed_cuts(tab) == slit and tab.is_disabled("Undo")
    }

    // The same stroke does count in a window that stays as it is.
    close(tab).drag([(0.0, 0.0), (30.0, 0.0)])
    expect printed_cuts(tab) != slit
    tab.click("Undo")
  }
}

test "a dropped stroke stops showing before the pointer is lifted" {
  set_time_limit(240s)
  tab = open_with([], "Tape")
  close(tab).press_along([(0.0, 0.0), (40.0, 0.0)])
  wait(100ms)

  // Tape is pale yellow, and the paper under it has hardly any green.
  expect close(tab).color_at(20.0, 0.0).g > 140
  tab.resize(1000, 660)
  wait(100ms)
  expect close(tab).color_at(20.0, 0.0).g < 140
}

test "a pull carries on when the window changes" {
  set_time_limit(240s)
  tab = open_page()
  tab.resize(1280, 800)

  // In a breeze the tail sways, so which spot of it is caught would depend on the moment.
  tab.set_reduced_motion(true)
  tab.click("Let go")
  wait(5s)
  wide(tab).press_along([(120.0, 0.0), (160.0, 0.0)])
  wait(1500ms)
  expect F64(reading(tab, "stretch")).is_near(29.0, 3.0)

  tab.resize(1280, 740)
  wait(500ms)
  expect reading(tab, "stretch") > 20
  tab.pointer_up()
  wait(100ms)
  expect reading(tab, "stretch") == 0
}
