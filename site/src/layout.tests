// The page fits its window, from a small phone to a desktop.
import test_tabs { css }
import ./helpers { open_with }
import ./paper/pattern { cut }

with test_tabs

const controls = [
  ".tools",
  ".readings",
  "footer .primary",
  ".settings",
  "header > button:last-child",
]

test "every control is in the window, whatever its size" {
  set_time_limit(240s)

  // The count of cuts is as wide as it gets, and this tool has the most settings.
  tab = open_with(List.filled(1000, cut([(0, 0), (0, 100)])), "Slits")
  tab.set_frame_rate(1)
  for height in [320, 480, 481, 900] {
    for step in 0..=36 {
      // A style changes just past a round width, so that's where it has the least room.
      width = 321 + step * 20
      tab.resize(width, height)
      expect not tab.overflows_horizontally(css("html"))
      for control in controls {
        box = tab.bounding_box(css(control))
        expect 0.0 <= box.x and box.x + box.width <= F64(width)
        expect 0.0 <= box.y and box.y + box.height <= F64(height)
      }
    }
  }
}
