// The page fits its window, from a small phone to a desktop.
import test_tabs { css }
import ./helpers { open_with, thinnest_bridge }
import ./paper/pattern { cut }
import ./paper/tools { Tool }

with test_tabs

const controls = [
  ".tools",
  ".readings",
  "footer .primary",
  ".settings",
  ".widen",
  "header > button:last-child",
]

test "every control is in the window, whatever its size" {
  set_time_limit(240s)

  // The readings are as wide as they get, and this tool has the most settings.
  hair = [cut([(100, -300), (500, 0)]), cut([(301, -149), (200, 100)])]
  tab = open_with(List.filled(1000, cut([(0, 0), (0, 100)])) + hair, "Slits")
  expect thinnest_bridge(tab) == "<0.1 mm"
  tab.set_frame_rate(1)
  for height in [320, 480, 481, 900] {
    for step in 0..=36 {
      // A style changes just past a round width, so that's where it has the least room.
      width = 321 + step * 20
      tab.resize(width, height)
      expect not tab.overflows_horizontally(css("html"))
      expect not tab.overflows_horizontally(css(".readings"))
      for control in controls {
        box = tab.bounding_box(css(control))
        expect 0.0 <= box.x and box.x + box.width <= F64(width)
        expect 0.0 <= box.y and box.y + box.height <= F64(height)
      }
    }
  }
}

test "on a phone, every hint fits above the stage, where no thread reaches and nothing jumps" {
  set_time_limit(120s)
  tab = open_with([cut([(0, 0), (0, 100)]), cut([(10, 0), (10, 100)])], "Pull")
  tab.set_frame_rate(1)
  (width, height) = each((360, 640), (321, 568), (768, 1024))
  tab.resize(width, height)
  (stage, frame) = (tab.bounding_box(css("#stage")), tab.bounding_box(css(".window")))
  expect stage.height > stage.width
  for tool in Tool.all {
    tab.click(tool.label)
    hint = tab.bounding_box(css(".hint"))
    expect frame.y <= hint.y and hint.y + hint.height <= stage.y
    expect tab.bounding_box(css("#stage")) == stage
    if tool == :pull { continue }

    button = tab.bounding_box(css(".widen"))
    expect hint.x + hint.width <= button.x and button.y + button.height <= stage.y
  }
}
