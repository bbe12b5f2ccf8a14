// The page fits its window, from a small phone to a desktop.
import random
import test_tabs { BoundingBox, BrowserTab, css, wait }
import vectors { Vec2, vec2 }
import ./helpers { close, open_with, thinnest_bridge }
import ./paper/fish
import ./paper/pattern { cut }
import ./paper/tools { Tool }
import ./picture/camera { Camera }

with test_tabs

const controls = [
  ".tools",
  ".readings",
  "footer .primary",
  ".settings",
  ".widen",
  "header > button:last-child",
]

const hair = [cut([(100, -300), (500, 0)]), cut([(301, -149), (200, 100)])]

test "every control is in the window, whatever its size" {
  set_time_limit(960s)

  // The readings are as wide as they get, and this tool has the most settings.
  tab = open_with(List.filled(1000, cut([(0, 0), (0, 100)])) + hair, "Slits")
  expect thinnest_bridge(tab) == "<0.1 mm"
  tab.set_frame_rate(1)
  for height in [320, 480, 481, 900] {
    for step in 0..=36 {
      // A style changes just past a round width, so that's where it has the least room.
      width = 321 + step * 20
      tab.resize(width, height)
      expect not tab.overflows_horizontally(css("html"))
      expect not tab.overflows_horizontally(css(".readings"))
      for control in controls {
        box = tab.bounding_box(css(control))
        expect 0.0 <= box.x and box.x + box.width <= F64(width)
        expect 0.0 <= box.y and box.y + box.height <= F64(height)
      }
    }
  }
}

test "the reading has room to name the size, so that choosing one doesn't resize the stage" {
  set_time_limit(240s)
  tab = open_with(List.filled(1000, cut([(0, 0), (0, 100)])) + hair, "Slits")
  tab.set_frame_rate(1)

  // These are where the readings have the least room.
  windows = [(321, 568), (360, 640), (661, 360), (781, 900), (981, 900), (1241, 900)]
  var stages = List<BoundingBox>()
  for size in ["100%", "50%"] {
    for label in ["Print pattern", size, "Close"] { tab.click(label) }
    for (width, height) in windows {
      tab.resize(width, height)
      expect not tab.overflows_horizontally(css("html"))
      expect not tab.overflows_horizontally(css(".readings"))
      stages.push(tab.bounding_box(css("#stage")))
    }
  }

  expect stages[..windows.size] == stages[windows.size..]
}

test "on a phone, every hint fits above the stage, where no thread reaches and nothing jumps" {
  set_time_limit(120s)
  tab = open_with([cut([(0, 0), (0, 100)]), cut([(10, 0), (10, 100)])], "Pull")
  tab.set_frame_rate(1)
  (width, height) = each((360, 640), (321, 568), (768, 1024))
  tab.resize(width, height)
  (stage, frame) = (tab.bounding_box(css("#stage")), tab.bounding_box(css(".window")))
  expect stage.height > stage.width
  for tool in Tool.all {
    tab.click(tool.label)
    hint = tab.bounding_box(css(".hint"))
    expect frame.y <= hint.y and hint.y + hint.height <= stage.y
    expect tab.bounding_box(css("#stage")) == stage
    if tool == :pull { continue }

    button = tab.bounding_box(css(".widen"))
    expect hint.x + hint.width <= button.x and button.y + button.height <= stage.y
  }
}

type Sliders = floating | row | short_row | stacked

fn layout_of_sliders(tab: BrowserTab) -> Sliders {
  (panel, stage) = (tab.bounding_box(css(".settings")), tab.bounding_box(css("#stage")))
  (slider, value) =
    (tab.bounding_boxes(css(".settings input"))[0], tab.bounding_boxes(css("output"))[0])
  if panel.y + panel.height < stage.y + stage.height { return :floating }
  if slider.y >= value.y + value.height { return :stacked }
  if slider.width < 100.0 { :short_row } else { :row }
}

test "each window gets the footer and the sliders that the tables in style.css give it" {
  set_time_limit(120s)
  tab = open_with([], "Slits")
  tab.set_frame_rate(1)
  cases: List<(Int, Int, Int, Sliders)> = [
    (520, 480, 2, :stacked),
    (521, 740, 2, :short_row),
    (521, 741, 2, :stacked),
    (660, 480, 2, :short_row),
    (661, 480, 1, :row),
    (661, 481, 2, :row),
    (780, 741, 2, :stacked),
    (781, 740, 1, :row),
    (781, 741, 1, :floating),
  ]

  for (width, height, footer_rows, sliders) in cases {
    tab.resize(width, height)
    (tools, readings) = (tab.bounding_box(css(".tools")), tab.bounding_box(css(".readings")))
    expect (readings.y >= tools.y + tools.height) == (footer_rows == 2)
    expect layout_of_sliders(tab) == sliders
  }
}

// A mark anywhere on the fish's edge would be wholly on the stage, and not under the sliders.
fn expect_room_for_marks(tab: BrowserTab) {
  (stage, panel) = (tab.bounding_box(css("#stage")), tab.bounding_box(css(".settings")))

  // The page has to put the fish just where these tests look for it.
  glass = close(tab).glass()
  camera = Camera { size: glass.stage_size, closeness: 1.0 }
  tip = vec2(127.0, 67.0)
  expect (camera.to_glass(glass.pixel_of(tip)) - tip).length() < 1e-9

  // A ring's outer edge is 2 pixels past 3 millimeters. No ring or number reaches under 9 pixels.
  reach = max(3.0 * glass.scale + 2.0, 9.0)
  for point in fish.outline {
    pixel = glass.pixel_of(point.mm())
    (x, y) = (stage.x + pixel.x - reach, stage.y + pixel.y - reach)
    mark = BoundingBox { x, y, width: 2.0 * reach, height: 2.0 * reach }
    expect is_inside(mark, stage) and not mark.overlaps(panel)
  }
}

test "in a short window, the fin's ring and both sliders show, clear of each other" {
  set_time_limit(300s)
  tab = open_with([cut([(-220, 780), (-200, 810)])], "Slits")
  expect thinnest_bridge(tab) == "1.1 mm"
  windows = [
    (1024, 500), (1280, 560), (1366, 625), (960, 540), (500, 500), (568, 320), (480, 320),
    (360, 640), (375, 667), (740, 360),
  ]

  for (width, height) in windows {
    tab.resize(width, height)
    wait(100ms)
    expect_room_for_marks(tab)
    middle = close(tab).pixel(-20.0, 81.6)
    expect tab.color_at(css("#stage"), middle.x, middle.y + 3.0).b > 100

    window = BoundingBox { x: 0.0, y: 0.0, width: F64(width), height: F64(height) }
    sliders = tab.bounding_boxes(css(".settings input"))
    expect sliders.size == 2 and sliders.all(slider => is_inside(slider, window))
    expect not tab.bounding_box(css(".settings")).overlaps(tab.bounding_box(css(".tools")))
  }
}

test "the sliders are clear of every mark in any window of at least 320 by 480, either way round" {
  set_time_limit(960s)
  tab = open_with([], "Slits")
  tab.set_frame_rate(1)

  // Styles change at round sizes, so these are at them or just past them. The others are anywhere.
  var dice = random.new(5), windows = List<(Int, Int)>()
  for width in [320, 360, 480, 520, 521, 660, 661, 781, 981, 1920] {
    for height in [320, 361, 480, 481, 561, 621, 741, 1081] { windows.push((width, height)) }
  }

  windows += List.filled_by(60, _ => (320 + dice.below(800), 320 + dice.below(500)))
  for (width, height) in windows.filter(it => max(it.0, it.1) >= 480) {
    tab.resize(width, height)
    expect_room_for_marks(tab)
  }
}

test "on a phone, the sliders are clear of the fish, of any mark on it, and of each other" {
  set_time_limit(240s)
  tab = open_with([cut([(1200, 600), (1230, 660)])], "Slits")
  expect thinnest_bridge(tab) == "0.9 mm"
  (width, height) = each((360, 640), (375, 667), (740, 360), (640, 360), (360, 600))
  tab.resize(width, height)
  wait(100ms)
  tab.set_frame_rate(1)
  stage = tab.bounding_box(css("#stage"))

  // The mark at the tip of the tail is blue.
  expect close(tab).color_at(123.0, 66.5).b > 100

  for (tool, count) in [("Slits", 2), ("Scales", 2), ("Rings", 1)] {
    tab.click(tool)
    panel = tab.bounding_box(css(".settings"))
    expect not panel.overlaps(tab.bounding_box(css(".tools")))
    expect tab.bounding_box(css("#stage")) == stage
    expect_room_for_marks(tab)

    parts = tab.bounding_boxes(css(".settings :is(input, output)"))
    expect parts.size == 2 * count
    for part in parts {
      expect is_inside(part, panel) and parts.count(it => it.overlaps(part)) == 1
    }
  }

  // Its lower edge is past the window's, and still takes the pointer.
  slider = tab.bounding_box(css(".settings input"))
  tab.point_at(css(".settings input"), slider.width - 8.0, slider.height - 2.0)
  tab.pointer_down()
  tab.pointer_up()
  expect tab.value("Strip width") == "14"
}

fn is_inside(inner: BoundingBox, outer: BoundingBox) -> Bool {
  outer.x <= inner.x
    and outer.y <= inner.y
    and inner.x + inner.width <= outer.x + outer.width
    and inner.y + inner.height <= outer.y + outer.height
}
