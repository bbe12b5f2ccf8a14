// Steps and readings for the page's tests.
import json
import test_tabs { BrowserTab, TestColor, css, open_blank_tab, wait }
import vectors { Vec2, vec2 }
import ./paper/pattern { Cut, Pattern }
import ./paper/printout { cuts_in }

// What the page says when a pattern would have too many points or loose pieces.
pub const refusal = "The paper can't take that many cuts. Undo some, or start a new fish."

// A low frame rate makes a test quicker, and this one doesn't yet slow the paper down.
pub fn open_page() -> BrowserTab {
  tab = open_blank_tab()
  tab.resize(1000, 700)
  tab.set_frame_rate(30)
  tab.visit("/")
  wait(100ms)
  tab
}

// Pulling shows 440 by 250 millimeters of the glass, and cutting shows 335 by 200. This is the
// tests' own account of that, so it mustn't use the page's Camera.
pub data Shot { tab: BrowserTab, length: F64, breadth: F64 }

pub fn wide(tab: BrowserTab) -> Shot { Shot { tab, length: 440.0, breadth: 250.0 } }

pub fn close(tab: BrowserTab) -> Shot { Shot { tab, length: 335.0, breadth: 200.0 } }

// How the glass lies on a stage of some size. `scale` is the pixels to a millimeter.
pub data Glass { stage_size: Vec2<F64>, scale: F64 }

// This asks the browser, so call it just once for many places.
pub fn Shot.glass(self) -> Glass {
  box = @tab.bounding_box(css("#stage"))
  (long, short) = (max(box.width, box.height), min(box.width, box.height))
  Glass { stage_size: vec2(box.width, box.height), scale: min(long / @length, short / @breadth) }
}

// In pixels from the corner of the stage. On a tall stage the fish swims upward.
pub fn Glass.pixel_of(self, place: Vec2<F64>) -> Vec2<F64> {
  turned = if @stage_size.y > @stage_size.x { vec2(-place.y, place.x) } else { place }
  @stage_size / 2.0 + turned * @scale
}

pub fn Shot.pixel(self, x: F64, y: F64) -> Vec2<F64> { @glass().pixel_of(vec2(x, y)) }

pub fn Shot.point_at(self, x: F64, y: F64) {
  pixel = @pixel(x, y)
  @tab.point_at(css("#stage"), pixel.x, pixel.y)
}

// Presses at the first place and moves through the others, without letting go.
pub fn Shot.press_along(self, path: [(F64, F64)]) {
  for i, place in path {
    @point_at(place.0, place.1)
    if i == 0 { @tab.pointer_down() }
  }
}

pub fn Shot.drag(self, path: [(F64, F64)]) {
  @press_along(path)
  @tab.pointer_up()
  wait(50ms)
}

pub fn Shot.color_at(self, x: F64, y: F64) -> TestColor {
  pixel = @pixel(x, y)
  @tab.color_at(css("#stage"), pixel.x, pixel.y)
}

pub fn Shot.has_paper_at(self, x: F64, y: F64) -> Bool { @color_at(x, y).a > 240 }

// The number that a reading starts with, such as 12 for "12%".
pub fn reading(tab: BrowserTab, id: Str) -> Int {
  text = tab.texts(css("#{id}")).join("")
  text[..text.skip(0, ascii_set("0123456789"))].to_int() else panic("{id} isn't a number")
}

pub fn thinnest_bridge(tab: BrowserTab) -> Text { tab.texts(css("#bridge")).join("") }

// Only the marks on thin bridges have more blue in them than this, and little red.
pub fn Shot.is_marked_at(self, x: F64, y: F64) -> Bool {
  color = @color_at(x, y)
  color.a > 50 and color.b > 100 and color.r < 190
}

pub fn pick_new_fish(tab: BrowserTab, label: Str) {
  tab.click("New fish")
  tab.click(label)
}

// The cuts that the browser's own Print command would print.
pub fn printed_cuts(tab: BrowserTab) -> List<Cut> {
  List.filled_by(tab.count(css("#on-paper polyline")), i => {
    points =
      tab.attribute(css("#on-paper polyline:nth-child({i + 1})"), "points") else panic("no points")
    cuts_in("<polyline points=\"{points}\"/>")[0]
  })
}

// Opens the page, and gets an uncut fish ready for a tool.
pub fn open_uncut(tool: Str) -> BrowserTab {
  tab = open_page()
  pick_new_fish(tab, "Uncut")
  tab.click(tool)
  wait(800ms)
  tab
}

pub fn save_from_another_tab(tab: BrowserTab, cuts: [Cut]) {
  var pattern = Pattern()
  expect pattern.add(cuts)
  tab.store(:local, "paper-fish", json.encode(pattern))
}

// Opens the page as if these cuts had been made on an earlier visit, and picks a tool.
pub fn open_with(cuts: [Cut], tool: Str) -> BrowserTab {
  tab = open_page()
  save_from_another_tab(tab, cuts)
  tab.click(tool)
  wait(800ms)
  expect reading(tab, "cuts") == cuts.size
  tab
}
