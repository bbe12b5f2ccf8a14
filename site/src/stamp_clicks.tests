// A stamp's pointer that's under 6 pixels from where it was pressed counts as a click there, and a
// stamp's preview shows what it would cut.
import random
import test_tabs { BrowserTab, css, wait }
import vectors { Vec2, vec2 }
import ./helpers { close, open_uncut, printed_cuts, reading }
import ./paper/measures { distance_to_path }
import ./paper/pattern { Cut, cut }
import ./paper/stamps { Settings }
import ./paper/tools { Tool }
import ./picture/camera { Camera }

with test_tabs

fn open_on_desktop(tool: Str) -> BrowserTab {
  tab = open_uncut(tool)
  tab.resize(1280, 800)
  tab
}

// Presses at a pixel, and moves by each offset from there in turn, without letting go.
fn press_and_slip(tab: BrowserTab, pixel: Vec2<F64>, offsets: [Vec2<F64>]) {
  tab.point_at(css("#stage"), pixel.x, pixel.y)
  tab.pointer_down()
  for offset in offsets {
    tab.point_at(css("#stage"), pixel.x + offset.x, pixel.y + offset.y)
  }
}

// Returns the cuts that lifting the pointer makes, and leaves the fish uncut again.
fn lift_and_undo(tab: BrowserTab) -> List<Cut> {
  tab.pointer_up()
  made = printed_cuts(tab)
  if not made.is_empty() { tab.press("ctrl+z") }
  made
}

fn stamped(tab: BrowserTab, offsets: [Vec2<F64>]) -> List<Cut> {
  press_and_slip(tab, close(tab).pixel(-20.0, 0.0), offsets)
  lift_and_undo(tab)
}

test "a click with Slits that slips still makes four upright slits" {
  set_time_limit(120s)
  tab = open_on_desktop("Slits")
  upright = [(-900, -690), (-634, -249), (-193, 193), (249, 634)].map(((top, bottom)) => {
    cut([(-200, top), (-200, bottom)])
  })

  for slip in [vec2(0.0, 1.0), vec2(-5.0, 0.0)] { expect stamped(tab, [slip]) == upright }
}

test "a click with Scales or Spiral that slips makes the cuts of a steady click" {
  set_time_limit(120s)
  tab = open_on_desktop(each("Scales", "Spiral"))
  clicked = stamped(tab, [])
  expect not clicked.is_empty()
  for slip in [vec2(0.0, 1.0), vec2(-5.0, 0.0)] { expect stamped(tab, [slip]) == clicked }
}

test "a drag of 13 pixels with Slits still turns the row" {
  set_time_limit(120s)
  made = stamped(open_on_desktop("Slits"), [vec2(0.0, 13.0)])
  expect made.size == 5 and made.all(it => it.points.all(point => point.y == 0))
}

// Slips on both sides of the limit, exactly on it, and of no pixels at all.
const close_calls = [(0, 0), (1, 0), (5, 3), (4, 4), (6, 0), (0, 6), (5, 4)]

fn any_offset(reach: Int, edit dice: random.Rng) -> Vec2<F64> {
  vec2(F64(dice.below(2 * reach + 1) - reach), F64(dice.below(2 * reach + 1) - reach))
}

test "in any window, a stamp that ends under 6 pixels away is a click, and all else is a drag" {
  set_time_limit(240s)
  (width, height) = each((1280, 800), (390, 780))
  var dice = random.new(u64(width))
  tab = open_uncut("Slits")
  tab.set_frame_rate(1)
  tab.resize(width, height)
  box = tab.bounding_box(css("#stage"))
  camera = Camera { size: vec2(box.width, box.height), closeness: 1.0 }
  for tool in Tool.all.filter(it => it != :pull) {
    tab.click(tool.label)
    for (x, y) in close_calls {
      // The press is on a whole pixel of the window, so that 6 pixels from it is exact.
      middle = vec2(F64(width / 2) - box.x, F64(height / 2) - box.y)
      pixel = middle + any_offset(40, edit dice)
      var offsets = List.filled_by(dice.below(2), _ => any_offset(30, edit dice))
      offsets.push(vec2(F64(x), F64(y)) * [-1.0, 1.0][dice.below(2)])
      press_and_slip(tab, pixel, offsets)

      is_click = tool.stamp is not none and x * x + y * y < 36
      var path: List<Vec2<F64>> = [camera.to_glass(pixel)]
      if not is_click {
        path += offsets.map(offset => camera.to_glass(pixel + offset))
      }

      expect lift_and_undo(tab) == tool.cuts(path, Settings {})
    }
  }
}

// The preview's lines are white, and neither red paper nor gold paint has much blue in it.
fn shows_line_at(tab: BrowserTab, place: Vec2<F64>) -> Bool {
  close(tab).color_at(place.x, place.y).b > 130
}

test "a stamp cuts what its preview showed, and a slip doesn't change the preview" {
  set_time_limit(240s)
  tab = open_on_desktop(each("Slits", "Scales", "Rings", "Spiral"))
  drags = [vec2(0.0, 0.0), vec2(-3.0, 4.0), vec2(-9.0, 12.0)]
  made = drags.map(drag => stamped(tab, [drag]))
  expect made[1] == made[0]

  // Each preview is read at a place on every cut that any of these drags makes.
  probes = (made[0] + made[2]).map(it => it.points[0].mm().mix(it.points[1].mm(), 0.5))
  for i, drag in drags {
    press_and_slip(tab, close(tab).pixel(-20.0, 0.0), [drag])
    wait(100ms)
    for probe in probes {
      gaps = made[i].map(it => distance_to_path(probe, it.points.map(point => point.mm())))
      if gaps.any(it => it < 0.01) { expect shows_line_at(tab, probe) }
      if gaps.all(it => it > 1.0) { expect not shows_line_at(tab, probe) }
    }

    expect lift_and_undo(tab) == made[i]
  }
}

test "a mouse that isn't pressed shows the row that a click would cut, until it leaves the stage" {
  set_time_limit(120s)
  tab = open_on_desktop("Slits")
  on_row = [-40.0, 10.0, 40.0].map(y => vec2(-20.0, y))
  close(tab).point_at(-20.0, 0.0)
  wait(100ms)
  expect on_row.all(place => shows_line_at(tab, place)) and reading(tab, "cuts") == 0

  tab.hover(css("h1"))
  wait(100ms)
  expect not on_row.any(place => shows_line_at(tab, place))
}
