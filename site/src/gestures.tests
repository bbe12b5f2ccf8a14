// Drags that are interrupted, the keyboard, and other screens than a desktop's.
import test_tabs { css, open_blank_tab, wait }
import vectors { Vec2 }
import ./helpers { close, open_page, open_uncut, reading, wide }

with test_tabs

test "a stroke that's interrupted isn't cut, and the next one is" {
  set_time_limit(120s)
  tab = open_uncut("Ruler")
  for key in ["escape", "2", "s"] {
    tab.press("3")
    close(tab).press_along([(62.0, -60.0), (62.0, 60.0)])
    tab.press(key)
    tab.pointer_up()
    expect reading(tab, "cuts") == 0
  }

  tab.press("3")
  close(tab).drag([(62.0, -60.0), (62.0, 60.0)])
  expect reading(tab, "loose") == 1
}

test "the keyboard picks tools, undoes and stretches" {
  tab = open_page()
  tab.press("2")
  expect tab.texts(css("[aria-pressed=true]")) == ["Knife"]
  before = reading(tab, "cuts")
  close(tab).drag([(90.0, -10.0), (90.0, 10.0)])
  tab.press("ctrl+z")
  expect reading(tab, "cuts") == before
  tab.press("ctrl+shift+z")
  expect reading(tab, "cuts") == before + 1
  tab.press("s")
  expect tab.texts(css("[aria-pressed=true]")) == ["Pull"] and tab.is_visible("Let go")
}

test "a cut that's begun while the fish is still stretched lands where the pointer is" {
  tab = open_page()
  wait(1s)
  tab.click("Ruler")
  close(tab).press_along([(62.0, -60.0), (62.0, 60.0)])
  wait(70ms)
  expect reading(tab, "tilt") == 0
  expect close(tab).has_paper_at(66.0, 20.0) and not close(tab).has_paper_at(66.0, 29.0)
  tab.pointer_up()
  expect reading(tab, "loose") == 1
}

test "a second press that misses the fish doesn't keep the first one's hold" {
  set_time_limit(120s)
  tab = open_uncut("Pull")
  wide(tab).press_along([(125.0, 0.0), (126.0, 0.0)])
  wait(100ms)
  tab.pointer_up()
  wide(tab).press_along([(190.0, 80.0), (100.0, -100.0)])
  wait(700ms)
  expect wide(tab).has_paper_at(100.0, 0.0) and reading(tab, "tilt") < 10
}

test "on a phone the fish swims upward, two fingers stretch it, and only one cuts" {
  set_time_limit(120s)
  tab = open_blank_tab()
  tab.add_touch_screen()
  tab.resize(390, 780)
  tab.set_frame_rate(30)
  tab.set_reduced_motion(true)
  tab.visit("/")
  wait(100ms)
  expect not tab.overflows_horizontally(css("html")) and tab.is_visible("Stretch it")

  stage = css("#stage")
  shot = wide(tab)
  (nose, tail, pulled) = (shot.pixel(-115.0, 0.0), shot.pixel(120.0, 0.0), shot.pixel(180.0, 0.0))
  expect nose.x == tail.x and nose.y < tail.y
  tab.finger_down(stage, nose.x, nose.y)
  tab.finger_down(stage, tail.x, tail.y, finger: 2)
  wait(100ms)
  tab.finger_move(stage, pulled.x, pulled.y, finger: 2)
  wait(1s)

  // One finger has moved 60 millimeters, and there's no thread to double that.
  expect 15 <= reading(tab, "stretch") <= 26
  tab.cancel_touch()
  wait(100ms)
  expect reading(tab, "stretch") == 0

  before = reading(tab, "cuts")
  tab.tap("Ruler")
  Vec2 { x, y } = close(tab).pixel(0.0, 0.0)
  tab.finger_down(stage, x - 100.0, y + 115.0)
  tab.finger_down(stage, x, y, finger: 2)
  tab.finger_move(stage, x + 50.0, y, finger: 2)
  tab.finger_up(finger: 2)
  tab.finger_move(stage, x + 100.0, y + 115.0)
  tab.finger_up()
  expect (reading(tab, "cuts"), reading(tab, "loose")) == (before + 1, 1)
}

test "a small phone on its side has room for the button that stretches the fish" {
  tab = open_page()
  tab.resize(568, 320)
  button = tab.bounding_box(css("footer .primary"))
  expect button.x + button.width <= 568.0
}

test "saved text that can't be read gives the first fish" {
  tab = open_page()
  first = reading(tab, "cuts")
  tab.store(:local, "paper-fish", `{"cuts":[{"points":[{"x":1}]}]}`)
  tab.reload()
  expect reading(tab, "cuts") == first
}

test "random clicks and keys never break the page" {
  set_time_limit(120s)
  tab = open_page()
  tab.set_frame_rate(2)
  tab.run_random_steps(40)
}
