import test_tabs { css, open_blank_tab, wait }
import ./helpers { open_page, open_uncut, pick_new_fish, reading, wide }
import ./motion/sheet { Room }
import ./paper/designs { Design }
import ./toy

with test_tabs

test "the page opens with a net held open, which closes when it's let go" {
  set_time_limit(120s)
  tab = open_page()
  wait(1500ms)
  expect reading(tab, "stretch") > 20 and reading(tab, "tilt") > 20
  expect wide(tab).has_paper_at(140.0, 0.0)

  tab.click("Let go")
  wait(2500ms)
  expect reading(tab, "stretch") == 0 and reading(tab, "tilt") < 12
  expect wide(tab).has_paper_at(100.0, 0.0) and not wide(tab).has_paper_at(140.0, 0.0)
}

test "the readings are those of the paper itself" {
  set_time_limit(120s)
  var fish = toy.cut_out(Design.net.pattern().cuts)
  for _ in 0..48 {
    toy.play(edit fish, 1.0 / 30.0, :held_open, Room { breeze: 1.0 })
  }

  scene = toy.look(fish)

  tab = open_page()
  wait(1500ms)
  expect F64(reading(tab, "stretch")).is_near(scene.stretch * 100.0, 2.0)
  expect F64(reading(tab, "tilt")).is_near(scene.tilt, 2.0)
}

test "dragging the tail stretches the fish until the pointer is lifted" {
  set_time_limit(120s)
  tab = open_page()
  tab.click("Let go")
  wait(1s)
  wide(tab).press_along([(120.0, 0.0), (140.0, 0.0), (160.0, 0.0)])
  wait(1s)

  // The tail and the nose are each drawn 40 millimeters, which is a third of the fish.
  expect 22 <= reading(tab, "stretch") <= 34
  expect wide(tab).has_paper_at(140.0, 0.0) and wide(tab).has_paper_at(-135.0, 0.0)

  tab.pointer_up()
  wait(100ms)
  expect reading(tab, "stretch") == 0
}

test "a fish that's been turned over shows its whole outline again, the right way up" {
  set_time_limit(300s)
  tab = open_page()
  tab.click("Let go")
  pick_new_fish(tab, "Carp")
  wait(100ms)
  wide(tab).press_along([(111.0, 64.0)])
  wait(100ms)
  for step in 1..=10 {
    wide(tab).point_at(111.0 - 25.1 * F64(step), 64.0 - 16.4 * F64(step))
    wait(50ms)
  }

  wait(300ms)
  expect not wide(tab).has_paper_at(110.0, 52.0)
  tab.pointer_up()
  wait(10s)

  // The head, the back fin, the front fin and both tips of the tail, and then the gaps by them.
  for (x, y) in [(-105.0, -15.0), (-15.0, -68.0), (-42.0, 68.0), (110.0, -52.0), (110.0, 52.0)] {
    expect wide(tab).has_paper_at(x, y)
  }

  for (x, y) in [(-110.0, -52.0), (-8.0, 74.0), (62.0, -42.0), (66.0, 42.0)] {
    expect not wide(tab).has_paper_at(x, y)
  }

  expect reading(tab, "tilt") < 12 and reading(tab, "cuts") == 47
}

test "an uncut fish that's pulled by a hooked fin reads no stretch" {
  set_time_limit(120s)
  tab = open_uncut("Pull")
  for (start, end) in [((-18.0, 82.0), (-25.5, 116.0)), ((3.0, -75.0), (4.4, -110.0))] {
    wide(tab).press_along([start, end])
    for _ in 0..4 {
      wait(200ms)
      expect reading(tab, "stretch") == 0
    }

    // A thread runs from the fin toward the pointer, which shows that the fin was caught.
    across = List.filled_by(40, step => end.0 - 8.0 + F64(step) * 0.4)
    expect across.any(x => wide(tab).color_at(x, end.1 * 0.94).a > 100)
    tab.pointer_up()
    wait(1s)
  }
}

test "an uncut fish reads no stretch in any frame, as close fingers are pulled quickly apart" {
  set_time_limit(240s)
  (x, y) = each((-80.0, -10.0), (-60.0, 20.0))
  tab = open_blank_tab()
  tab.add_touch_screen()
  tab.resize(1280, 800)
  tab.visit("/")
  pick_new_fish(tab, "Uncut")
  tab.click("Pull")
  for gap in [5.0, 3.0, 5.0] {
    wait(500ms)
    for frame in 0..10 {
      apart = gap + (160.0 - gap) * min(F64(frame) / 6.0, 1.0)
      for (finger, side) in [(1, -0.5), (2, 0.5)] {
        pixel = wide(tab).pixel(x + side * apart, y)
        if frame == 0 {
          tab.finger_down(css("#stage"), pixel.x, pixel.y, finger: finger)
        }

        tab.finger_move(css("#stage"), pixel.x, pixel.y, finger: finger)
      }

      wait(17ms)
      expect reading(tab, "stretch") == 0
    }

    // The fingers have drawn the paper out from the glass, which shows that they caught it.
    expect reading(tab, "tilt") > 15
    tab.cancel_touch()
  }
}
