import test_tabs { BrowserTab, css, open_tab, wait }
import ./helpers {
  close, open_uncut, open_with, printed_cuts, reading, refusal, thinnest_bridge, wide,
}

with test_tabs

const across_the_tail = [(62.0, -60.0), (62.0, 60.0)]
const loop_on_the_body = [(-40.0, -20.0), (0.0, -20.0), (0.0, 20.0), (-40.0, 20.0), (-40.0, -19.0)]

fn cuts_and_loose(tab: BrowserTab) -> (Int, Int) { (reading(tab, "cuts"), reading(tab, "loose")) }

test "two half cuts take the tail off only once they meet" {
  tab = open_uncut("Ruler")
  close(tab).drag([(62.0, -60.0), (58.0, 5.0)])
  close(tab).drag([(62.0, 60.0), (68.0, -5.0)])
  expect cuts_and_loose(tab) == (2, 0)
  close(tab).drag([(50.0, 0.0), (75.0, 0.0)])
  expect cuts_and_loose(tab) == (3, 1)
}

test "a loop turns pale, and falls out when the fish is picked up" {
  set_time_limit(120s)
  tab = open_uncut("Knife")
  close(tab).drag(loop_on_the_body)
  expect cuts_and_loose(tab) == (1, 1)

  // The piece's number is on a dark disc near its middle.
  expect [-23.0, -20.0, -17.0].any(x => close(tab).color_at(x, 1.0).r < 120)
  expect close(tab).color_at(-30.0, -10.0).g > 140 and close(tab).color_at(-50.0, -10.0).g < 60

  tab.click("Pull")
  wait(2s)
  expect not wide(tab).has_paper_at(-20.0, 0.0) and wide(tab).has_paper_at(20.0, 0.0)
  expect cuts_and_loose(tab) == (1, 1)
}

test "an uncut fish won't stretch until rows of slits are stamped on it" {
  set_time_limit(120s)
  tab = open_uncut("Slits")
  tab.click("Stretch it")
  wait(1s)
  expect reading(tab, "stretch") == 0

  tab.click("Slits")
  close(tab).drag([(-60.0, 0.0), (30.0, 0.0)])
  tab.click("Stretch it")
  wait(1500ms)
  expect reading(tab, "stretch") > 15 and reading(tab, "loose") == 0
}

test "a cut shows while it's being drawn, and stays once it's made" {
  tab = open_uncut("Ruler")
  expect not has_light_line(tab, -20.0)
  close(tab).press_along([(-20.0, -30.0), (-20.0, 30.0)])
  wait(100ms)
  expect has_light_line(tab, -20.0) and reading(tab, "cuts") == 0
  tab.pointer_up()
  wait(100ms)
  expect has_light_line(tab, -20.0) and not has_light_line(tab, -10.0)
}

fn has_light_line(tab: BrowserTab, x: F64) -> Bool {
  [-0.35, 0.0, 0.35].any(aside => close(tab).color_at(x + aside, 10.0).g > 90)
}

test "the sliders set how many slits a stamp makes" {
  tab = open_uncut("Slits")
  tab.type("Strip width", "10")
  tab.type("Row length", "60")
  expect tab.texts(css("output")) == ["10 mm", "60 mm"]

  // There are four rows in 35 millimeters, and they have one slit and two by turns.
  close(tab).drag([(-50.0, 0.0), (-15.0, 0.0)])
  expect cuts_and_loose(tab) == (6, 0)
}

test "Rings and Spiral stamp from a click or a drag, and leave the fish whole and sound" {
  set_time_limit(120s)
  tab = open_uncut("Rings")
  tab.resize(1280, 800)
  for (tool, end, count) in [("Rings", -20.0, 9), ("Rings", 20.0, 15), ("Spiral", -20.0, 2)] {
    tab.click(tool)
    close(tab).drag([(-20.0, 0.0), (end, 0.0)])
    expect cuts_and_loose(tab) == (count, 0) and thinnest_bridge(tab) == "OK"
    tab.click("Undo")
  }
}

test "a click with the knife, or a stroke beside the fish, leaves nothing to undo" {
  tab = open_uncut("Knife")
  close(tab).drag([(0.0, 0.0)])
  close(tab).drag([(40.0, -80.0), (70.0, -70.0)])
  expect cuts_and_loose(tab) == (0, 0)

  // The one step that there is to undo is taking the uncut fish.
  tab.click("Undo")
  expect reading(tab, "cuts") > 0 and tab.is_disabled("Undo")
}

test "undo puts a piece back, redo takes it off again, and a new cut ends the redo" {
  tab = open_uncut("Ruler")
  close(tab).drag(across_the_tail)
  tab.click("Undo")
  expect cuts_and_loose(tab) == (0, 0)
  tab.click("Redo")
  expect cuts_and_loose(tab) == (1, 1)
  tab.click("Undo")
  close(tab).drag([(0.0, -10.0), (0.0, 10.0)])
  expect cuts_and_loose(tab) == (1, 0) and tab.is_disabled("Redo")
}

test "undo goes back just 100 steps" {
  set_time_limit(600s)
  tab = open_with([], "Ruler")
  tab.resize(1280, 800)
  tab.set_frame_rate(1)
  close(tab).drag([(90.0, -10.0), (90.0, 10.0)])
  first = printed_cuts(tab)
  for i in 0..100 {
    (x, y) = (F64(i % 20 * 5 - 70), F64(i / 20 * 10 - 25))
    close(tab).drag([(x, y), (x, y + 5.0)])
  }

  expect reading(tab, "cuts") == 101
  for _ in 0..100 {
    expect not tab.is_disabled("Undo")
    tab.click("Undo")
  }

  expect tab.is_disabled("Undo") and printed_cuts(tab) == first
}

test "the cuts outlast a reload, and another tab's cuts can't be undone from this one" {
  set_time_limit(120s)
  tab = open_uncut("Ruler")
  close(tab).drag(across_the_tail)
  other = open_tab("/")
  expect cuts_and_loose(other) == (1, 1)
  other.click("New fish")
  other.click("Whirlpool")
  other.click("Replace")
  other.close()
  wait(100ms)
  expect reading(tab, "loose") == 0 and tab.is_disabled("Undo")

  close(tab).drag(across_the_tail)
  tab.reload()
  expect reading(tab, "loose") == 1
}

test "cutting still works when nothing can be saved" {
  tab = open_uncut("Ruler")
  tab.set_storage_full(true)
  close(tab).drag(across_the_tail)
  close(tab).drag([(0.0, -10.0), (0.0, 10.0)])
  expect cuts_and_loose(tab) == (2, 1)
}

test "cuts that would make confetti are refused, and the pattern stays as it was" {
  set_time_limit(120s)
  tab = open_uncut("Slits")
  tab.type("Strip width", "6")
  close(tab).drag([(-125.0, 0.0), (125.0, 0.0)])
  close(tab).drag([(0.0, -85.0), (0.0, 85.0)])
  before = cuts_and_loose(tab)
  expect not tab.is_visible(refusal)

  close(tab).drag([(-90.0, -70.0), (90.0, 70.0)])
  expect tab.is_visible(refusal) and cuts_and_loose(tab) == before
}
