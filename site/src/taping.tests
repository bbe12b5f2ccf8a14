// Tape closes cuts again, as one step of Undo.
import test_tabs { BrowserTab, css, wait }
import vectors { vec2 }
import ./helpers {
  close, open_page, open_uncut, open_with, pick_new_fish, printed_cuts, reading, refusal,
  thinnest_bridge, wide,
}
import ./paper/measures { expect_only_closed }
import ./paper/pattern { Point, cut }
import ./paper/samples { filler, star }

with test_tabs

test "a click of tape joins the tail back on, and is undone, saved and printed like a cut" {
  set_time_limit(120s)
  tab = open_uncut("Ruler")
  close(tab).drag([(62.0, -40.0), (62.0, 40.0)])
  close(tab).drag([(63.0, 0.0), (90.0, 0.0)])
  ruled = printed_cuts(tab)
  expect reading(tab, "loose") == 1 and thinnest_bridge(tab) == "OK"

  tab.press("8")
  expect tab.texts(css("[aria-pressed=true]")) == ["Tape"]
  close(tab).drag([(62.0, 15.0)])
  taped = [cut([(620, -400), (620, 125)]), cut([(620, 175), (620, 400)]), ruled[1]]
  expect printed_cuts(tab) == taped and reading(tab, "cuts") == 3
  expect reading(tab, "loose") == 0 and thinnest_bridge(tab) == "1.0 mm"

  tab.click("Pull")
  wait(2s)
  expect wide(tab).has_paper_at(105.0, 30.0)

  tab.click("Undo")
  expect printed_cuts(tab) == ruled
  tab.click("Redo")
  tab.reload()
  expect printed_cuts(tab) == taped
  pick_new_fish(tab, "Net")
  expect tab.is_visible("Keep my fish")
}

test "clicks of tape leave a cut on its line, across a reload, and Undo brings it back exactly" {
  set_time_limit(240s)
  (rise, reloads) = each((18, true), (50, false))
  ruled = [cut([(-1000, 0), (500, rise)])]
  tab = open_with(ruled, "Tape")
  for click in 0..20 {
    if reloads and click == 10 {
      tab.reload()
      tab.click("Tape")
    }

    close(tab).drag([(-100.0 + F64(click) * 2.5, F64(click * rise) / 600.0)])
    expect_only_closed(ruled, printed_cuts(tab))
  }

  [left] = printed_cuts(tab) else panic("one cut")
  expect left.points[0].mm().x.is_near(-50.0, 0.4) and left.points[1..] == ruled[0].points[1..]
  if reloads { return }

  for _ in 0..20 { tab.click("Undo") }
  expect printed_cuts(tab) == ruled and tab.is_disabled("Undo")
}

test "a cut that was saved with its origin keeps to that, and not to where it lay" {
  set_time_limit(240s)
  tab = open_page()
  tab.resize(1280, 800)
  tab.store(
    :local,
    "paper-fish",
    `{"cuts":[{"points":[{"x":-500,"y":6},{"x":500,"y":18}],"origins":[{"from":{"x":-1000,"y":0},"to":{"x":500,"y":18}}]}]}`,
  )
  tab.reload()
  expect printed_cuts(tab) == [cut([(-500, 6), (500, 18)])]

  tab.click("Tape")
  tab.set_frame_rate(1)
  for click in 0..20 {
    close(tab).drag([(-50.0 + F64(click) * 2.5, 0.6 + F64(click) * 0.03)])
  }

  [left] = printed_cuts(tab) else panic("one cut")
  expect (left.points[0].mm() - vec2(0.0, 1.2)).length() < 0.4
  expect left.points[1..] == [Point { x: 500, y: 18 }]
  expect_only_closed([cut([(-1000, 0), (500, 18)])], [left])
}

test "tape that would set a speck loose is refused, with a message" {
  set_time_limit(120s)
  tab = open_with(star, "Tape")
  tab.resize(1280, 800)
  close(tab).drag([(10.0, 3.0)])
  expect printed_cuts(tab) == star and tab.is_disabled("Undo")
  expect tab.is_visible(
    "Tape there would set a speck of paper loose, or move a cut. Try covering more."
  )
}

// Tape is pale yellow, and the paper under it has hardly any green.
fn shows_tape_at(tab: BrowserTab, x: F64, y: F64) -> Bool { close(tab).color_at(x, y).g > 140 }

test "tape shows before I lift, Escape drops it, and a fish that's all taped up is uncut" {
  set_time_limit(120s)
  tab = open_uncut("Ruler")
  close(tab).drag([(62.0, -40.0), (62.0, 0.0)])
  tab.click("Tape")
  close(tab).press_along([(62.0, -25.0), (62.0, 0.0)])
  wait(100ms)
  expect shows_tape_at(tab, 60.0, -10.0) and not shows_tape_at(tab, 59.0, -10.0)
  tab.press("escape")
  tab.pointer_up()
  wait(100ms)
  expect printed_cuts(tab) == [cut([(620, -400), (620, 0)])] and not shows_tape_at(tab, 60.0, -10.0)

  close(tab).drag([(62.0, -25.0), (62.0, 0.0)])
  expect reading(tab, "cuts") == 0
  tab.click("Stretch it")
  wait(1s)
  expect reading(tab, "stretch") == 0
  pick_new_fish(tab, "Net")
  expect not tab.is_visible("Keep my fish") and reading(tab, "cuts") > 0
}

test "tape that closes nothing leaves Undo and Redo alone" {
  set_time_limit(120s)
  tab = open_with([cut([(620, -400), (620, 0)])], "Ruler")
  close(tab).drag([(0.0, -10.0), (0.0, 10.0)])
  tab.click("Undo")
  tab.click("Tape")
  close(tab).drag([(0.0, 0.0)])
  close(tab).drag([(62.0, -35.0)])
  expect reading(tab, "cuts") == 1 and tab.is_disabled("Undo") and not tab.is_disabled("Redo")
}

test "tape can bring the pattern to 12,000 points, and is refused after that" {
  set_time_limit(120s)
  tab = open_with([filler(11_996), cut([(200, -200), (200, 200)])], "Tape")
  close(tab).drag([(20.0, -10.0)])
  expect reading(tab, "cuts") == 3 and not tab.is_visible(refusal)
  close(tab).drag([(20.0, 10.0)])
  expect reading(tab, "cuts") == 3 and tab.is_visible(refusal)

  // There's still room to shorten a cut.
  close(tab).drag([(20.0, 20.0)])
  expect tab.attribute(css("#on-paper polyline:nth-child(3)"), "points") == "200,-75 200,175"
}
