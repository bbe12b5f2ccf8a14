// The example in README.md, step by step.
import test_tabs { BrowserTab, css, wait }
import ./helpers { close, open_page, pick_new_fish, printed_cuts, reading, thinnest_bridge }
import ./paper/printout { cuts_in }

with test_tabs

fn expect_whole_and_sound(tab: BrowserTab) {
  expect reading(tab, "loose") == 0 and thinnest_bridge(tab) == "OK"
}

test "the first fish goes as README.md says, even if the drag is a little off" {
  set_time_limit(300s)
  tab = open_page()
  pick_new_fish(tab, "Uncut")
  expect reading(tab, "cuts") == 0
  expect_whole_and_sound(tab)

  tab.click("Stretch it")
  wait(1s)
  expect reading(tab, "stretch") == 0

  tab.click("Slits")
  close(tab).drag(each([(-72.0, 0.0), (62.0, 0.0)], [(-68.0, 3.0), (66.0, -2.0)]))
  expect 65 <= reading(tab, "cuts") <= 75 and reading(tab, "loose") == 0

  if thinnest_bridge(tab) != "OK" { tab.click("Widen bridges") }
  expect_whole_and_sound(tab)

  tab.click("Stretch it")
  wait(2s)
  for _ in 0..4 {
    wait(1s)
    expect 25 <= reading(tab, "stretch") <= 35 and 35 <= reading(tab, "tilt") <= 46
  }

  made = printed_cuts(tab)
  tab.click("Print pattern")
  expect tab.texts(css("dialog .tally")) == ["{reading(tab, "cuts")} cuts, 0 loose pieces."]
  tab.click("Download SVG")
  [file] = tab.downloads() else panic("one file")
  expect file.name == "paper-fish.svg" and cuts_in(file.text()) == made

  // CSS has 96 pixels to the inch.
  tab.set_printing(true)
  expect (tab.bounding_box(css(".outline")).width / 96.0 * 25.4).is_near(257.0, 0.01)
}
