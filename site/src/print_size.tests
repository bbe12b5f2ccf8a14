// Size, in Print pattern. site/test/printed.mjs looks at each size's ink, and counts its pages.
import test_tabs { BrowserTab, css, role, wait }
import ./helpers {
  close, open_page, open_uncut, open_with, pick_new_fish, printed_cuts, thinnest_bridge,
}
import ./paper/pattern { cut }
import ./paper/printout { cuts_in }

with test_tabs

// CSS has 96 pixels to the inch.
const pixels_per_mm = 96.0 / 25.4

const two_cuts = [cut([(620, -400), (620, 400)]), cut([(-600, 100), (-200, 100)])]
const advice = "Print it sideways on red paper. Cut the thin lines first, and then the outline."

fn chosen_size(tab: BrowserTab) -> Text { tab.texts(css(".sizes [aria-pressed=true]")).join(" ") }

fn caption(tab: BrowserTab) -> Text { tab.texts(css("figcaption")).join("") }

fn choose_and_close(tab: BrowserTab, size: Str) {
  tab.click("Print pattern")
  tab.click(size)
  tab.click("Close")
}

fn rule_two_cuts() -> BrowserTab {
  tab = open_uncut("Ruler")
  close(tab).drag([(62.0, -40.0), (62.0, 40.0)])
  close(tab).drag([(-60.0, 10.0), (-20.0, 10.0)])
  tab.set_frame_rate(1)
  tab
}

// Checks where the second cut's ends are printed, in millimeters from the drawing's middle.
fn expect_second_cut(tab: BrowserTab, left: F64, right: F64, y: F64) {
  sheet = tab.bounding_box(css(".printout svg"))
  line = tab.bounding_box(css(".printout polyline:nth-child(2)"))
  start = (line.x - sheet.x - sheet.width / 2.0) / pixels_per_mm
  expect start.is_near(left, 0.01) and (start + line.width / pixels_per_mm).is_near(right, 0.01)
  expect ((line.y - sheet.y - sheet.height / 2.0) / pixels_per_mm).is_near(y, 0.01)
}

test "an uncut fish is printed 257, 192.75 or 128.5 millimeters long, and the caption says so" {
  set_time_limit(120s)
  tab = open_uncut("Ruler")
  tab.set_frame_rate(1)
  tab.click("Print pattern")
  expect chosen_size(tab) == "100%" and tab.is_visible(role(:group, "Size"))
  for (size, length, words) in [
    ("100%", 257.0, ""),
    ("75%", 192.75, "75% size. "),
    ("50%", 128.5, "50% size. "),
  ] {
    tab.click(size)
    expect chosen_size(tab) == size and caption(tab) == "0 cuts, 0 loose pieces. {words}{advice}"
    tab.set_printing(true)
    expect (tab.bounding_box(css(".outline")).width / pixels_per_mm).is_near(length, 0.01)
    expect not tab.is_visible(css(".sizes"))
    tab.set_printing(false)
  }
}

test "at 50% the cuts shrink with the outline, on the sheet and in the file" {
  set_time_limit(120s)
  tab = rule_two_cuts()
  tab.click("Print pattern")
  tab.click("50%")
  expect caption(tab) == "2 cuts, 1 loose piece. 50% size. {advice}"
  tab.click("Download SVG")
  [file] = tab.downloads() else panic("one file")
  expect file.name == "paper-fish-50.svg" and cuts_in(file.text()) == two_cuts
  expect file.text().contains(`width="132mm" height="88mm" viewBox="-1320 -880 2640 1760"`)

  tab.set_printing(true)
  expect_second_cut(tab, -30.0, -10.0, 5.0)
}

test "the size holds for the browser's own Print, isn't undone, and is forgotten at a reload" {
  set_time_limit(120s)
  tab = rule_two_cuts()
  stage = tab.bounding_box(css("#stage"))
  choose_and_close(tab, "75%")
  expect tab.bounding_box(css("#stage")) == stage and close(tab).has_paper_at(-124.0, -8.0)
  tab.set_printing(true)
  expect_second_cut(tab, -45.0, -15.0, 7.5)
  expect caption(tab) == "2 cuts, 1 loose piece. 75% size. {advice}"

  tab.set_printing(false)
  tab.click("Undo")
  expect printed_cuts(tab) == [two_cuts[0]]
  tab.click("Print pattern")
  expect chosen_size(tab) == "75%"

  // Choosing again leaves Redo alone too.
  tab.click("50%")
  tab.click("Close")
  tab.click("Redo")
  tab.reload()
  expect printed_cuts(tab) == two_cuts
  tab.click("Print pattern")
  expect chosen_size(tab) == "100%"
}

test "the keyboard can choose a size and go back, and New fish keeps it and asks nothing" {
  set_time_limit(120s)
  tab = open_page()
  tab.set_frame_rate(1)
  pick_new_fish(tab, "Whirlpool")
  tab.click("Print pattern")
  tab.click("Download SVG")
  for key in ["shift+tab", "shift+tab", "enter"] { tab.press(key) }
  expect chosen_size(tab) == "50%"
  for key in ["shift+tab", "shift+tab", "space"] { tab.press(key) }
  expect chosen_size(tab) == "100%"
  tab.click("Download SVG")
  [first, second] = tab.downloads() else panic("two files")
  expect second.name == "paper-fish.svg" and second.body == first.body

  tab.click("50%")
  tab.click("Close")
  pick_new_fish(tab, "Uncut")
  expect not tab.is_visible(css("dialog")) and printed_cuts(tab).is_empty()
  tab.click("Print pattern")
  expect chosen_size(tab) == "50%"
}

test "the preview shrinks in a frame that stays still, even when a warning comes, on any screen" {
  set_time_limit(240s)
  tab = open_with([cut([(0, 0), (0, 100)]), cut([(30, 0), (30, 100)])], "Ruler")
  tab.set_frame_rate(1)
  (width, height) = each((360, 640), (740, 360), (1280, 800))
  tab.resize(width, height)
  tab.set_reduced_motion(true)
  stage = tab.bounding_box(css("#stage"))
  tab.click("Print pattern")
  (frame, choice) = (tab.bounding_box(css(".frame")), tab.bounding_box(css(".sizes")))
  full = tab.bounding_box(css(".outline"))
  for (size, share) in [("75%", 0.75), ("50%", 0.5)] {
    tab.click(size)
    expect tab.is_visible(css(".alert")) == (size == "50%")
    expect tab.bounding_box(css(".outline")).width.is_near(full.width * share, 0.01)
    expect tab.bounding_box(css(".frame")) == frame and tab.bounding_box(css(".sizes")) == choice
    expect tab.bounding_box(css("#stage")) == stage
    for part in ["html", "dialog", ".readings"] { expect not tab.overflows_horizontally(css(part)) }
  }

  // With the warning there from the start, nothing that's needed is scrolled out of sight.
  tab.press("escape")
  tab.click("Print pattern")
  dialog = tab.bounding_box(css("dialog"))
  expect tab.bounding_box(css(".frame")) == frame
  for box in tab.bounding_boxes(css("dialog :is(button, .frame, .alert)")) {
    expect 0.0 <= box.x and box.x + box.width <= F64(width)
    expect 0.0 <= box.y and box.y + box.height <= min(dialog.y + dialog.height, F64(height))
  }
}

// The gap between these is 3 millimeters at 100%, 2.25 at 75% and 1.5 at 50%.
const gap = [cut([(620, -400), (620, 0)]), cut([(620, 30), (620, 400)])]

test "a bridge that only a smaller sheet makes thin is marked and warned of just at that size" {
  set_time_limit(120s)
  tab = open_with(gap, "Ruler")
  for (size, width) in [("50%", "1.5 mm"), ("75%", "OK"), ("50%", "1.5 mm"), ("100%", "OK")] {
    is_thin = width != "OK"
    tab.click("Print pattern")
    tab.click(size)
    expect tab.has_text(css("dialog"), "At 50%, this pattern has thin bridges") == is_thin
    tab.click("Close")
    wait(100ms)
    expect thinnest_bridge(tab) == width and close(tab).is_marked_at(61.0, 1.5) == is_thin
    expect tab.has_text(css(".readings"), "Thinnest bridge at {size}") == (size != "100%")
    tab.set_printing(true)
    expect tab.has_text(css("figcaption"), "The thinnest is 1.5 mm.") == is_thin
    tab.set_printing(false)
    expect printed_cuts(tab) == gap and tab.is_disabled("Undo")
  }
}

test "Widen bridges mends for the size that's chosen, as one step of Undo" {
  set_time_limit(120s)
  tab = open_with(gap, "Ruler")
  tab.set_frame_rate(1)
  choose_and_close(tab, "50%")
  is_in_dialog = each(false, true)
  if is_in_dialog { tab.click("Print pattern") }
  tab.click("Widen bridges")
  expect tab.count(css(".alert, .caution")) == 0 and thinnest_bridge(tab) == "OK"
  if is_in_dialog { tab.click("Close") }
  expect printed_cuts(tab) == [gap[0], cut([(620, 42), (620, 400)])]
  tab.click("Undo")
  expect printed_cuts(tab) == gap and thinnest_bridge(tab) == "1.5 mm"
}
