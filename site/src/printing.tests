import test_tabs { BrowserTab, css, role }
import ./helpers { close, open_uncut, open_with }
import ./paper/fish
import ./paper/pattern { Cut, cut }
import ./paper/printout { cuts_in }

with test_tabs

// Makes three cuts, of which one is undone, and a stroke that misses the fish.
fn cut_some(tab: BrowserTab) {
  close(tab).drag([(-40.0, -20.0), (-10.0, 5.0), (-40.0, 30.0)])
  close(tab).drag([(0.0, -20.0), (0.0, 20.0)])
  tab.click("Undo")
  close(tab).drag([(40.0, -80.0), (70.0, -70.0)])
  close(tab).drag([(62.0, -60.0), (62.0, 60.0)])
}

// The pointer can only be put on a whole pixel, which is about four tenths of a millimeter.
fn is_close(found: Cut, wanted: Cut) -> Bool {
  found.points.size == wanted.points.size
    and found.points.all(it => wanted.points.any(other => (it.mm() - other.mm()).length() < 0.5))
}

test "the download has the cuts that were made and kept" {
  set_time_limit(120s)
  tab = open_uncut("Knife")
  cut_some(tab)
  tab.click("Print pattern")
  expect tab.texts(css("dialog .tally")) == ["2 cuts, 1 loose piece."]
  tab.click("Download SVG")

  [file] = tab.downloads() else panic("one file")
  expect file.name == "paper-fish.svg"
  [bent, straight] = cuts_in(file.text()) else panic("two cuts")
  expect is_close(bent, cut([(-400, -200), (-100, 50), (-400, 300)]))
  expect is_close(straight, cut([(620, -600), (620, 600)]))
  tab.click("Close")
  expect not tab.is_visible(role(:dialog))
}

test "a cut that's dragged far past the fish, in a wide window, is printed where it was drawn" {
  set_time_limit(120s)
  tab = open_uncut("Ruler")
  tab.resize(1920, 450)
  close(tab).drag([(-100.0, 0.0), (500.0, 60.0)])
  tab.click("Print pattern")
  tab.click("Download SVG")

  // The drag falls by 1 in 10, so it crosses the tail's edge near (120, 22).
  [printed] = cuts_in(tab.downloads()[0].text()) else panic("one cut")
  (from, to) = (printed.points[0].mm(), printed.points[1].mm())
  expect from.mix(to, (120.0 - from.x) / (to.x - from.x)).y.is_near(22.0, 0.7)
}

test "printing gives the same cuts at full size, with or without the dialog, and nothing else" {
  set_time_limit(120s)
  tab = open_uncut("Knife")
  cut_some(tab)
  tab.click("Print pattern")
  tab.click("Download SVG")
  file = tab.downloads()[0].text()
  place = each("dialog", "#on-paper")
  if place != "dialog" { tab.click("Close") }
  tab.set_printing(true)

  expect tab.count(css(".printout")) == 1 and not tab.is_visible(css("#stage"))
  expect tab.count(css("{place} polyline")) == 2
  for i in 1..=2 {
    points = tab.attribute(css("{place} polyline:nth-child({i})"), "points") else panic("no points")
    expect cuts_in("<polyline points=\"{points}\"/>") == [cuts_in(file)[i - 1]]
  }

  // CSS has 96 pixels to the inch.
  expect tab.bounding_box(css("{place} .printout svg")).width.is_near(264.0 / 25.4 * 96.0, 1.0)
}

// The pointer is only over a line where that line is really stroked, and isn't clipped away.
fn lines_at(tab: BrowserTab, x: F64, y: F64) -> Int {
  tab.point_at(css(".printout svg"), x * 10.0, y * 10.0)
  tab.count(css(".printout svg :is(polygon, polyline):hover"))
}

test "the printed sheet shows the outline, and each cut as far as the edge of the paper" {
  set_time_limit(120s)
  tab = open_with([cut([(620, -800), (620, 800)]), cut([(-600, 100), (-200, 100)])], "Ruler")
  if each(false, true) { tab.click("Print pattern") }
  tab.resize(1100, 800)
  tab.set_printing(true)

  points = tab.attribute(css(".printout .outline"), "points") else panic("no outline")
  expect cuts_in("<polyline points=\"{points}\"/>") == [Cut { points: fish.outline }]
  for (x, y) in [(-62.0, -56.0), (129.0, 0.0), (62.0, -20.0), (62.0, 20.0), (-40.0, 10.0)] {
    expect [-0.15, 0.0, 0.15].any(aside => lines_at(tab, x + aside, y + aside) == 1)
  }

  for (x, y) in [(62.0, -30.0), (62.0, 70.0), (-10.0, 10.0)] {
    expect [-0.15, 0.0, 0.15].all(aside => lines_at(tab, x + aside, y + aside) == 0)
  }
}

test "the dialog and the caption warn of a thin bridge, however it's printed, and of nothing else" {
  set_time_limit(120s)
  (y, is_thin) = each((15, true), (20, false))
  cuts = [cut([(620, -400), (620, 0)]), cut([(620, y), (620, 400)])]
  tab = open_with(cuts, "Pull")
  tab.set_printing(true)
  expect tab.is_visible(css("#on-paper .caution")) == is_thin
  expect tab.has_text(css("#on-paper figcaption"), "The thinnest is 1.5 mm.") == is_thin

  tab.set_printing(false)
  tab.click("Print pattern")
  expect tab.is_visible(css("dialog .alert")) == is_thin
  if is_thin {
    expect tab.has_text(css("dialog .alert"), "The thinnest is 1.5 mm.")
  }

  expect not tab.is_disabled("Print")
  tab.click("Download SVG")
  expect tab.downloads()[0].text() == printout.svg_file(cuts, :full)

  tab.set_printing(true)
  expect tab.is_visible(css("dialog .caution")) == is_thin and not tab.is_visible(css(".alert"))
  expect tab.count(css(".printout svg > *")) == 3 and tab.count(css(".printout polyline")) == 2
}
