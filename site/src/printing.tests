import test_tabs { BrowserTab, css, role }
import ./helpers { close, open_uncut }
import ./paper/pattern { Cut, cut }
import ./paper/printout { cuts_in }

with test_tabs

// Makes three cuts, of which one is undone, and a stroke that misses the fish.
fn cut_some(tab: BrowserTab) {
  close(tab).drag([(-40.0, -20.0), (-10.0, 5.0), (-40.0, 30.0)])
  close(tab).drag([(0.0, -20.0), (0.0, 20.0)])
  tab.click("Undo")
  close(tab).drag([(40.0, -80.0), (70.0, -70.0)])
  close(tab).drag([(62.0, -60.0), (62.0, 60.0)])
}

// The pointer can only be put on a whole pixel, which is about four tenths of a millimeter.
fn is_close(found: Cut, wanted: Cut) -> Bool {
  found.points.size == wanted.points.size
    and found.points.all(it => wanted.points.any(other => (it.mm() - other.mm()).length() < 0.5))
}

test "the download has the cuts that were made and kept" {
  set_time_limit(120s)
  tab = open_uncut("Knife")
  cut_some(tab)
  tab.click("Print pattern")
  expect tab.texts(css("dialog .tally")) == ["2 cuts, 1 loose piece."]
  tab.click("Download SVG")

  [file] = tab.downloads() else panic("one file")
  expect file.name == "paper-fish.svg"
  [bent, straight] = cuts_in(file.text()) else panic("two cuts")
  expect is_close(bent, cut([(-400, -200), (-100, 50), (-400, 300)]))
  expect is_close(straight, cut([(620, -600), (620, 600)]))
  tab.click("Close")
  expect not tab.is_visible(role(:dialog))
}

test "printing gives the same cuts at full size, with or without the dialog, and nothing else" {
  set_time_limit(120s)
  tab = open_uncut("Knife")
  cut_some(tab)
  tab.click("Print pattern")
  tab.click("Download SVG")
  file = tab.downloads()[0].text()
  place = each("dialog", "#on-paper")
  if place != "dialog" { tab.click("Close") }
  tab.set_printing(true)

  expect tab.count(css(".printout")) == 1 and not tab.is_visible(css("#stage"))
  expect tab.count(css("{place} polyline")) == 2
  for i in 1..=2 {
    points = tab.attribute(css("{place} polyline:nth-child({i})"), "points") else panic("no points")
    expect cuts_in("<polyline points=\"{points}\"/>") == [cuts_in(file)[i - 1]]
  }

  // CSS has 96 pixels to the inch.
  expect tab.bounding_box(css("{place} .printout svg")).width.is_near(264.0 / 25.4 * 96.0, 1.0)
}
