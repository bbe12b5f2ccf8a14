// Thin bridges are marked on the fish, and the thinnest is given as a reading.
import test_tabs { BrowserTab, css, wait }
import ./helpers {
  close, open_page, open_uncut, open_with, pick_new_fish, reading, thinnest_bridge, wide,
}
import ./paper/bridges { bridges_of }
import ./paper/designs { Design }
import ./paper/pattern { cut }
import ./paper/samples { old_carp }

with test_tabs

// Of the places along a line, 5 millimeters apart, the ys of those that are marked.
fn marked_along(tab: BrowserTab, x: F64) -> List<Int> {
  List.filled_by(13, i => i * 5 - 30).filter(y => close(tab).is_marked_at(x, F64(y)))
}

test "a gap of 1.5 millimeters is marked while I cut, and one of 2 or of none isn't" {
  set_time_limit(120s)
  tab = open_uncut("Ruler")
  close(tab).drag([(62.0, -40.0), (62.0, 0.0)])
  for (y, width, loose) in [(1.5, "1.5 mm", 0), (2.0, "OK", 0), (0.0, "OK", 1)] {
    close(tab).drag([(62.0, y), (62.0, 40.0)])
    expect (thinnest_bridge(tab), reading(tab, "loose")) == (width, loose)
    expect marked_along(tab, 61.0) == if width == "OK" { [] } else { [0] }
    tab.click("Undo")
  }
}

test "a strip is marked along its length, and not while I pull" {
  set_time_limit(120s)
  tab = open_with([cut([(0, -200), (0, 200)]), cut([(12, -100), (12, 100)])], "Knife")
  expect thinnest_bridge(tab) == "1.2 mm" and marked_along(tab, 2.0) == [-10, -5, 0, 5, 10]
  tab.click("Pull")
  wait(1s)
  expect thinnest_bridge(tab) == "1.2 mm" and not wide(tab).is_marked_at(2.0, 0.0)
}

test "one stroke of the knife can leave a thin bridge, and a hair reads as under a tenth" {
  set_time_limit(120s)
  tab = open_uncut("Knife")
  close(tab).drag([(-40.0, 0.0), (0.0, 0.0), (0.0, 20.0), (-20.0, 20.0), (-20.0, 0.8)])
  expect thinnest_bridge(tab) == "0.8 mm"
  close(tab).drag([(10.0, -30.0), (50.0, 0.0)])
  close(tab).drag([(30.1, -14.9), (20.0, 10.0)])
  expect thinnest_bridge(tab) == "<0.1 mm"
}

test "a saved carp opens as it was, with each of its six bridges marked" {
  set_time_limit(120s)
  tab = open_with(old_carp(), "Ruler")
  expect helpers.printed_cuts(tab) == old_carp() and thinnest_bridge(tab) == "0.1 mm"
  for bridge in bridges_of(old_carp()) {
    place = bridge.middle().from
    expect [-1.5, 0.0, 1.5].any(aside => close(tab).is_marked_at(place.x + aside, place.y + 1.0))
  }
}

test "every choice of New fish reads OK, and none of them asks" {
  set_time_limit(120s)
  tab = open_page()
  for design in Design.all {
    pick_new_fish(tab, design.label)
    expect not tab.is_visible(css("dialog")) and reading(tab, "cuts") == design.pattern().cuts.size
    expect thinnest_bridge(tab) == "OK" and reading(tab, "loose") == 0
  }
}
