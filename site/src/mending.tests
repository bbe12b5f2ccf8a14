// Widen bridges mends thin bridges, as one step of Undo.
import test_tabs { css, role }
import ./helpers { close, open_uncut, open_with, printed_cuts, reading, refusal, thinnest_bridge }
import ./paper/pattern { cut }
import ./paper/samples { filler, old_carp, square }

with test_tabs

const gap = [cut([(620, -400), (620, 0)]), cut([(620, 15), (620, 400)])]
const widened_gap = [gap[0], cut([(620, 21), (620, 400)])]
const two_squares = [square(-400, -100, 200), square(-190, -100, 200)]
const excuse = "Some bridges are still thin, since widening them would join a loose piece back on."

test "the button is offered while I cut and a bridge is thin, and one Undo takes its work back" {
  set_time_limit(120s)
  tab = open_with(gap, "Pull")
  expect not tab.is_visible("Widen bridges")
  tab.click(each("Ruler", "Tape"))
  tab.click("Widen bridges")
  expect printed_cuts(tab) == widened_gap and thinnest_bridge(tab) == "OK"
  expect not tab.is_visible("Widen bridges") and not tab.is_visible(excuse)

  tab.press("ctrl+z")
  expect thinnest_bridge(tab) == "1.5 mm" and tab.is_disabled("Undo")
  tab.click("Redo")
  tab.reload()
  expect printed_cuts(tab) == widened_gap
}

test "Print pattern offers it too, and its warnings go" {
  set_time_limit(120s)
  tab = open_with(gap, "Pull")
  tab.click("Print pattern")
  tab.click("Widen bridges")
  expect tab.is_visible(role(:dialog)) and tab.is_focused("Print")
  expect tab.count(css(".alert, .caution")) == 0
  tab.click("Close")
  expect printed_cuts(tab) == widened_gap
}

test "a bridge between two loose pieces stays, with a message that isn't printed" {
  set_time_limit(120s)
  tab = open_with(two_squares, "Ruler")
  close(tab).drag([(30.0, -10.0), (30.0, 10.0)])
  tab.click("Undo")
  expect reading(tab, "loose") == 2 and thinnest_bridge(tab) == "1.0 mm"
  is_in_dialog = each(false, true)
  if is_in_dialog { tab.click("Print pattern") }
  tab.click("Widen bridges")
  expect tab.is_visible(excuse)
  tab.set_printing(true)
  expect not tab.is_visible(excuse)

  tab.set_printing(false)
  if is_in_dialog { tab.click("Close") }
  expect printed_cuts(tab) == two_squares and close(tab).is_marked_at(-18.0, 5.0)
  expect tab.is_disabled("Undo") and not tab.is_disabled("Redo")
}

test "the message gives both reasons, if bridges stay for both" {
  set_time_limit(120s)
  cuts = two_squares[..] + [cut([(620, 0), (620, 235)]), cut([(620, 0), (620, 230)])]
  tab = open_with(cuts, "Ruler")
  expect reading(tab, "loose") == 2 and thinnest_bridge(tab) == "0.5 mm"
  tab.click("Widen bridges")
  expect printed_cuts(tab) == cuts and tab.is_disabled("Undo")
  expect tab.is_visible(
    "Some bridges are still thin, since widening them would join a loose piece back on, or disturb another cut."
  )
}

test "Scales still stamps the old carp, and one widening mends it" {
  set_time_limit(120s)
  tab = open_uncut("Scales")
  close(tab).drag([(-72.0, 0.0), (42.0, 0.0)])
  expect printed_cuts(tab) == old_carp() and thinnest_bridge(tab) == "0.1 mm"
  tab.click("Widen bridges")
  expect thinnest_bridge(tab) == "OK" and reading(tab, "loose") == 0
}

test "a widening can bring the pattern to 12,000 points, and is refused after that" {
  set_time_limit(120s)
  (size, fits) = each((11_996, true), (11_997, false))
  tab = open_with([filler(size), cut([(350, 200), (350, 550)])], "Ruler")
  tab.click("Widen bridges")
  expect (reading(tab, "cuts"), thinnest_bridge(tab))
    == if fits { (3, "OK") } else { (2, "1.0 mm") }
  expect tab.is_visible(refusal) != fits
}
