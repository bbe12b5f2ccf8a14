// New fish never replaces the player's own cuts unless they agree.
import test_tabs { BrowserTab, css }
import ./helpers { close, open_page, open_uncut, pick_new_fish, printed_cuts, reading }
import ./paper/designs { Design }

with test_tabs

fn is_asking(tab: BrowserTab) -> Bool { tab.is_visible("Keep my fish") }

fn chosen_tool(tab: BrowserTab) -> Text { tab.texts(css("[aria-pressed=true]")).join(" ") }

fn open_with_one_cut() -> BrowserTab {
  tab = open_uncut("Ruler")
  tab.resize(1280, 800)
  close(tab).drag([(0.0, -20.0), (0.0, 20.0)])
  expect reading(tab, "cuts") == 1
  tab
}

test "one design replaces another with no question" {
  tab = open_page()
  pick_new_fish(tab, "Carp")
  expect not is_asking(tab) and reading(tab, "cuts") == 47
  pick_new_fish(tab, "Uncut")
  expect not is_asking(tab) and reading(tab, "cuts") == 0
}

test "New fish asks about a cut of my own, and keeping it outlasts a reload" {
  set_time_limit(120s)
  tab = open_with_one_cut()
  mine = printed_cuts(tab)
  pick_new_fish(tab, "Carp")
  expect is_asking(tab) and tab.has_text(css("dialog"), "These cuts will be replaced")
  tab.click("Keep my fish")
  expect not is_asking(tab) and reading(tab, "cuts") == 1 and chosen_tool(tab) == "Ruler"

  pick_new_fish(tab, "Carp")
  tab.press("escape")
  expect not is_asking(tab) and reading(tab, "cuts") == 1 and chosen_tool(tab) == "Ruler"

  tab.reload()
  expect printed_cuts(tab) == mine
  pick_new_fish(tab, "Uncut")
  expect is_asking(tab)
}

test "Replace gives the new fish, and one Undo brings my cut back" {
  set_time_limit(120s)
  tab = open_with_one_cut()
  mine = printed_cuts(tab)
  pick_new_fish(tab, "Carp")
  tab.click("Replace")
  expect not is_asking(tab) and reading(tab, "cuts") == 47
  tab.click("Undo")
  expect printed_cuts(tab) == mine
  tab.click("Redo")
  expect reading(tab, "cuts") == 47
  pick_new_fish(tab, "Net")
  expect not is_asking(tab) and printed_cuts(tab) == Design.net.pattern().cuts
}
