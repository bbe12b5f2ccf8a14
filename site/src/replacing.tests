// New fish never replaces the player's own cuts unless they agree.
import random
import test_tabs { BrowserTab, css }
import ./helpers {
  close, open_page, open_uncut, open_with, pick_new_fish, printed_cuts, reading,
  save_from_another_tab,
}
import ./paper/designs { Design }
import ./paper/pattern { Cut, Point, cut }

with test_tabs

fn is_asking(tab: BrowserTab) -> Bool { tab.is_visible("Keep my fish") }

fn chosen_tool(tab: BrowserTab) -> Text { tab.texts(css("[aria-pressed=true]")).join(" ") }

fn open_with_one_cut() -> BrowserTab {
  tab = open_uncut("Ruler")
  tab.resize(1280, 800)
  close(tab).drag([(0.0, -20.0), (0.0, 20.0)])
  expect reading(tab, "cuts") == 1
  tab
}

test "one design replaces another with no question" {
  tab = open_page()
  pick_new_fish(tab, "Carp")
  expect not is_asking(tab) and reading(tab, "cuts") == 47
  pick_new_fish(tab, "Uncut")
  expect not is_asking(tab) and reading(tab, "cuts") == 0
}

test "New fish asks about a cut of my own, and keeping it outlasts a reload" {
  set_time_limit(120s)
  tab = open_with_one_cut()
  mine = printed_cuts(tab)
  pick_new_fish(tab, "Carp")
  expect is_asking(tab) and tab.has_text(css("dialog"), "These cuts will be replaced")
  tab.click("Keep my fish")
  expect not is_asking(tab) and reading(tab, "cuts") == 1 and chosen_tool(tab) == "Ruler"

  pick_new_fish(tab, "Carp")
  tab.press("escape")
  expect not is_asking(tab) and reading(tab, "cuts") == 1 and chosen_tool(tab) == "Ruler"

  tab.reload()
  expect printed_cuts(tab) == mine
  pick_new_fish(tab, "Uncut")
  expect is_asking(tab)
}

test "Replace gives the new fish, and one Undo brings my cut back" {
  set_time_limit(120s)
  tab = open_with_one_cut()
  mine = printed_cuts(tab)
  pick_new_fish(tab, "Carp")
  tab.click("Replace")
  expect not is_asking(tab) and reading(tab, "cuts") == 47
  tab.click("Undo")
  expect printed_cuts(tab) == mine
  tab.click("Redo")
  expect reading(tab, "cuts") == 47
  pick_new_fish(tab, "Net")
  expect not is_asking(tab) and printed_cuts(tab) == Design.net.pattern().cuts
}

// The model knows whose cuts they are by how they came about, and not by comparing them.
data Fish { cuts: List<Cut>, is_mine: Bool }

data Model { fish: Fish, earlier: List<Fish> = [], later: List<Fish> = [], tool: Text = "Ruler" }

fn Model.change_to(edit self, fish: Fish) {
  if fish == @fish { return }
  @earlier.push(replace(edit @fish, fish))
  @later = []
}

fn Model.rule_a_cut(edit self, tab: BrowserTab) {
  tab.click("Ruler")
  @tool = "Ruler"
  close(tab).drag([(100.0, -10.0), (100.0, 10.0)])
  made = printed_cuts(tab).last() else panic("nothing was cut")
  @change_to(Fish { cuts: @fish.cuts + [made], is_mine: true })
}

type Answer = agree | keep | escape

fn Model.pick(edit self, design: Design, answer: Answer, tab: BrowserTab) {
  pick_new_fish(tab, design.label)
  expect is_asking(tab) == @fish.is_mine
  if @fish.is_mine {
    expect printed_cuts(tab) == @fish.cuts
    match answer {
      :agree => tab.click("Replace")
      :keep => tab.click("Keep my fish")
      :escape => tab.press("escape")
    }

    if answer != :agree { return }
  }

  @change_to(Fish { cuts: design.pattern().cuts, is_mine: false })
  if design == :plain and @tool == "Pull" { @tool = "Slits" }
}

// Another tab saves a design, or one with just as many cuts that's a tenth of a millimeter off.
fn Model.hear_of(edit self, design: Design, is_altered: Bool, tab: BrowserTab) {
  var fish = Fish { cuts: design.pattern().cuts, is_mine: false }
  if is_altered and fish.cuts.pop() is some(last) {
    fish.cuts.push(Cut { points: last.points.map(it => Point { x: it.x + 1, y: it.y }) })
    fish.is_mine = true
  }

  if fish == @fish { return }
  save_from_another_tab(tab, fish.cuts)
  self = Model { fish, tool: @tool }
}

test "whatever came before, my cuts go only if I agree, and keeping them changes nothing" {
  set_time_limit(240s)
  var dice = random.new(u64(each(0..3)))
  tab = open_with([], "Ruler")
  tab.set_frame_rate(1)
  var model = Model { fish: Fish { cuts: [], is_mine: false } }
  for _ in 0..30 {
    design = Design.all[dice.below(Design.all.size)]
    match dice.below(12) {
      0 | 1 => model.rule_a_cut(tab)
      2 | 3 => model.hear_of(design, dice.below(3) > 0, tab)
      4 => {
        tab.press("ctrl+z")
        if model.earlier.pop() is some(fish) { model.later.push(replace(edit model.fish, fish)) }
      }
      5 => {
        tab.press("ctrl+shift+z")
        if model.later.pop() is some(fish) { model.earlier.push(replace(edit model.fish, fish)) }
      }
      6 => {
        tab.reload()
        model = Model { fish: model.fish, tool: "Pull" }
      }
      else => model.pick(design, Answer.all[dice.below(3)], tab)
    }

    expect not is_asking(tab) and chosen_tool(tab) == model.tool
    expect printed_cuts(tab) == model.fish.cuts
    expect tab.is_disabled("Undo") == model.earlier.is_empty()
    expect tab.is_disabled("Redo") == model.later.is_empty()
  }
}

test "the keys do nothing behind the question, and Enter keeps my fish" {
  set_time_limit(120s)
  tab = open_with_one_cut()
  pick_new_fish(tab, "Carp")
  for key in ["ctrl+z", "2", "s", "enter"] { tab.press(key) }
  expect not is_asking(tab) and reading(tab, "cuts") == 1 and chosen_tool(tab) == "Ruler"
}

test "Undo brings back what another tab cut while the question was open" {
  set_time_limit(120s)
  tab = open_with_one_cut()
  pick_new_fish(tab, "Carp")
  newer = printed_cuts(tab) + [cut([(200, -100), (200, 100)])]
  save_from_another_tab(tab, newer)
  tab.click("Replace")
  expect reading(tab, "cuts") == 47
  tab.click("Undo")
  expect printed_cuts(tab) == newer
}

test "the question isn't printed over the pattern" {
  set_time_limit(120s)
  tab = open_with_one_cut()
  pick_new_fish(tab, "Carp")
  expect is_asking(tab)
  tab.set_printing(true)
  expect not is_asking(tab) and tab.is_visible(css("#on-paper"))
}
