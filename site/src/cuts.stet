// The player's pattern, which is saved as it changes, its history, and the size to print it at.
import storage
import vectors { Vec2 }
import extra/undo
import widgets/dialog
import widgets/toasts
import ./paper/bridges
import ./paper/designs { Design }
import ./paper/pattern { Cut, Pattern }
import ./paper/sizes { PrintSize }
import ./toy

// Beyond this the fish is confetti, and too slow to move.
const max_loose_pieces = 400

const refusal = "The paper can't take that many cuts. Undo some, or start a new fish."

const first_pattern = Design.net.pattern()

var history = undo.History<Pattern>.new(max_steps: 100)

// Undo would otherwise erase what another tab has cut.
live saved = storage.slot("paper-fish", first_pattern, on.outside_change: @history.clear())

// It's no part of the pattern, so it's neither saved nor undone. It decides which bridges are thin.
pub var print_size = PrintSize.full

pub live current = @saved.value
live survey = toy.survey(@current.cuts, @print_size)
pub live loose_pieces = @survey.loose_pieces
pub live thin_bridges = @survey.thin_bridges

// The printed width of the thinnest, in words, if any bridge is thin.
pub live thinnest_bridge = bridges.thinnest(@thin_bridges).map(width => bridges.width_text(width))
pub live can_undo = @history.can_undo()
pub live can_redo = @history.can_redo()

pub fn choose_size(size: PrintSize) { @print_size = size }

pub fn add(cuts: [Cut]) {
  var next = copy @current
  if not next.add(cuts) or toy.loose_pieces(next.cuts).size > max_loose_pieces {
    toasts.show(refusal)
    return
  }

  change_to(next)
}

pub fn tape_over(path: [Vec2<F64>]) {
  if toy.taped(@current.cuts, path) is some(left) {
    _ = close_to(left)
  } else {
    toasts.show("Tape there would set a speck of paper loose, or move a cut. Try covering more.")
  }
}

pub fn widen_bridges() {
  widened = toy.widened(@current.cuts, @print_size)
  if not close_to(widened.cuts) or widened.hindrances.is_empty() { return }

  costs = widened.hindrances.map(it => "{it.cost}").join(", or ")
  toasts.show("Some bridges are still thin, since widening them would {costs}.", duration: 8s)
}

// Closing the middle of a cut can add points, so this returns false if there's no room for them.
fn close_to(left: [Cut]) -> Bool {
  var next = Pattern()
  if not next.add(left) {
    toasts.show(refusal)
    return false
  }

  change_to(next)
  true
}

// Returns false if the player would rather keep cuts of their own.
pub fn start_from(design: Design) -> Bool {
  if not designs.is_ready_made(@current) and not await agrees_to_replace() { return false }
  change_to(design.pattern())
  true
}

fn agrees_to_replace() -> Bool {
  await dialog.confirm(
    "Start a new fish?",
    detail: "These cuts will be replaced.",
    accept: "Replace",
    decline: "Keep my fish",
    is_destructive: true,
  )
}

fn change_to(next: Pattern) {
  if next == @current { return }
  @history.record(@current)
  @saved.set(next)
}

pub fn go_back() {
  var earlier = copy @current
  if @history.undo(edit earlier) { @saved.set(earlier) }
}

pub fn go_forward() {
  var later = copy @current
  if @history.redo(edit later) { @saved.set(later) }
}
