// What the buttons and the keyboard can ask for.
import widgets/shortcuts { Command }
import ./cuts
import ./paper/designs { Design }
import ./paper/tools { Tool }
import ./studio

pub type Request =
  | choose(Tool)
  | stretch
  | widen
  | undo
  | redo
  | start_from(Design)
  | show_pattern
  | cancel

pub var shows_pattern = false

pub fn key_for(tool: Tool) -> Text { "{Int(tool) + 1}" }

pub live keyboard = Tool.all.map(tool => {
  Command { id: Request.choose(tool), label: tool.label, keys: key_for(tool) }
})
  + [
    Command { id: Request.stretch, label: "Stretch or let go", keys: "s" },
    Command { id: Request.undo, label: "Undo", keys: "mod+z" },
    Command { id: Request.redo, label: "Redo", keys: "mod+shift+z" },
    Command { id: Request.cancel, label: "Drop the stroke", keys: "escape" },
  ]

// Any request ends a drag that's under way, and a cut that's half drawn isn't made.
pub fn run(request: Request) {
  studio.drop_all()
  match request {
    :choose(tool) => studio.choose(tool)
    :stretch => studio.toggle_stretch()
    :widen => cuts.widen_bridges()
    :undo => cuts.go_back()
    :redo => cuts.go_forward()
    :start_from(design) => start_from(design)
    :show_pattern => @shows_pattern = true
    :cancel => return
  }
}

// There's little to pull on an uncut fish, so the player is handed a stamp.
action start_from(design: Design) {
  skip if running

  if not await cuts.start_from(design) { return }
  if design == :plain and not studio.is_cutting { studio.choose(:slits) }
}

pub fn close_pattern() { @shows_pattern = false }
