// A red paper fish to slit, stretch and print.
import icons { Icon }
import site
import widgets/dialog
import widgets/menus
import widgets/shortcuts
import widgets/toasts
import widgets/tooltips
import ./commands { run }
import ./cuts
import ./paper/designs { Design }
import ./printing { PrintDialog, Printout }
import ./stage { Stage }
import ./studio
import ./toolbar { Readings, StampSettings, Tools }

const config = site.Config { base: "./", wasm: ["site/src/toy"] }

// Nothing else saves a pattern, so no handler can go around the question that `start_from` asks.
claim never uses Storage.set except [
  cuts.add,
  cuts.tape_over,
  cuts.widen_bridges,
  cuts.start_from,
  cuts.go_back,
  cuts.go_forward,
]

view Page() {
  var keys = shortcuts.Listener()

  <main
    class="studio dark"
    on.keydown={if @keys.press(event, commands.keyboard) is some(request) { run(request) }}
  >
    <Header/>
    <div class="window light">
      <Stage/>
      <div class="advice">
        <p class="hint" class.faded={studio.is_pressed}>{studio.tool.hint}</p>
        if studio.is_cutting and cuts.thinnest_bridge is not none and not commands.shows_pattern {
          <button class="widen" on.click={run(:widen)}>"Widen bridges"</button>
        }
      </div>
      <StampSettings/>
    </div>
    <footer>
      <Tools/>
      <Readings/>
      <button class="primary" data-tip="Pull both ends" data-tip-keys="S" on.click={run(:stretch)}>
        if studio.is_held_open { "Let go" } else { "Stretch it" }
      </button>
    </footer>
    if commands.shows_pattern {
      <PrintDialog on.close={commands.close_pattern()}/>
    } else {
      // This is all that the browser's own Print command prints.
      <div id="on-paper"><Printout/></div>
    }
    <dialog.ConfirmDialog/>
    <toasts.ToastList/>
    <tooltips.Tooltips/>
  </main>
}

view Header() {
  <header>
    <hgroup>
      <h1>"Stretching a Paper Fish"</h1>
      <p>"Paper hardly stretches, until you slit it."</p>
    </hgroup>
    <button
      class="ghost icon"
      aria-label="Undo"
      data-tip="Undo"
      disabled={not cuts.can_undo}
      on.click={run(:undo)}
    >
      <Icon name={icons.undo_2}/>
    </button>
    <button
      class="ghost icon"
      aria-label="Redo"
      data-tip="Redo"
      disabled={not cuts.can_redo}
      on.click={run(:redo)}
    >
      <Icon name={icons.redo_2}/>
    </button>
    <menus.Menu>
      view label() {
        <Icon name={icons.fish}/>
        <span class="word">"New fish"</span>
      }
      for design in Design.all {
        <menus.MenuItem on.click={run(:start_from(design))}>{design.label}</menus.MenuItem>
      }
    </menus.Menu>
    <button on.click={run(:show_pattern)}>
      <Icon name={icons.scissors}/>
      <span class="word">"Print pattern"</span>
    </button>
  </header>
}
