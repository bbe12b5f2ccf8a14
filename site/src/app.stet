import icons { Icon }
import site
import widgets/menus
import widgets/toasts
import ./cuts
import ./paper/designs { Design }
import ./printing { PrintDialog, Printout }
import ./stage { Stage }
import ./studio
import ./toolbar { Readings, StampSettings, Tools }

const config = site.Config { base: "./", wasm: ["site/src/toy"] }

var shows_pattern = false

fn open_pattern() {
  studio.drop_all()
  @shows_pattern = true
}

view Page() {
  <main class="studio dark">
    <header>
      <hgroup>
        <h1>"Stretching a Paper Fish"</h1><p>"Paper hardly stretches, until you slit it."</p>
      </hgroup>
      <button
        class="ghost icon"
        aria-label="Undo"
        disabled={not cuts.can_undo}
        on.click={cuts.go_back()}
      >
        <Icon name={icons.undo_2}/>
      </button>
      <button
        class="ghost icon"
        aria-label="Redo"
        disabled={not cuts.can_redo}
        on.click={cuts.go_forward()}
      >
        <Icon name={icons.redo_2}/>
      </button>
      <menus.Menu>
        view label() {
          <Icon name={icons.fish}/><span class="word">"New fish"</span>
        }
        for design in Design.all {
          <menus.MenuItem on.click={cuts.start_from(design)}>{design.label}</menus.MenuItem>
        }
      </menus.Menu>
      <button on.click={open_pattern()}>
        <Icon name={icons.scissors}/>
        <span class="word">"Print pattern"</span>
      </button>
    </header>
    <div class="window light">
      <Stage/>
      <p class="hint">{studio.tool.hint}</p>
      <StampSettings/>
    </div>
    <footer>
      <Tools/>
      <Readings/>
      <button class="primary" on.click={studio.toggle_stretch()}>
        if studio.is_held_open { "Let go" } else { "Stretch it" }
      </button>
    </footer>
    if @shows_pattern {
      <PrintDialog on.close={@shows_pattern = false}/>
    } else {
      // This is all that the browser's own Print command prints.
      <div id="on-paper"><Printout/></div>
    }
    <toasts.ToastList/>
  </main>
}
