import site
import ./stage { Stage }
import ./studio

const config = site.Config { base: "./", wasm: ["site/src/toy"] }

view Page() {
  <main class="studio">
    <header>
      <h1>"Stretching a Paper Fish"</h1>
      <dl class="readings">
        <div><dt>"Stretch"</dt><dd id="stretch">"{stage.stretch_percent}%"</dd></div>
        <div><dt>"Average tilt"</dt><dd id="tilt">"{stage.tilt_degrees}°"</dd></div>
      </dl>
      <button class="primary" on.click={studio.toggle_stretch()}>
        if studio.is_held_open { "Let go" } else { "Stretch it" }
      </button>
    </header>
    <Stage/>
  </main>
}
