import site
import ./stage { Stage }

const config = site.Config { base: "./", wasm: ["site/src/toy"] }

view Page() {
  <main class="studio">
    <header>
      <h1>"Stretching a Paper Fish"</h1>
    </header>
    <Stage/>
  </main>
}
