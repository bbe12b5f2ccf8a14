// The pattern, as it's shown before printing and as it's printed.
import browser
import icons { Icon }
import widgets/dialog
import ./cuts
import ./paper/printout

pub view PrintDialog(on.close) {
  <dialog.Dialog class="printing light" aria-label="Your pattern" on.close={on.close()}>
    <h2>"Your pattern"</h2>
    if cuts.thinnest_bridge is some(width) {
      <div class="alert warning" role="alert">
        <Icon name={icons.triangle_alert}/>
        <p>
          "This pattern has thin bridges, which may tear in real paper. The thinnest is {width}."
        </p>
        <button class="widen" on.click={widen()}>"Widen bridges"</button>
      </div>
    }
    <Printout/>
    <footer>
      <button class="ghost" on.click={on.close()}>"Close"</button>
      <button on.click={download()}><Icon name={icons.download}/>"Download SVG"</button>
      <button id="print" class="primary" autofocus on.click={Window.print()}>
        <Icon name={icons.printer}/>
        "Print"
      </button>
    </footer>
  </dialog.Dialog>
}

// The button goes once there's nothing left to widen, so it hands the focus on.
fn widen() {
  cuts.widen_bridges()
  Window.focus("print")
}

fn download() {
  file = File([printout.svg_file(cuts.current.cuts, :full)], "paper-fish.svg", type: "image/svg+xml")
  Files.download(file)
}

pub view Printout() {
  live loose = cuts.loose_pieces.size

  <figure class="printout">
    <svg viewBox={printout.view_box} role="img" aria-label="The outline of the fish, and its cuts">
      <clipPath id="paper"><polygon points={printout.outline}/></clipPath>
      <polygon class="outline" points={printout.outline}/>
      <g clip-path="url(#paper)">
        for i, points in printout.polylines(cuts.current.cuts) key i { <polyline points={points}/> }
      </g>
    </svg>
    <figcaption>
      <span class="tally">
        "{cuts.current.cuts.size.with_noun("cut", "cuts")}, {@loose.with_noun("loose piece", "loose pieces")}."
      </span>
      " Print it sideways on red paper. Cut the thin lines first, and then the outline."
      if cuts.thinnest_bridge is some(width) {
        <strong class="caution">"Thin bridges may tear. The thinnest is {width}."</strong>
      }
    </figcaption>
  </figure>
}
