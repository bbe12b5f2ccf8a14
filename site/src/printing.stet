// The pattern, as it's shown before printing and as it's printed.
import browser
import icons { Icon }
import widgets/dialog
import ./cuts
import ./paper/printout { Drawing }
import ./paper/sizes { PrintSize }

pub view PrintDialog(on.close) {
  <dialog.Dialog class="printing light" aria-label="Your pattern" on.close={on.close()}>
    <header>
      <h2>"Your pattern"</h2>
      <SizeChoice/>
    </header>
    <Printout/>

    // A change of size can bring this warning, so it's below the things that should stay still.
    if cuts.thinnest_bridge is some(width) {
      <div class="alert warning" role="alert">
        <Icon name={icons.triangle_alert}/>
        <p>
          if cuts.print_size == :full { "This" } else { "At {cuts.print_size.label()}, this" }
          " pattern has thin bridges, which may tear in real paper. The thinnest is {width}."
        </p>
        <button class="widen" on.click={widen()}>"Widen bridges"</button>
      </div>
    }
    <footer>
      <button class="ghost" on.click={on.close()}>"Close"</button>
      <button on.click={download()}><Icon name={icons.download}/>"Download SVG"</button>
      <button id="print" class="primary" autofocus on.click={Window.print()}>
        <Icon name={icons.printer}/>
        "Print"
      </button>
    </footer>
  </dialog.Dialog>
}

view SizeChoice() {
  <div class="sizes" role="group" aria-labelledby="size">
    <span id="size">"Size"</span>
    <div class="segmented">
      for size in PrintSize.all {
        <button aria-pressed={cuts.print_size == size} on.click={cuts.choose_size(size)}>
          {size.label()}
        </button>
      }
    </div>
  </div>
}

// The button goes once there's nothing left to widen, so it hands the focus on.
fn widen() {
  cuts.widen_bridges()
  Window.focus("print")
}

fn download() {
  text = printout.svg_file(cuts.current.cuts, cuts.print_size)
  Files.download(File([text], printout.file_name(cuts.print_size), type: "image/svg+xml"))
}

pub view Printout() {
  live loose = cuts.loose_pieces.size
  live drawing = Drawing.at(cuts.print_size)

  <figure class="printout">
    <div class="frame" style.--size="{cuts.print_size.percent()}%">
      <svg
        width="{@drawing.width_mm}mm"
        height="{@drawing.height_mm}mm"
        viewBox={printout.view_box}
        role="img"
        aria-label="The outline of the fish, and its cuts"
      >
        <clipPath id="paper"><polygon points={printout.outline}/></clipPath>
        <polygon class="outline" stroke-width={@drawing.outline_stroke} points={printout.outline}/>
        <g stroke-width={@drawing.cut_stroke} clip-path="url(#paper)">
          for i, points in printout.polylines(cuts.current.cuts) key i {
            <polyline points={points}/>
          }
        </g>
      </svg>
    </div>
    <figcaption>
      <span class="tally">
        "{cuts.current.cuts.size.with_noun("cut", "cuts")}, {@loose.with_noun("loose piece", "loose pieces")}."
      </span>
      if cuts.print_size != :full { " {cuts.print_size.label()} size." }
      " Print it sideways on red paper. Cut the thin lines first, and then the outline."
      if cuts.thinnest_bridge is some(width) {
        <strong class="caution">"Thin bridges may tear. The thinnest is {width}."</strong>
      }
    </figcaption>
  </figure>
}
