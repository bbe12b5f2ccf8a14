// The tools, their settings, and the readings that go with them.
import icons { Icon }
import ./commands
import ./cuts
import ./paper/tools { Tool }
import ./stage
import ./studio

pub view Tools() {
  <div class="tools" role="group" aria-label="Tools">
    for tool in Tool.all {
      <button
        class="plain"
        aria-pressed={studio.tool == tool}
        data-tip={tool.label}
        data-tip-keys={commands.key_for(tool)}
        on.click={commands.run(:choose(tool))}
      >
        <ToolIcon tool={tool}/>
        {tool.label}
      </button>
    }
  </div>
}

view ToolIcon(tool: Tool) {
  match tool {
    :pull => <Icon name={icons.hand}/>
    :knife => <Icon name={icons.slice}/>
    :ruler => <Icon name={icons.ruler}/>
    :slits => <Sketch path="M4 6v12M9.5 2v8m0 4v8M15 6v12M20.5 2v8m0 4v8"/>
    :scales => <Sketch path="M3 2q8 4.5 0 9M3 13q8 4.5 0 9M10 7.5q8 4.5 0 9M17 2q8 4.5 0 9M17 13q8 4.5 0 9"/>
    :rings => <Sketch path="M2.3 9.5a10 10 0 0 1 19.4 0m0 5a10 10 0 0 1-19.4 0M10 7.4a5 5 0 0 0 0 9.2m4 0a5 5 0 0 0 0-9.2"/>
    :spiral => <Icon name={icons.shell}/>
    :tape => <Icon name={icons.bandage}/>
  }
}

view Sketch(path: Str) {
  <svg class="sketch" viewBox="0 0 24 24" aria-hidden="true"><path d={path}/></svg>
}

pub view StampSettings() {
  stamp = studio.tool.stamp else return

  <div class="settings">
    <label>
      "Strip width"
      <input
        type="range"
        min="6"
        max="14"
        value={studio.settings.spacing}
        on.input={studio.set_spacing(value)}
      />
    </label>
    <output>"{studio.settings.spacing} mm"</output>
    if stamp is :slits | :scales {
      <label>
        "Row length"
        <input
          type="range"
          min="30"
          max="180"
          step="10"
          value={studio.settings.breadth}
          on.input={studio.set_breadth(value)}
        />
      </label>
      <output>"{studio.settings.breadth} mm"</output>
    }
  </div>
}

pub view Readings() {
  <dl class="readings">
    <div><dt>"Cuts"</dt><dd id="cuts">"{cuts.current.cuts.size}"</dd></div>
    <div aria-live="polite" aria-atomic="true">
      <dt>"Loose pieces"</dt>
      <dd id="loose">"{cuts.loose_pieces.size}"</dd>
    </div>
    <div aria-live="polite" aria-atomic="true">
      <dt>
        "Thinnest "
        <span class="unbroken">
          "bridge"
          if cuts.print_size != :full { " at {cuts.print_size.label()}" }
        </span>
      </dt>
      <dd id="bridge" class.thin={cuts.thinnest_bridge is not none}>
        {cuts.thinnest_bridge else "OK"}
      </dd>
    </div>
    <div><dt>"Stretch"</dt><dd id="stretch">"{stage.stretch_percent}%"</dd></div>
    <div><dt>"Average tilt"</dt><dd id="tilt">"{stage.tilt_degrees}°"</dd></div>
  </dl>
}
