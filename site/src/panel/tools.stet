import icons { Icon }
import ../hand { Tool }

pub view Tools() {
  <section aria-label="Tools">
    <div class="chips tools">
      for tool in Tool.all {
        <button aria-pressed={hand.tool == tool} on.click={hand.choose(tool)}>
          <ToolIcon tool={tool}/>
          {tool.label}
        </button>
      }
    </div>
    <p class="hint">{hand.tool.hint}</p>
    <div class="slider">
      <span>"Brush"</span>
      <input
        type="range"
        aria-label="Brush size"
        min="4"
        max="48"
        disabled={hand.tool.brush is none}
        value={hand.radius}
        on.input={hand.set_radius(value)}
      />
    </div>
  </section>
}

view ToolIcon(tool: Tool) {
  match tool {
    :paint => <Icon name={icons.brush}/>
    :erase => <Icon name={icons.eraser}/>
    :stress => <Icon name={icons.sparkles}/>
    :relax => <Icon name={icons.feather}/>
    :pegs => <Icon name={icons.pin}/>
    :move => <Icon name={icons.move}/>
    :trace => <Icon name={icons.lasso}/>
    :tie => <Icon name={icons.flag}/>
    :look => <Icon name={icons.zoom_in}/>
  }
}
