// The tools, and the brush that's in hand.
import icons { Icon }
import ./changes { Changes }
import ./choice
import ./gestures
import ./rules/painting { Brush, Tool }

pub var brush = Brush { tool: :mountain }

pub fn pick(tool: Tool) {
  // A stroke goes on with the brush that it began with.
  if tool != :arrange {
    if gestures.is_arranging() { gestures.stop_all_with_notice() }
    choice.clear()
  }

  @brush.tool = tool
}

pub table label_of(tool: Tool) -> Str {
  :mountain    => "Mountain"
  :crags       => "Crags"
  :carve       => "Carve"
  :cloud       => "Cloud"
  :erase_cloud => "Erase cloud"
  :wind        => "Wind"
  :erase_wind  => "Erase wind"
  :arrange     => "Arrange"
}

table hint_for(tool: Tool) -> Str {
  :mountain    => "Draw a skyline on the picture, and a mountain rises under it."
  :crags       => "Drag out a wall of rock. Close it in a ring to shelter a hollow."
  :carve       => "Cut a pass through the rock. The narrower it is, the faster the wind."
  :cloud       => "Brush in some cloud. Go over it again to thicken it."
  :erase_cloud => "Wipe cloud away."
  :wind        => "Drag the way the wind should blow. Arrows can curve, cross and disagree."
  :erase_wind  => "Touch an arrow to remove it."
  :arrange     => "Press an arrow or some rock to choose it, and drag to move it."
}

pub view Toolbox() {
  <section class="toolbox" aria-label="Tools">
    <div class="tools" role="group" aria-label="Rock tools">
      <ToolButton tool={:mountain}><Icon name={icons.mountain_snow}/></ToolButton>
      <ToolButton tool={:crags}><Icon name={icons.triangle}/></ToolButton>
      <ToolButton tool={:carve}><Icon name={icons.pickaxe}/></ToolButton>
    </div>
    <div class="tools" role="group" aria-label="Cloud tools">
      <ToolButton tool={:cloud}><Icon name={icons.cloud}/></ToolButton>
      <ToolButton tool={:erase_cloud}><Icon name={icons.cloud_off}/></ToolButton>
    </div>
    <div class="tools" role="group" aria-label="Wind tools">
      <ToolButton tool={:wind}><Icon name={icons.wind}/></ToolButton>
      <ToolButton tool={:erase_wind}><Icon name={icons.eraser}/></ToolButton>
    </div>
    <div class="tools">
      <ToolButton tool={:arrange}><Icon name={icons.move}/></ToolButton>
    </div>
    <div class="setting" class.arranging={@brush.tool == :arrange}>
      if @brush.tool == :arrange {
        <Changes/>
      } else if @brush.tool == :wind {
        <label>
          "Strength"
          <input type="range" aria-label="Strength" min="1" max="10" value={edit @brush.strength}/>
          <span class="number">{@brush.strength}</span>
        </label>
      } else {
        <label>
          "Size"
          <input type="range" aria-label="Size" min="15" max="90" value={edit @brush.size}/>
          <span class="number">{@brush.size}</span>
        </label>
      }
      if choice.piece is none {
        <p class="hint muted" aria-live="polite">{hint_for(@brush.tool)}</p>
      }
    </div>
  </section>
}

view ToolButton(tool: Tool, children: view()) {
  <button class="ghost" aria-pressed={@brush.tool == tool} on.click={pick(tool)}>
    children()
    {label_of(tool)}
  </button>
}
