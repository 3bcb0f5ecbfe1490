// What the pointer does on the print.
import icons { Icon }
import ./studio
import ./tool { Tool }

pub view ToolsPanel() {
  <section class="tools">
    <div class="segmented" role="group" aria-label="Tool">
      for tool in Tool.all {
        <button aria-pressed={studio.tool == tool} on.click={studio.choose_tool(tool)}>
          <ToolIcon tool={tool}/>
          {tool.label}
        </button>
      }
    </div>
    <p class="hint">{studio.tool.hint}</p>
    <div class="setting">
      <label>
        <input
          type="checkbox"
          role="switch"
          checked={studio.leaves_pins}
          on.change={studio.set_leaves_pins(checked)}
        />
        "Pin where I let go"
      </label>
      <button
        class="ghost small"
        disabled={studio.pins.is_empty()}
        on.click={studio.remove_all_pins()}
      >
        <Icon name={icons.pin_off}/>
        if studio.pins.is_empty() {
          "No pins"
        } else {
          "Pull out {studio.pins.size.with_noun("pin", "pins")}"
        }
      </button>
    </div>
  </section>
}

view ToolIcon(tool: Tool) {
  match tool {
    :pull => <Icon name={icons.hand}/>
    :twist => <Icon name={icons.rotate_cw}/>
  }
}
