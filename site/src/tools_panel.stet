// What the pointer does on the print.
import icons { Icon }
import ./studio/desk
import ./studio/rubber
import ./studio/setups
import ./studio/undo
import ./tool { Tool }

live cling_report = match rubber.bonds_in_hand {
  0 => "{desk.ink.label} is free"
  else => "{desk.ink.label} clings at {rubber.bonds_in_hand.with_noun("spot", "spots")}"
}

action pull_out_pins() {
  overlap if running

  await undo.offer_back(setups.remove_all_pins(), :pins)
}

pub view ToolsPanel() {
  <section class="tools">
    <div class="segmented" role="group" aria-label="Tool">
      for tool in Tool.all {
        <button aria-pressed={desk.tool == tool} on.click={desk.choose_tool(tool)}>
          <ToolIcon tool={tool}/>
          {tool.label}
        </button>
      }
    </div>
    <p class="hint">{desk.tool.hint}</p>
    <div class="setting">
      <label>
        <input
          type="checkbox"
          role="switch"
          checked={desk.leaves_pins}
          on.change={desk.set_leaves_pins(checked)}
        />
        "Pin where I let go"
      </label>
      <button class="ghost small" disabled={rubber.pins.is_empty()} on.click={pull_out_pins()}>
        <Icon name={icons.pin_off}/>
        if rubber.pins.is_empty() {
          "No pins"
        } else {
          "Pull out {rubber.pins.size.with_noun("pin", "pins")}"
        }
      </button>
    </div>
    <div class="setting">
      <label>
        "Cling"
        <input
          type="range"
          min="1"
          max="10"
          value={desk.stickiness}
          on.input={desk.set_stickiness(value)}
        />
      </label>
      <small class="number bonds">{@cling_report}</small>
    </div>
  </section>
}

view ToolIcon(tool: Tool) {
  match tool {
    :pull => <Icon name={icons.hand}/>
    :twist => <Icon name={icons.rotate_cw}/>
    :press => <Icon name={icons.stamp}/>
  }
}
