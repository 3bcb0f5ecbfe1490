// What the pointer does on the print.
import icons { Icon }
import ./studio
import ./tool { Tool }

pub view ToolsPanel() {
  <section class="tools">
    <div class="segmented" role="group" aria-label="Tool">
      for tool in Tool.all {
        <button aria-pressed={studio.tool == tool} on.click={studio.choose_tool(tool)}>
          <ToolIcon tool={tool}/>
          {tool.label}
        </button>
      }
    </div>
    <p class="hint">{studio.tool.hint}</p>
  </section>
}

view ToolIcon(tool: Tool) {
  match tool {
    :pull => <Icon name={icons.hand}/>
    :twist => <Icon name={icons.rotate_cw}/>
  }
}
