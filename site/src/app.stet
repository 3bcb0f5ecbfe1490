import site
import ./ink { Ink }
import ./stage { Stage }
import ./studio
import ./tool { Tool }

const config = site.Config { base: "./", wasm: ["site/src/printer"] }

view Page() {
  <main>
    <Stage/>
    for ink in Ink.all {
      <button aria-pressed={studio.ink == ink} on.click={studio.choose_ink(ink)}>
        {ink.label}
      </button>
    }
    for tool in Tool.all {
      <button aria-pressed={studio.tool == tool} on.click={studio.choose_tool(tool)}>
        {tool.label}
      </button>
    }
  </main>
}
