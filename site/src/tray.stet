// The tools under the picture, and a line that says what they did.
import browser
import ./game
import ./rules/trial { Tool, max_touches }
import ./scene/touches
import ./words

// A tool's button shows the same drawing that it puts on the arm.
fn draw_sample(canvas: HTMLCanvasElement, tool: Tool) {
  pen = canvas.get_context("2d") else return
  pen.set_transform(1.1, 0, 0, 1.1, 48, 54)
  pen.line_cap = :round
  pen.line_join = :round
  touches.draw_tool(pen, tool, 0.0)
}

pub view Tray() {
  count = game.bench.trial.touches.size

  <div class="tray">
    <div class="tools" role="group" aria-label="Tools">
      for tool in Tool.all {
        <button class="tool" aria-pressed={game.tool == tool} on.click={game.choose_tool(tool)}>
          <canvas
            width="96"
            height="96"
            aria-hidden="true"
            on.mount={draw_sample(element, tool)}
          ></canvas>
          {tool.label}
        </button>
      }
    </div>
    <div class="readout">
      <span class="count">"{count} of {max_touches}"</span>
      <p id="outcome" role="status">
        if game.is_hovering and count > 0 {
          "Ready to tickle with {words.touches_in(game.bench.trial)}."
        } else {
          {words.outcome(game.felt, game.standing)}
        }
      </p>
      <button class="small" disabled={count == 0} on.click={game.clear_arm()}>"Clear"</button>
    </div>
  </div>
}
