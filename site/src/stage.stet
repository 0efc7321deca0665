// The canvas with the monster on it.
import browser
import ./rules/family { family }
import ./scene/layout
import ./scene/picture

fn animate(canvas: HTMLCanvasElement) {
  pen = canvas.get_context("2d") else return
  loop {
    now = await Window.next_frame()
    picture.draw(pen, family[0].look, now / 1000.0)
  }
}

pub view Stage() {
  <canvas
    width={layout.width * picture.pixels_per_unit}
    height={layout.height * picture.pixels_per_unit}
    role="img"
    aria-label="The monster's arm"
    on.mount={await animate(element)}
  ></canvas>
}
