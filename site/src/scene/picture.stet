// Draws one frame of the whole picture.
import browser
import ../rules/trial { Touch }
import ./body
import ./confetti
import ./face
import ./layout { Point }
import ./motion { Motion }
import ./nerves
import ./patches
import ./scene { Scene }
import ./shapes { Pen, scatter }
import ./touches
import ./tufts

// The canvas has more pixels than the picture has units, so that it's sharp on a fine screen.
pub const pixels_per_unit = 1.6

pub fn draw(pen: Pen, scene: Scene, motion: Motion) {
  pen.set_transform(pixels_per_unit, 0, 0, pixels_per_unit, 0, 0)
  pen.clear_rect(0, 0, layout.width, layout.height)
  pen.line_cap = :round
  pen.line_join = :round
  draw_night(pen, motion.seconds)
  body.draw_body(pen, scene.look, motion.seconds, motion.giggle)
  face.draw_head(pen, scene.look, motion.seconds, motion.giggle, motion.gaze)
  patches.draw_patches(pen, scene)
  for signal in scene.signals {
    nerves.draw_nerve(pen, signal, layout.root_of(signal.tuft, scene.standing.size), motion.seconds)
  }

  draw_tufts(pen, scene, motion)
  for touch in scene.touches { draw_touch(pen, scene, touch, motion.seconds) }
  confetti.draw_confetti(pen, motion.seconds_cheering)
}

fn draw_tufts(pen: Pen, scene: Scene, motion: Motion) {
  for tuft in 0..scene.standing.size {
    root = layout.root_of(tuft, scene.standing.size)
    if scene.wished?.get(tuft) == true and not scene.standing[tuft] {
      tufts.draw_ghost(pen, tuft, root)
    }

    tufts.draw_tuft(pen, tuft, root, motion.lift(tuft), motion.seconds)
    tufts.draw_name_tag(pen, tuft, root)
  }
}

fn draw_touch(pen: Pen, scene: Scene, touch: Touch, seconds: F64) {
  var center = layout.center_of(touch.patch)
  var scale = if scene.held == touch.patch { 1.2 } else { 1.0 }

  // Once the patches have badges, a touch is drawn smaller and lower, to leave them in view.
  if scene.markings is :atlas(_) {
    scale *= 0.75
    center.y += 14.0
  }

  if scene.is_hovering {
    shapes.oval(pen, center.x, center.y + 18.0, 20.0, 6.0)
    shapes.fill(pen, "#2a1a4550")
    center.y -= 5.0 + 3.0 * (seconds * 3.0).sin()
  }

  shapes.placed(pen, center, () => touches.draw_tool(pen, touch.tool, seconds), scale: scale)
}

fn draw_night(pen: Pen, seconds: F64) {
  for star in 0..46 {
    center = Point { x: scatter(star, 2) * layout.width, y: scatter(star, 3) * 320.0 }
    shapes.circle(pen, center, 1.0 + 1.6 * scatter(star, 4))
    shapes.fill(pen, "rgb(255 240 200 / {0.4 + 0.3 * (seconds + F64(star)).sin()})")
  }

  // The arm rests on a hill.
  shapes.oval(pen, 700.0, 720.0, 640.0, 150.0)
  shapes.fill(pen, "#241748")
}
