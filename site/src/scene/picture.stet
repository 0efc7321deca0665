// Draws one frame of the whole picture.
import browser
import ./body
import ./face
import ./layout { Point }
import ./motion { Motion }
import ./patches
import ./scene { Scene }
import ./shapes { Pen, scatter }
import ./touches
import ./tufts

// The canvas has more pixels than the picture has units, so that it's sharp on a fine screen.
pub const pixels_per_unit = 1.6

pub fn draw(pen: Pen, scene: Scene, motion: Motion) {
  pen.set_transform(pixels_per_unit, 0, 0, pixels_per_unit, 0, 0)
  pen.clear_rect(0, 0, layout.width, layout.height)
  pen.line_cap = :round
  pen.line_join = :round
  draw_night(pen, motion.seconds)
  body.draw_body(pen, scene.look, motion.seconds, motion.giggle)
  face.draw_head(pen, scene.look, motion.seconds, motion.giggle, motion.gaze)
  patches.draw_patches(pen, scene)
  draw_tufts(pen, scene, motion)
  draw_touches(pen, scene, motion.seconds)
}

fn draw_tufts(pen: Pen, scene: Scene, motion: Motion) {
  for tuft in 0..scene.standing.size {
    root = layout.root_of(tuft, scene.standing.size)
    if scene.wished?.get(tuft) == true and not scene.standing[tuft] {
      tufts.draw_ghost(pen, tuft, root)
    }

    tufts.draw_tuft(pen, tuft, root, motion.lift(tuft), motion.seconds)
    tufts.draw_name_tag(pen, tuft, root)
  }
}

fn draw_touches(pen: Pen, scene: Scene, seconds: F64) {
  for touch in scene.touches {
    scale = if scene.held == touch.patch { 1.2 } else { 1.0 }
    var center = layout.center_of(touch.patch)
    if scene.is_hovering {
      shapes.oval(pen, center.x, center.y + 14.0, 22.0, 7.0)
      shapes.fill(pen, "#2a1a4540")
      center.y -= 16.0 + 3.0 * (seconds * 3.0).sin()
    }

    shapes.placed(pen, center, () => touches.draw_tool(pen, touch.tool, seconds), scale: scale)
  }
}

fn draw_night(pen: Pen, seconds: F64) {
  for star in 0..46 {
    center = Point { x: scatter(star, 2) * layout.width, y: scatter(star, 3) * 320.0 }
    shapes.circle(pen, center, 1.0 + 1.6 * scatter(star, 4))
    shapes.fill(pen, "rgb(255 240 200 / {0.4 + 0.3 * (seconds + F64(star)).sin()})")
  }

  // The arm rests on a hill.
  shapes.oval(pen, 700.0, 720.0, 640.0, 150.0)
  shapes.fill(pen, "#241748")
}
