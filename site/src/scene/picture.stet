// Draws one frame of the whole picture.
import browser
import ../rules/monster { Look }
import ./body
import ./face
import ./layout { Point }
import ./patches
import ./shapes { Pen, scatter }

// The canvas has more pixels than the picture has units, so that it's sharp on a fine screen.
pub const pixels_per_unit = 1.6

pub fn draw(pen: Pen, look: Look, seconds: F64) {
  pen.set_transform(pixels_per_unit, 0, 0, pixels_per_unit, 0, 0)
  pen.clear_rect(0, 0, layout.width, layout.height)
  pen.line_cap = :round
  pen.line_join = :round
  draw_night(pen, seconds)
  body.draw_body(pen, look, seconds, 0.0)
  face.draw_head(pen, look, seconds, 0.0, Point { x: 500.0, y: 450.0 })
  patches.draw_patches(pen, look)
}

fn draw_night(pen: Pen, seconds: F64) {
  for star in 0..46 {
    center = Point { x: scatter(star, 2) * layout.width, y: scatter(star, 3) * 320.0 }
    shapes.circle(pen, center, 1.0 + 1.6 * scatter(star, 4))
    shapes.fill(pen, "rgb(255 240 200 / {0.4 + 0.3 * (seconds + F64(star)).sin()})")
  }

  // The arm rests on a hill.
  shapes.oval(pen, 700.0, 720.0, 640.0, 150.0)
  shapes.fill(pen, "#241748")
}
