// A burst of confetti for a wish that's granted.
import browser
import math { pi }
import ./layout { Point, polar }
import ./shapes { Pen, scatter }
import ./tufts { tuft_colors }

const lifetime = 2.4

// The age is the number of seconds since the burst.
pub fn draw_confetti(pen: Pen, age: F64) {
  if age <= 0.0 or age > lifetime { return }
  pen.global_alpha = min(2.0 * (lifetime - age), 1.0)
  for piece in 0..90 {
    thrown = polar(-pi * scatter(piece, 5), 120.0 + 420.0 * scatter(piece, 6))
    start = Point { x: 380.0 + 420.0 * scatter(piece, 7), y: 250.0 }
    at = start + thrown * (1.0 - (-3.5 * age).exp()) + Point { y: 110.0 * age * age }
    pen.fill_style = tuft_colors[piece % tuft_colors.size]
    spin = age * (12.0 * scatter(piece, 8) - 6.0)
    shapes.placed(pen, at, () => pen.fill_rect(-7, -4, 14, 8), turn: spin)
  }

  pen.global_alpha = 1
}
