// The monster's body, and the arm that it holds out.
import browser
import ../rules/monster { Look }
import ./layout { Point }
import ./shapes { Pen, blob, fill, fill_inked, furry, ink, oval, placed, scatter, stroke }

const torso = blob(Point { x: 70.0, y: 520.0 }, Point { x: 200.0, y: 310.0 }, 2.4, 34.0)
const arm = blob(Point { x: 495.0, y: 449.0 }, Point { x: 445.0, y: 187.0 }, 4.6, 30.0)
const paw = blob(Point { x: 930.0, y: 440.0 }, Point { x: 82.0, y: 112.0 }, 2.2, 26.0)
const palm = Point { x: 945.0, y: 440.0 }

// The angle at which each finger leaves the palm. The first is the thumb.
const finger_angles = [-1.35, -0.5, 0.1, 0.7]

pub fn fur_color(look: Look, lightness: Int) -> Text { "hsl({look.hue} 52% {lightness}%)" }

// The giggle runs from 0 to 1, and makes the fingers wriggle.
pub fn draw_body(pen: Pen, look: Look, seconds: F64, giggle: F64) {
  for i, angle in finger_angles {
    wriggle =
      0.04 * (seconds * 1.5 + F64(i)).sin() + 0.13 * giggle * (seconds * 17.0 + F64(i) * 2.0).sin()
    knuckle = palm + Point { x: 42.0 * angle.cos(), y: 88.0 * angle.sin() }
    placed(pen, knuckle, () => draw_finger(pen, look), turn: angle * 0.85 + wriggle)
  }

  // All the outlines go down before any of the fur, so that the parts join without a seam.
  for part in [torso[..], arm[..], paw[..]] {
    furry(pen, part, seconds)
    stroke(pen, ink, 8.0)
  }

  fur = pen.create_linear_gradient(0, 265, 0, 650)
  fur.add_color_stop(0, fur_color(look, 60))
  fur.add_color_stop(1, fur_color(look, 46))
  pen.fill_style = fur
  for part in [torso[..], arm[..], paw[..]] {
    furry(pen, part, seconds)
    pen.fill()
  }

  oval(pen, 0.0, 560.0, 120.0, 170.0)
  fill(pen, fur_color(look, 76))
  draw_hairs(pen, look, Point { x: 45.0, y: 305.0 }, Point { x: 11.0, y: 26.0 })
  draw_hairs(pen, look, Point { x: 895.0, y: 370.0 }, Point { x: 5.0, y: 28.0 })
}

fn draw_finger(pen: Pen, look: Look) {
  pen.begin_path()
  pen.move_to(76, -14)
  pen.quadratic_curve_to(100, -13, 106, 4)
  pen.quadratic_curve_to(94, 15, 76, 14)
  fill_inked(pen, "#fff3d6", width: 3.5)
  oval(pen, 34.0, 0.0, 54.0, 28.0)
  fill_inked(pen, fur_color(look, 56))
}

fn draw_hairs(pen: Pen, look: Look, first: Point, step: Point) {
  pen.begin_path()
  for hair in 0..6 {
    root = first + step * F64(hair) + Point { x: 44.0 * scatter(hair, 1) }
    pen.move_to(root.x, root.y)
    pen.quadratic_curve_to(root.x + 8.0, root.y + 9.0, root.x + 20.0, root.y + 7.0)
  }

  stroke(pen, fur_color(look, 42), 3.0)
}
