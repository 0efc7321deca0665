// Feathers and ice cubes. Each is drawn round the origin, at about the size of a patch.
import browser
import ../rules/trial { Tool }
import ./layout { Point }
import ./shapes { Pen, fill, fill_inked, ink, placed, stroke }

pub fn draw_tool(pen: Pen, tool: Tool, seconds: F64) {
  match tool {
    :feather => {
      sway = 0.1 * (seconds * 3.0).sin()
      placed(pen, Point { x: -15.0, y: 24.0 }, () => draw_feather(pen), turn: 0.5 + sway)
    }
    :stroke_out => draw_stroke(pen, 1.0, seconds)
    :stroke_in => draw_stroke(pen, -1.0, seconds)
    :ice => placed(pen, Point { y: -4.0 }, () => draw_ice(pen), turn: -0.16)
  }
}

// The quill's point is at the origin.
fn draw_feather(pen: Pen) {
  pen.begin_path()
  pen.move_to(0, -12)
  pen.quadratic_curve_to(-17, -20, -16, -36)
  pen.line_to(-9, -35)
  pen.line_to(-15, -44)
  pen.quadratic_curve_to(-12, -62, 4, -72)
  pen.quadratic_curve_to(16, -58, 16, -42)
  pen.line_to(9, -36)
  pen.line_to(15, -34)
  pen.quadratic_curve_to(13, -19, 0, -12)
  fill_inked(pen, "white", width: 3.0)
  pen.begin_path()
  pen.move_to(0, 0)
  pen.quadratic_curve_to(-2, -30, 2, -56)
  stroke(pen, ink, 3.0)
}

// The feather brushes along an arrow, lifts, and starts again.
fn draw_stroke(pen: Pen, direction: F64, seconds: F64) {
  pen.save()
  pen.scale(direction, 1)
  pen.begin_path()
  pen.move_to(-26, 14)
  pen.line_to(27, 14)
  pen.move_to(16, 4)
  pen.line_to(28, 14)
  pen.line_to(16, 24)
  stroke(pen, ink, 10.0)
  stroke(pen, "#ffd166", 5.0)

  beat = (seconds * 1.1 + 0.4) % 1.0
  progress = if beat < 0.8 { beat / 0.8 } else { (1.0 - beat) / 0.2 }
  tip = Point { x: -16.0 + 34.0 * progress, y: if beat < 0.8 { 8.0 } else { 2.0 } }
  placed(pen, tip, () => draw_feather(pen), turn: -0.5, scale: 0.72)
  pen.restore()
}

fn draw_ice(pen: Pen) {
  pen.begin_path()
  pen.round_rect(-22.0, -22.0, 44.0, 44.0, 11.0)
  fill_inked(pen, "#8fdcff", width: 3.0)
  pen.begin_path()
  pen.round_rect(-16.0, -16.0, 28.0, 26.0, 7.0)
  fill(pen, "#d6f4ff")
  pen.begin_path()
  pen.move_to(-11, -1)
  pen.quadratic_curve_to(-12, -11, -2, -11)
  stroke(pen, "white", 4.0)
}
