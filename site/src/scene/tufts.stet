// The tufts of fur, which spring up and flop down.
import browser
import math { pi }
import ../rules/monster { tuft_names }
import ./layout { Point, polar }
import ./shapes { Pen }

// These go with the tufts' names.
pub const tuft_colors: List<Literal> = ["#ff5d7a", "#ffb238", "#a4e34b", "#52c7ff", "#d48cff"]

// Each strand's place in the fan, and its length. Those in front come last.
const strands = [(-2.0, 78.0), (2.0, 78.0), (-1.0, 106.0), (1.0, 106.0), (0.0, 128.0)]

// The lift is 0 for a tuft that's lying down, and 1 for one that's standing.
pub fn draw_tuft(pen: Pen, tuft: Int, root: Point, lift: F64, seconds: F64) {
  for (place, length) in strands {
    shiver = 0.045 * lift * (seconds * 7.0 + place * 1.9 + F64(tuft)).sin()
    trace_strand(pen, root, place, length, lift, shiver)
    shapes.fill_inked(pen, tuft_colors[tuft], width: 3.5)
  }
}

// The outline of a tuft where it would stand, for one that's wished for.
pub fn draw_ghost(pen: Pen, tuft: Int, root: Point) {
  pen.save()
  pen.set_line_dash([5.0, 7.0])
  for (place, length) in strands {
    trace_strand(pen, root, place, length, 1.0, 0.0)
    shapes.fill(pen, "{tuft_colors[tuft]}22")
    shapes.stroke(pen, tuft_colors[tuft], 2.5)
  }

  pen.restore()
}

fn trace_strand(pen: Pen, root: Point, place: F64, length: F64, lift: F64, shiver: F64) {
  lean = blend(1.3 + 0.07 * place, 0.24 * place, lift) + shiver
  curl = blend(0.42, -0.06 * place, lift)
  reach = length * blend(0.72, 1.0, lift)
  base = root + Point { x: place * 7.0 - 26.0 * (1.0 - lift) }
  tip = base + polar(lean - pi / 2.0, reach)
  middle = base + polar(lean - curl - pi / 2.0, reach * 0.5)
  side = polar(lean, 1.0)
  (left, right) = (middle - side * 22.0, middle + side * 22.0)
  pen.begin_path()
  pen.move_to(base.x - 6.0, base.y)
  pen.quadratic_curve_to(left.x, left.y, tip.x, tip.y)
  pen.quadratic_curve_to(right.x, right.y, base.x + 6.0, base.y)
  pen.close_path()
}

fn blend(lying: F64, standing: F64, lift: F64) -> F64 { lying + (standing - lying) * lift }

pub fn draw_name_tag(pen: Pen, tuft: Int, root: Point) {
  pen.begin_path()
  pen.round_rect(root.x - 44.0, root.y - 7.0, 88.0, 28.0, 14.0)
  shapes.fill_inked(pen, tuft_colors[tuft], width: 3.0)
  shapes.label(pen, tuft_names[tuft], root + Point { y: 8.0 }, 18, shapes.ink)
}
