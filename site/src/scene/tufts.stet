// The tufts of fur, which spring up and flop down.
import browser
import math { pi }
import ../rules/monster { tuft_names }
import ./layout { Point, polar }
import ./shapes { Pen }

// These go with the tufts' names.
pub const tuft_colors: List<Literal> = ["#ff5d7a", "#ffb238", "#a4e34b", "#52c7ff", "#d48cff"]

// Each strand's place in the fan, and its length. Those in front come last.
const strands = [
  (-3.0, 70.0), (3.0, 76.0), (-2.0, 100.0), (2.0, 94.0), (-1.0, 112.0), (1.0, 120.0), (0.0, 132.0),
]

// The lift is 0 for a tuft that's lying down, and 1 for one that's standing.
pub fn draw_tuft(pen: Pen, tuft: Int, root: Point, lift: F64, seconds: F64) {
  trace_tuft(pen, root, lift, seconds + F64(tuft))
  shapes.stroke(pen, shapes.ink, 7.0)
  shapes.fill(pen, tuft_colors[tuft])
  shapes.stroke(pen, "#2a1a4530", 1.5)
}

// The outline of a tuft where it would stand, for one that's wished for.
pub fn draw_ghost(pen: Pen, tuft: Int, root: Point) {
  pen.save()
  trace_tuft(pen, root, 1.0, 0.0)
  shapes.fill(pen, "{tuft_colors[tuft]}40")
  pen.set_line_dash([4.0, 7.0])
  shapes.stroke(pen, tuft_colors[tuft], 2.0)
  pen.restore()
}

fn trace_tuft(pen: Pen, root: Point, lift: F64, seconds: F64) {
  pen.begin_path()
  for (place, length) in strands {
    shiver = 0.05 * lift * (seconds * 7.0 + place * 1.9).sin()
    base = root + Point { x: place * 6.0 - 22.0 * (1.0 - lift) }
    lean = blend(1.28 + 0.075 * place, 0.17 * place + 0.1, lift) + shiver
    curl = blend(0.55, 0.09 * place + 0.2, lift) + 2.0 * shiver
    trace_strand(pen, base, lean, curl, length * blend(0.72, 1.0, lift))
  }
}

// The lean is the angle of the tip from upright, and the curl is how much the strand bends.
fn trace_strand(pen: Pen, base: Point, lean: F64, curl: F64, length: F64) {
  tip = base + polar(lean - pi / 2.0, length)
  middle = base + polar(lean - curl - pi / 2.0, length * 0.6)
  side = polar(lean, 15.0)
  (left, right) = (middle - side, middle + side)
  pen.move_to(base.x - 7.0, base.y)
  pen.quadratic_curve_to(left.x, left.y, tip.x, tip.y)
  pen.quadratic_curve_to(right.x, right.y, base.x + 7.0, base.y)
  pen.close_path()
}

fn blend(lying: F64, standing: F64, lift: F64) -> F64 { lying + (standing - lying) * lift }

pub fn draw_name_tag(pen: Pen, tuft: Int, root: Point) {
  pen.begin_path()
  pen.round_rect(root.x - 44.0, root.y - 7.0, 88.0, 28.0, 14.0)
  shapes.fill_inked(pen, tuft_colors[tuft], width: 3.0)
  shapes.label(pen, tuft_names[tuft], root + Point { y: 8.0 }, 18, shapes.ink)
}
