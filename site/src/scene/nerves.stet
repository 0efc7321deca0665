// The nerves that carry a touch up to a tuft. They only show for tufts that have been mapped.
import browser
import ./layout { Point, center_of }
import ./scene { Signal }
import ./shapes { Pen, ink, stroke }
import ./tufts { tuft_colors }

// An exciting nerve is in its tuft's color, with pulses running up it. A calming one is dark.
pub fn draw_nerve(pen: Pen, signal: Signal, root: Point, seconds: F64) {
  color = tuft_colors[signal.tuft]
  from = center_of(signal.patch)
  pen.save()
  pen.begin_path()
  pen.move_to(from.x, from.y)
  pen.bezier_curve_to(from.x, from.y - 70.0, root.x, root.y + 90.0, root.x, root.y + 10.0)
  stroke(pen, ink, if signal.is_exciting { 10.0 } else { 6.0 })
  if signal.is_exciting { stroke(pen, color, 6.0) }
  pen.set_line_dash([2.0, 22.0])
  pen.line_dash_offset = -seconds * if signal.is_exciting { 110.0 } else { 35.0 }
  stroke(pen, if signal.is_exciting { "white" } else { "#b9b3e6" }, 4.0)
  pen.restore()
}
