// The monster's head, which watches the player and shows how tickled it is.
import browser
import ../rules/monster { Horns, Look }
import ./body { fur_color }
import ./layout { Point }
import ./shapes { Pen, circle, fill, fill_inked, ink, oval, placed, stroke }

pub const head_center = Point { x: 158.0, y: 178.0 }
const head = shapes.blob(Point {}, Point { x: 128.0, y: 108.0 }, 2.5, 27.0)
const horn_color = "#ffe3a3"

// The giggle runs from 0 to 1, and the gaze is the point that the monster is looking at.
pub fn draw_head(pen: Pen, look: Look, seconds: F64, giggle: F64, gaze: Point) {
  bob = 3.0 * (seconds * 1.6).sin() + 4.0 * giggle * (seconds * 21.0).sin()
  tilt = 0.05 + 0.06 * giggle * (seconds * 9.0).sin()
  placed(pen, head_center + Point { y: bob }, () => {
    for side in [-1.0, 1.0] { draw_horn(pen, look, side, seconds) }
    shapes.furry(pen, head, seconds)
    fill_inked(pen, fur_color(look, 62))
    for side in [-1.0, 1.0] {
      oval(pen, side * 88.0, 28.0, 21.0, 13.0)
      fill(pen, "rgb(255 130 165 / {0.75 + 0.25 * giggle})")
    }

    is_shut = giggle > 0.72 or seconds % 4.3 > 4.17
    draw_eyes(pen, look.eyes, gaze - head_center, is_shut)
    draw_mouth(pen, giggle)
  }, turn: tilt)
}

fn draw_horn(pen: Pen, look: Look, side: F64, seconds: F64) {
  pen.save()
  pen.scale(side, 1)
  pen.begin_path()
  match look.horns {
    :nubs => {
      pen.move_to(42, -90)
      pen.quadratic_curve_to(62, -140, 88, -148)
      pen.quadratic_curve_to(104, -116, 92, -70)
    }
    :curls => {
      pen.move_to(50, -88)
      pen.bezier_curve_to(92, -112, 96, -132, 78, -160)
      pen.bezier_curve_to(140, -140, 140, -84, 98, -56)
    }
    :feelers => {
      tip = Point { x: 78.0 + 6.0 * (seconds * 2.3 + side).sin(), y: -150.0 }
      pen.move_to(42, -95)
      pen.quadratic_curve_to(46, -140, tip.x, tip.y)
      stroke(pen, ink, 13.0)
      stroke(pen, fur_color(look, 62), 6.0)
      circle(pen, tip, 14.0)
    }
  }

  fill_inked(pen, horn_color)
  pen.restore()
}

fn draw_eyes(pen: Pen, count: Int, toward: Point, is_shut: Bool) {
  radius = 54.0 - 9.0 * F64(count) - if count > 1 { 2.0 } else { 0.0 }
  for eye in 0..count {
    place = F64(eye) - F64(count - 1) / 2.0
    center = Point { x: place * (2.0 * radius + 8.0), y: -34.0 + 14.0 * place.abs() }
    placed(pen, center, () => {
      if is_shut { draw_shut_eye(pen, radius) } else { draw_open_eye(pen, radius, toward) }
    })
  }
}

fn draw_shut_eye(pen: Pen, radius: F64) {
  pen.begin_path()
  pen.move_to(-0.75 * radius, 0.25 * radius)
  pen.quadratic_curve_to(0, -0.8 * radius, 0.75 * radius, 0.25 * radius)
  stroke(pen, ink, 7.0)
}

fn draw_open_eye(pen: Pen, radius: F64, toward: Point) {
  circle(pen, Point {}, radius)
  fill_inked(pen, "white")
  pupil = toward * (0.4 * radius / max(toward.length(), 160.0))
  circle(pen, pupil, 0.5 * radius)
  fill(pen, ink)
  circle(pen, pupil + Point { x: -0.16, y: -0.18 } * radius, 0.15 * radius)
  fill(pen, "white")
}

fn draw_mouth(pen: Pen, giggle: F64) {
  half_width = 42.0 + 18.0 * giggle
  depth = 26.0 + 52.0 * giggle
  trace_mouth(pen, half_width, depth)
  fill(pen, "#4b1237")
  pen.save()
  pen.clip()
  oval(pen, 0.0, 34.0 + 0.75 * depth, 30.0, 0.3 * depth)
  fill(pen, "#ff7d9c")
  for side in [-1.0, 1.0] {
    oval(pen, side * 22.0, 34.0, 9.0, 14.0)
    fill(pen, "white")
  }

  pen.restore()
  trace_mouth(pen, half_width, depth)
  stroke(pen, ink, 4.0)
}

fn trace_mouth(pen: Pen, half_width: F64, depth: F64) {
  pen.begin_path()
  pen.move_to(-half_width, 30)
  pen.quadratic_curve_to(0, 40, half_width, 30)
  pen.bezier_curve_to(
    0.8 * half_width,
    34.0 + depth,
    -0.8 * half_width,
    34.0 + depth,
    -half_width,
    30,
  )
  pen.close_path()
}
