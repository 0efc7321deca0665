// Small drawing helpers that the whole picture shares.
import browser
import math { tau }
import ./layout { Point, polar }

pub type Pen = CanvasRenderingContext2D

pub const ink = "#2a1a45"

pub fn fill(pen: Pen, color: Str) {
  pen.fill_style = color
  pen.fill()
}

pub fn stroke(pen: Pen, color: Str, width: F64) {
  pen.stroke_style = color
  pen.line_width = width
  pen.stroke()
}

// Fills the path, and gives it a cartoon's outline.
pub fn fill_inked(pen: Pen, color: Str, width: F64 = 4.0) {
  fill(pen, color)
  stroke(pen, ink, width)
}

pub fn oval(pen: Pen, x: F64, y: F64, radius_x: F64, radius_y: F64) {
  pen.begin_path()
  pen.ellipse(x, y, radius_x, radius_y, 0, 0, tau)
}

pub fn circle(pen: Pen, center: Point, radius: F64) {
  oval(pen, center.x, center.y, radius, radius)
}

pub fn polygon(pen: Pen, corners: [Point]) {
  pen.begin_path()
  for corner in corners { pen.line_to(corner.x, corner.y) }
  pen.close_path()
}

pub fn line(pen: Pen, from: Point, to: Point) {
  pen.begin_path()
  pen.move_to(from.x, from.y)
  pen.line_to(to.x, to.y)
}

pub fn label(pen: Pen, text: Str, at: Point, size: Int, color: Str) {
  pen.font = "700 {size}px ui-rounded, 'Trebuchet MS', system-ui, sans-serif"
  pen.text_align = :center
  pen.text_baseline = :middle
  pen.fill_style = color
  pen.fill_text(text, at.x, at.y)
}

// Draws with the origin moved to a point, and the axes turned and scaled.
pub fn placed(pen: Pen, at: Point, draw: fn(), turn: F64 = 0.0, scale: F64 = 1.0) {
  pen.save()
  pen.translate(at.x, at.y)
  pen.rotate(turn)
  pen.scale(scale, scale)
  draw()
  pen.restore()
}

// Evenly spaced points round a blob. Its squareness is 2 for an ellipse, and more for a cushion.
pub fn blob(center: Point, radii: Point, squareness: F64, spacing: F64) -> List<Point> {
  var points = List<Point>()
  for step in 0..2000 {
    way = polar(F64(step) * tau / 2000.0, 1.0)
    reach = (way.x.abs().pow(squareness) + way.y.abs().pow(squareness)).pow(-1.0 / squareness)
    point = center + Point { x: way.x * radii.x, y: way.y * radii.y } * reach
    if points.is_empty() or (point - points[points.size - 1]).length() >= spacing {
      points.push(point)
    }
  }

  points
}

// A closed path with a lock of fur between each point and the next. The locks stir as time passes.
pub fn furry(pen: Pen, outline: [Point], seconds: F64) {
  pen.begin_path()
  for i, from in outline {
    to = outline[(i + 1) % outline.size]
    along = to - from
    outward = Point { x: along.y, y: -along.x }
    length = 0.36 + 0.12 * (F64(i) * 2.4).sin()
    tip = from + along * (0.95 + 0.12 * (seconds * 2.0 + F64(i) * 0.7).sin()) + outward * length
    bulge = from + along * 0.3 + outward * length
    pen.line_to(from.x, from.y)
    pen.quadratic_curve_to(bulge.x, bulge.y, tip.x, tip.y)
    pen.line_to(to.x, to.y)
  }

  pen.close_path()
}

// A number from 0 to 1 that looks random, but is always the same for the same arguments.
pub fn scatter(index: Int, salt: Int) -> F64 {
  wave = (F64(index) * 12.9898 + F64(salt) * 78.233).sin() * 43758.5453
  wave - wave.floor()
}
