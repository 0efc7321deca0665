// Where things are in the picture. The notebook's maps use the same positions for their patches.
import math { tau }
import ../rules/skin { Patch }

pub data Point { x: F64 = 0.0, y: F64 = 0.0 }
pub Point is vector

pub fn Point.length(self) -> F64 { (@x * @x + @y * @y).sqrt() }

fn Point.rounded(self) -> Point { Point { x: @x.round(), y: @y.round() } }

// Angles run clockwise from the right, as they do on a canvas.
pub fn polar(angle: F64, length: F64) -> Point { Point { x: angle.cos(), y: angle.sin() } * length }

pub const width = 1100.0
pub const height = 660.0

// How far across the picture a point is, and how far down, for what the page lays over the canvas.
pub fn in_percent(point: Point) -> Point {
  Point { x: 100.0 * point.x / width, y: 100.0 * point.y / height }
}

pub const patch_width = 80.0
pub const patch_radius = patch_width / 3.0.sqrt()
const first_patch = Point { x: 230.0, y: 352.0 }

pub fn center_of(patch: Patch) -> Point {
  first_patch + Point {
    x: F64(skin.half_steps_along(patch)) * patch_width / 2.0,
    y: F64(skin.row_of(patch)) * patch_radius * 1.5,
  }
}

pub data Area { corner: Point, size: Point }

// The part of the picture that has the skin in it. A map shows just this, and a finger can't scroll
// the page from it.
pub const skin_area = area_round_patches()

// This leaves a little room beyond the outermost patches, and comes to whole units.
fn area_round_patches() -> Area {
  room = 4.0
  reach = Point { x: patch_width / 2.0 + room, y: patch_radius + room }
  corner = (center_of(0) - reach).rounded()
  Area { corner, size: (center_of(skin.patch_count - 1) + reach).rounded() - corner }
}

pub fn patch_under(point: Point) -> Patch? {
  nearest = try skin.patches.min_by(patch => (center_of(patch) - point).length())
  if (center_of(nearest) - point).length() <= patch_radius { nearest } else { none }
}

pub fn hexagon(center: Point, radius: F64) -> List<Point> {
  List.filled_by(6, corner => center + polar((F64(corner) + 0.5) * tau / 6.0, radius))
}

// The tufts grow in a row along the top of the arm, with room under them for names and gauges.
pub fn root_of(tuft: Int, count: Int) -> Point {
  spacing = min(160.0, 480.0 / F64(max(count - 1, 1)))
  Point { x: 585.0 + spacing * (F64(tuft) - F64(count - 1) / 2.0), y: 248.0 }
}

// The middle of a gauge's top edge, which is just under its tuft's name.
pub fn gauge_top(tuft: Int, count: Int) -> Point { root_of(tuft, count) + Point { y: 23.0 } }

// The mark for a patch where a tuft stood up.
pub fn triangle(center: Point) -> List<Point> {
  List.filled_by(3, corner => center + polar((F64(corner) + 0.25) * tau / 3.0, 17.0))
}

pub fn badge_center(patch: Patch, tuft: Int, count: Int) -> Point {
  corners_from_top = F64(tuft) - F64(count - 1) / 2.0
  center_of(patch) + polar((corners_from_top - 1.5) * tau / 6.0, 25.0)
}
