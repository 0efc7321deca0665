// The honeycomb of skin on the arm.
import browser
import ../rules/skin
import ./body { fur_color }
import ./layout { Point, center_of, hexagon, patch_radius }
import ./scene { Scene }
import ./shapes { Pen }

const skin_color = "#fde8d4"

pub fn draw_patches(pen: Pen, scene: Scene) {
  draw_backing(pen, fur_color(scene.look, 38), 26.0)
  draw_backing(pen, "#efc9ae", 16.0)
  for patch in skin.patches {
    center = center_of(patch)

    // A thick outline in the same color rounds the corners.
    shapes.polygon(pen, hexagon(center, patch_radius - 8.0))
    shapes.fill(pen, skin_color)
    shapes.stroke(pen, skin_color, 10.0)
    shapes.label(pen, skin.name_of(patch), center + Point { y: 27.0 }, 13, "rgb(42 26 69 / 0.5)")
  }

  if scene.cursor is some(patch) {
    shapes.polygon(pen, hexagon(center_of(patch), patch_radius - 2.0))
    shapes.stroke(pen, shapes.ink, 4.0)
  }
}

fn draw_backing(pen: Pen, color: Str, margin: F64) {
  for patch in skin.patches {
    shapes.polygon(pen, hexagon(center_of(patch), patch_radius - 4.0))
    shapes.stroke(pen, color, margin)
  }
}
