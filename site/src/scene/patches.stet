// The honeycomb of skin on the arm, with the player's paint and notes on it.
import browser
import ../rules/skin { Patch }
import ./body { fur_color }
import ./layout { Point, center_of, hexagon, patch_radius }
import ./scene { Scene, Study }
import ./shapes { Pen, ink }
import ./tufts { tuft_colors }

const skin_color = "#fde8d4"
const calming_color = "#8b86b8"

pub fn draw_patches(pen: Pen, scene: Scene) {
  draw_backing(pen, fur_color(scene.look, 38), 26.0)
  draw_backing(pen, "#efc9ae", 16.0)
  for patch in skin.patches { draw_patch(pen, patch, paint_on(scene.study, patch)) }
  for (patch, did_rise) in scene.study.marks {
    draw_mark(pen, center_of(patch), did_rise, tuft_colors[scene.study.tuft])
  }

  if scene.cursor is some(patch) {
    shapes.polygon(pen, hexagon(center_of(patch), patch_radius - 2.0))
    shapes.stroke(pen, ink, 4.0)
  }
}

fn draw_backing(pen: Pen, color: Str, margin: F64) {
  for patch in skin.patches {
    shapes.polygon(pen, hexagon(center_of(patch), patch_radius - 4.0))
    shapes.stroke(pen, color, margin)
  }
}

fn paint_on(study: Study, patch: Patch) -> Text {
  match study.map.zones[patch] {
    :plain => skin_color
    :ticklish => tuft_colors[study.tuft]
    :calming => calming_color
  }
}

fn draw_patch(pen: Pen, patch: Patch, color: Str) {
  // A thick outline in the same color rounds the corners.
  shapes.polygon(pen, hexagon(center_of(patch), patch_radius - 8.0))
  shapes.fill(pen, color)
  shapes.stroke(pen, color, 10.0)
  shapes.label(pen, skin.name_of(patch), center_of(patch) + Point { y: 28.0 }, 14, "#2a1a45a0")
}

fn draw_mark(pen: Pen, center: Point, did_rise: Bool, color: Str) {
  if did_rise {
    shapes.polygon(pen, layout.triangle(center))
    shapes.fill_inked(pen, color, width: 3.0)
  } else {
    shapes.circle(pen, center, 5.0)
    shapes.fill(pen, "#2a1a45a0")
  }
}
