// The honeycomb of skin on the arm, with the player's paint and marks on it.
import browser
import ../rules/nerve { Field }
import ../rules/skin { Patch }
import ./body { fur_color }
import ./layout { Point, center_of, hexagon, patch_radius }
import ./scene { Scene, Study }
import ./shapes { Pen, ink }
import ./tufts { tuft_colors }

const skin_color = "#fde8d4"
const calming_color = "#8a97ab"

pub fn draw_patches(pen: Pen, scene: Scene) {
  draw_backing(pen, fur_color(scene.look, 38), 26.0)
  draw_backing(pen, "#e0ab8c", 16.0)
  match scene.markings {
    :study(study) => draw_study(pen, study)
    :atlas(maps) => draw_atlas(pen, maps)
  }

  if scene.cursor is some(patch) {
    shapes.polygon(pen, hexagon(center_of(patch), patch_radius - 2.0))
    shapes.stroke(pen, ink, 4.0)
  }
}

fn draw_backing(pen: Pen, color: Str, margin: F64) {
  for patch in skin.patches {
    shapes.polygon(pen, hexagon(center_of(patch), patch_radius - 4.0))
    shapes.stroke(pen, color, margin)
  }
}

fn draw_study(pen: Pen, study: Study) {
  for patch in skin.patches { draw_patch(pen, patch, paint_on(study, patch)) }
  for (patch, did_rise) in study.marks {
    draw_mark(pen, center_of(patch), did_rise, tuft_colors[study.tuft])
  }

  for patch in study.doubts {
    draw_doubt(pen, center_of(patch) + Point { x: 25.0, y: -8.0 })
  }
}

// Each tuft has a corner of every patch, for a badge that says what the patch does to it.
fn draw_atlas(pen: Pen, maps: [Field]) {
  for patch in skin.patches {
    draw_patch(pen, patch, skin_color)
    for tuft, map in maps {
      center = layout.badge_center(patch, tuft, maps.size)
      match map.zones[patch] {
        :plain => {}
        :ticklish => draw_plus_badge(pen, center, tuft_colors[tuft])
        :calming => draw_minus_badge(pen, center, tuft_colors[tuft])
      }
    }
  }
}

fn draw_plus_badge(pen: Pen, center: Point, color: Str) {
  shapes.circle(pen, center, 11.5)
  shapes.fill_inked(pen, color, width: 2.0)
  for arm in [Point { x: 5.0 }, Point { y: 5.0 }] {
    shapes.line(pen, center - arm, center + arm)
    shapes.stroke(pen, ink, 2.5)
  }
}

fn draw_minus_badge(pen: Pen, center: Point, color: Str) {
  shapes.line(pen, center - Point { x: 6.0 }, center + Point { x: 6.0 })
  shapes.stroke(pen, ink, 10.0)
  shapes.stroke(pen, color, 6.0)
}

fn paint_on(study: Study, patch: Patch) -> Text {
  match study.map.zones[patch] {
    :plain => skin_color
    :ticklish => tuft_colors[study.tuft]
    :calming => calming_color
  }
}

fn draw_patch(pen: Pen, patch: Patch, color: Str) {
  // A thick outline in the same color rounds the corners.
  shapes.polygon(pen, hexagon(center_of(patch), patch_radius - 8.0))
  shapes.fill(pen, color)
  shapes.stroke(pen, color, 10.0)
  shapes.label(pen, skin.name_of(patch), center_of(patch) + Point { y: 28.0 }, 14, "#2a1a45a0")
}

fn draw_mark(pen: Pen, center: Point, did_rise: Bool, color: Str) {
  if did_rise {
    shapes.polygon(pen, layout.triangle(center))
    shapes.fill_inked(pen, color, width: 3.0)
  } else {
    shapes.circle(pen, center, 5.0)
    shapes.fill(pen, "#2a1a45a0")
  }
}

fn draw_doubt(pen: Pen, center: Point) {
  shapes.circle(pen, center, 10.0)
  shapes.fill(pen, "#ffffff")
  shapes.label(pen, "?", center, 17, "#5b21b6")
}
