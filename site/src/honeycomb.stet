// A map of the arm on the notebook's paper.
import ./cursor
import ./game
import ./rules/nerve { Field, Zone }
import ./rules/skin { Patch }
import ./scene/layout { Area, Point, center_of, patch_radius, skin_area }

// A map is the part of the picture that has the skin in it.
pub const view_box = view_box_of(skin_area)

fn view_box_of(area: Area) -> Text {
  [area.corner.x, area.corner.y, area.size.x, area.size.y].map(units => units.to_fixed(0)).join(" ")
}

pub fn patch_under(event: PointerEvent) -> Patch? {
  scale = skin_area.size.x / event.width
  layout.patch_under(skin_area.corner + Point { x: event.x, y: event.y } * scale)
}

fn points(corners: [Point]) -> Text {
  corners.map(point => "{point.x.to_fixed(1)},{point.y.to_fixed(1)}").join(" ")
}

pub table worth_text(zone: Zone) -> Str {
  :plain    => ""
  :ticklish => "+2"
  :calming  => "−1"
}

// This goes inside an <svg> that has the view box above.
pub view Honeycomb(
  map: Field,
  marks: [(Patch, Bool)],
  doubts: List<Patch> = [],
  is_small: Bool = false,
) {
  for patch in skin.patches {
    center = center_of(patch)
    zone = map.zones[patch]
    is_touched = game.bench.trial.touch_on(patch) is not none
    did_rise = marks.first_where(mark => mark.0 == patch).map(mark => mark.1)
    <g
      class="patch {zone.name}"
      class.tiny={is_small}
      class.touched={is_touched}
      class.rose={did_rise == true}
      class.lay={did_rise == false}
      class.pointed={cursor.patch == patch}
    >
      <polygon class="skin" points={points(layout.hexagon(center, patch_radius - 4.0))}/>
      <text class="worth" x={center.x} y={center.y - 17.0}>{worth_text(zone)}</text>
      <text class="name" x={center.x} y={center.y + 31.0}>{skin.name_of(patch)}</text>
      if is_touched {
        <circle class="touch" cx={center.x} cy={center.y} r="35"/>
      }
      if did_rise == true {
        <polygon class="mark" points={points(layout.triangle(center + Point { y: 3.0 }))}/>
      }
      if did_rise == false { <circle class="mark" cx={center.x} cy={center.y} r="6"/> }
      if doubts.has(patch) {
        <text class="doubt" x={center.x + 24.0} y={center.y + 10.0}>"?"</text>
      }
    </g>
  }
}
