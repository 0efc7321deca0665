test "a point just inside any corner of a patch is on that patch" {
  for patch in skin.patches {
    for corner in hexagon(center_of(patch), patch_radius - 1.0) {
      expect patch_under(corner) == patch
    }
  }
}

test "patches are drawn side by side exactly when the rules call them neighbors" {
  for a in skin.patches {
    for b in skin.patches {
      distance = (center_of(a) - center_of(b)).length()
      expect skin.are_neighbors(a, b) == (79.0 < distance < 81.0)
    }
  }
}

expect patch_under(Point { x: 150.0, y: 160.0 }) is none

expect skin_area
  == Area { corner: Point { x: 186.0, y: 302.0 }, size: Point { x: 688.0, y: 308.0 } }

test "every corner of every patch is in the skin's area" {
  for patch in skin.patches {
    for corner in hexagon(center_of(patch), patch_radius) {
      within = corner - skin_area.corner
      expect 0.0 < within.x < skin_area.size.x and 0.0 < within.y < skin_area.size.y
    }
  }
}
