test "a point just inside any corner of a patch is on that patch" {
  for patch in skin.patches {
    for corner in hexagon(center_of(patch), patch_radius - 1.0) {
      expect patch_under(corner) == patch
    }
  }
}

test "patches are drawn side by side exactly when the rules call them neighbors" {
  for a in skin.patches {
    for b in skin.patches {
      distance = (center_of(a) - center_of(b)).length()
      expect skin.are_neighbors(a, b) == (79.0 < distance < 81.0)
    }
  }
}

expect patch_under(Point { x: 150.0, y: 160.0 }) is none
