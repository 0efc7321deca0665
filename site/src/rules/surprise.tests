import ./nerve { Threshold, Zone }
import ./trial { written }

fn ringed(threshold: Threshold, taste: Taste = :anything, spot_names: Str = "C2 D2") -> Tuft {
  spot = skin.patches_named(spot_names)
  Tuft { field: Field(spot, skin.ring_around(spot), taste), threshold }
}

fn repainted(tuft: Tuft, name: Str, zone: Zone) -> Field {
  var map = tuft.field
  map.zones[skin.patches_named(name)[0]] = zone
  map
}

expect surprise(ringed(2), ringed(2).field) is none

test "a ticklish spot that was missed is shown by one feather" {
  expect surprise(ringed(2), repainted(ringed(2), "D2", :plain)) == written(feathers: "D2")
}

test "a calming patch that was missed is shown with just enough to reach the threshold" {
  map = repainted(ringed(2), "B2", :plain)
  expect surprise(ringed(1), map) == written(ice: "B2")
  expect surprise(ringed(2), map) == written(feathers: "C2 B2")
  expect surprise(ringed(3), map) == written(feathers: "C2", ice: "B2")
  expect surprise(ringed(4), map) == written(feathers: "C2 D2 B2")
}

test "a direction that was missed is shown by a feather that does nothing" {
  expect surprise(ringed(2, taste: :strokes_in), ringed(2).field) == written(feathers: "C2")
}

test "a tuft is fair only if experiments can show all of it" {
  expect is_fair(ringed(2, spot_names: "C2")) and is_fair(ringed(4, taste: :strokes_in))
  expect not is_fair(ringed(2, spot_names: ""))
  expect not is_fair(ringed(3, spot_names: "C2"))
  expect not is_fair(ringed(3, taste: :strokes_in))
}
