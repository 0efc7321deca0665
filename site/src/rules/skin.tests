fn ring_of(names: Str) -> Text { ring_around(patches_named(names)).map(name_of).join(" ") }

expect patches_named("A1 H1 A2 H4") == [0, 7, 8, 31]
expect patch_at(2, 1) == 10
expect patch_at(8, 0) is none and patch_at(0, -1) is none

test "a patch in the middle has six neighbors, which depend on its row" {
  expect ring_of("C2") == "C1 D1 B2 D2 C3 D3"
  expect ring_of("C3") == "B2 C2 B3 D3 B4 C4"
}

test "a ring stops at the edge, and doesn't wrap round to the next row" {
  expect ring_of("A1") == "B1 A2"
  expect ring_of("H2") == "H1 G2 H3"
}

test "a wide spot has one ring" { expect ring_of("C2 D2") == "C1 D1 E1 B2 E2 C3 D3 E3" }
