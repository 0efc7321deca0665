import ./trial { written }

// It's ticklish at C2 and D2, and the ring round those calms it.
fn ringed(threshold: Threshold, taste: Taste = :anything) -> Tuft {
  spot = skin.patches_named("C2 D2")
  Tuft { field: Field(spot, skin.ring_around(spot), taste), threshold }
}

test "a feather on the spot raises the tuft, until another on the ring silences it" {
  expect ringed(2).rises(written(feathers: "C2"))
  expect ringed(2).rises(written(feathers: "C2 H4"))
  expect not ringed(2).rises(written(feathers: "C2 B2"))
  expect ringed(2).rises(written(feathers: "C2 B2 D2"))
}

test "ice does the opposite of a feather" {
  expect not ringed(2).rises(written(feathers: "C2", ice: "D2"))
  expect not ringed(2).rises(written(ice: "B2"))
  expect ringed(2).rises(written(ice: "B2 E2"))
}

test "excitement and calming are added up apart" {
  expect ringed(2).field.feeling(written(feathers: "C2 B2", ice: "E2"))
    == Feeling { excitement: 3, calming: 1 }
  expect ringed(2).field.feeling(written(feathers: "B2", ice: "D2 H4"))
    == Feeling { excitement: 0, calming: 3 }
}

test "reaching the threshold is enough, and one short isn't" {
  three = written(feathers: "C2", ice: "B2")
  expect ringed(3).rises(three) and not ringed(4).rises(three)
}

test "a tuft that likes one direction feels nothing else" {
  fussy = ringed(2, taste: :strokes_out)
  expect fussy.rises(written(strokes_out: "C2"))
  expect not fussy.rises(written(feathers: "D2", strokes_in: "C2"))
  expect fussy.rises(written(feathers: "B2", strokes_out: "C2", ice: "D2"))
  expect not fussy.rises(written(strokes_out: "C2 B2"))
}

test "to any other tuft, a stroke is a feather" {
  expect ringed(4).rises(written(strokes_out: "C2", strokes_in: "D2"))
}
