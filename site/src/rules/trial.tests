import ./skin

fn on(tool: Tool, name: Str) -> Touch { Touch { tool, patch: skin.patches_named(name)[0] } }

test "a fourth touch is left out" {
  three = Trial().plus(on(:feather, "A1")).plus(on(:ice, "B1")).plus(on(:stroke_in, "C1"))
  expect three.touches.size == 3 and three.is_full()
  expect three.plus(on(:ice, "D1")) == three
}

test "a patch holds one touch" {
  one = Trial().plus(on(:feather, "A1"))
  expect one.plus(on(:ice, "A1")) == one
}

test "taking a touch off leaves the others" {
  two = Trial().plus(on(:feather, "A1")).plus(on(:ice, "B1"))
  expect two.without(0).touches == [on(:ice, "B1")]
  expect two.without(5) == two
}

test "a trial is saved as a short text" {
  expect "{written(feathers: "C2", strokes_in: "H4", ice: "A1")}" == "fC2 sH4 iA1"
  expect Trial.read("hD3 fC2") == Trial().plus(on(:stroke_out, "D3")).plus(on(:feather, "C2"))
}

test "every trial reads back as it was written" (trial: Trial) {
  expect Trial.read("{trial}") == trial
}

test "text that isn't a legal trial can't be read" {
  expect Trial.read(each("fA1 fB1 fC1 fD1", "fA1 iA1", "fA1 fA1", "fA5", "fI1", "xA1", "f")) is none
}
