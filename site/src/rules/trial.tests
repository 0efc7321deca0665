import ./skin

fn on(tool: Tool, name: Str) -> Touch { Touch { tool, patch: skin.patches_named(name)[0] } }

test "a fourth touch is left out" {
  three = Trial().plus(on(:feather, "A1")).plus(on(:ice, "B1")).plus(on(:stroke_in, "C1"))
  expect three.touches.size == 3 and three.is_full()
  expect three.plus(on(:ice, "D1")) == three
}

test "a patch holds one touch" {
  one = Trial().plus(on(:feather, "A1"))
  expect one.plus(on(:ice, "A1")) == one
}

test "taking a touch off leaves the others" {
  two = Trial().plus(on(:feather, "A1")).plus(on(:ice, "B1"))
  expect two.without(0).touches == [on(:ice, "B1")]
  expect two.without(5) == two
}
