// Each wish is drawn with "|" for a tuft that's up, and "_" for one that's down.
fn wishes_of(member: Monster) -> List<Text> {
  member.wishes.map(wish => {
    wish.pattern(member.tufts).map(is_up => if is_up { "|" } else { "_" }).join("")
  })
}

expect wishes_of(pip()) == ["_|", "||"]
expect wishes_of(bramble()) == ["_|_", "__|", "|||"]
expect wishes_of(nib()) == ["__|", "_|_", "_||"]
expect wishes_of(swoosh()) == ["__|", "|_|", "|||"]
expect wishes_of(mumble()) == ["_|_", "_||", "|_|"]
expect wishes_of(gran()) == ["|__|_", "__|||", "_|||_", "||||_"]

test "any touches that make the pattern grant a wish" {
  both = pip().wishes[1]
  expect both.is_granted_by(pip().tufts, written(feathers: "D2"))
  expect both.is_granted_by(pip().tufts, written(feathers: "C2", strokes_in: "F2", ice: "A4"))
}

test "a tuft too many or too few doesn't" {
  expect not pip().wishes[0].is_granted_by(pip().tufts, written(feathers: "D2"))
  expect not pip().wishes[1].is_granted_by(pip().tufts, written(feathers: "E2"))
}

test "each hint adds one touch of the example, and clears away any others" {
  wish = bramble().wishes[2]
  expect wish.hint_after(written(ice: "A1")) == written(feathers: "C2")
  expect wish.hint_after(written(feathers: "C2 H4")) == written(feathers: "C2 E2")
  expect wish.hint_after(wish.example) == wish.example
}

test "a hint keeps each touch's tool, and a feather where the ice should be doesn't count" {
  wish = nib().wishes[2]
  expect wish.hint_after(written(feathers: "D3 C2")) == written(feathers: "D3", ice: "C2")
  expect wish.hint_after(written(feathers: "D3", ice: "C2"))
    == written(feathers: "D3", ice: "C2 G2")
}

test "no hint of the family's has a touch that could be left out" {
  for member in family {
    for wish in member.wishes {
      for touch in wish.example.touches {
        expect not wish.is_granted_by(member.tufts, wish.example.without(touch.patch))
      }
    }
  }
}
