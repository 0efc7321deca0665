import codec
import sha256
import ./nerve { Zone }

expect monster_numbered(0).name == "Pip" and monster_numbered(5).name == "Gran"

test "a number always gives the same visitor, and the next gives another" {
  expect monster_numbered(6) == monster_numbered(6)
  expect monster_numbered(6).name != monster_numbered(7).name
  expect monster_numbered(6).tufts != monster_numbered(7).tufts
}

// A Monster can't be made with a tuft that isn't fair, so these check that too.
fn expect_playable(guest: Monster) {
  patterns = guest.wishes.map(wish => wish.pattern(guest.tufts))
  expect Set.of(patterns).size == 3
  expect patterns.all(pattern => pattern.has(true))
}

test "each of the first 300 visitors has three different wishes, and none is for flat fur" {
  set_time_limit(120s)
  for number in 6..306 { expect_playable(monster_numbered(number)) }
}

test "any number gives a visitor that can be played" (number: Int) {
  set_time_limit(120s)
  expect_playable(visitor(number))
}

// The first tufts that these numbers grow include two that always rise together.
test "a visitor has three wishes, even if its first tufts make too few patterns" {
  expect_playable(visitor(each(42_020, 636_024, -396_469_063_287_495)))
}

// Saves are keyed by a monster's number. If one of the tests below fails, someone's maps and stars
// would now belong to a different puzzle, so give the new monsters new numbers.

fn names_in(tuft: Tuft, zone: Zone) -> Text {
  tuft.field.patches_in(zone).map(skin.name_of).join(" ")
}

// All of a monster that a save depends on: a line for each tuft, and then its wishes.
fn puzzle(number: Int) -> List<Text> {
  guest = monster_numbered(number)
  tufts = guest.tufts.map(tuft => {
    zones = "+[{names_in(tuft, :ticklish)}] -[{names_in(tuft, :calming)}]"
    "{tuft.threshold} {tuft.field.taste.name} {zones}"
  })

  wishes = guest.wishes.map(wish => {
    wish.pattern(guest.tufts).map(is_up => if is_up { "|" } else { "_" }).join("")
  })

  tufts + ["{guest.name} wishes {wishes.join(" ")}"]
}

fn digest_of(lines: [Text]) -> Text { codec.hex(sha256.sha256(lines.join("\n"))).first_bytes(16) }

fn digest_of_puzzles(first: Int, last: Int) -> Text {
  var lines = List<Text>()
  for number in first..=last { lines.append(puzzle(number)) }
  digest_of(lines)
}

test "the first visitor and a far one are the puzzles that they've always been" {
  expect puzzle(6) == [
    "2 strokes_in +[C2] -[]",
    "4 anything +[C3 D3 D4] -[B2 C2 D2 B3 E3 B4 C4 E4]",
    "2 strokes_out +[E2 E3 E4] -[]",
    "2 strokes_out +[F1 G1 F2] -[]",
    "2 strokes_in +[F2 F3 G3] -[F1 G1 E2 G2 E3 H3 E4 F4 G4]",
    "Plondle wishes |_|__ |___| _|_|_",
  ]
  expect puzzle(1_000_000_007) == [
    "2 anything +[C3 C4] -[B2 C2 B3 D3 B4 D4]",
    "2 strokes_out +[E1 D2 E3] -[C2 E2 D3 F3 D4 E4]",
    "2 anything +[D2 D3 E3] -[D1 E1 C2 E2 C3 F3 C4 D4 E4]",
    "Mogdle wishes ||_ |_| |||",
  ]
}

test "so are the family and the first 300 visitors" {
  set_time_limit(120s)
  expect digest_of_puzzles(0, 5) == "66988bcee221387e"
  expect digest_of_puzzles(6, 305) == "9600c870b9ee5ee0"
}

// This was worked out from each visitor's three random touches, by trying one, two and then all of
// them, earliest first. The family's are as they're written.
test "the hints are the fewest of a monster's own touches, and the earliest in a tie" {
  set_time_limit(120s)
  var lines = List<Text>()
  for number in 0..=305 {
    for wish in monster_numbered(number).wishes {
      touches = wish.example.touches.map(touch => "{touch.tool.name} {skin.name_of(touch.patch)}")
      lines.push(touches.join(", "))
    }
  }

  expect digest_of(lines) == "2455c7b9fd8e8f33"
}
